import ./helpers { date }
import ./register { Amendment }
import ./survey { Age }

// Few dates, so that there are many ties, and sections of one age that differ in date.
type Day = Int where 0 <= it <= 3
type FewListed = Int where 1 <= it <= 4

const dates: List<Text> = ["1950-02-01", "1950-03-01", "1990-02-01", "1990-03-01"]
const ages: List<Int> = [76, 76, 36, 36]

test "a chapter's lines are its oldest sections, the ties left out and the undated" (
  days: List<Day?>,
  count: FewListed,
) {
  sections = List.filled_by(days.size, at => Section {
    number: "s{at}",
    heading: "h{at}",
    age: days[at].map(day => Age {
      years: ages[day],
      since: Amendment { date: date(dates[day]), ordinance: "o{at}", number: "s{at}" },
    }),
  })

  var expected = List<Text>(), room = count
  for day in 0..=3 {
    if room == 0 { break }
    var left_out = 0
    for at, _ in sections {
      if days[at] != day { continue }
      if room == 0 {
        left_out += 1
      } else {
        room -= 1
        expected.push("s{at} {ages[day]} years {dates[day]} o{at} h{at}")
      }
    }

    if left_out > 0 { expected.push("and {left_out} more from {dates[day]}") }
  }

  undated = sections.filter(section => section.age is none).map(section => section.number)
  if not undated.is_empty() { expected.push("undated: {undated.join(", ")}") }

  expect chapter_lines(sections, count).map(line => line.words().list().join(" ")) == expected
}
