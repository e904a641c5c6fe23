import ./helpers { date }

// Few dates, so that there are many ties.
type Day = Int where 0 <= it <= 3

test "the oldest come first, and ties stay in code order" (days: List<Day?>, count: u8) {
  sections = List.filled_by(days.size, at => Section {
    number: "{at}",
    heading: "",
    age: days[at].map(day => Age {
      years: 0,
      since: Amendment { date: date("2000-01-0{day + 1}"), ordinance: "", number: "" },
    }),
  })

  var expected = List<Section>()
  for day in 0..=3 {
    for at, section in sections {
      if days[at] == day and expected.size < count { expected.push(section) }
    }
  }

  expect oldest(sections, count) == expected
}
