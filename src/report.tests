import server/scenarios { CommandResult, read_file_bytes, run_command }
import ./events { Amendment }
import ./helpers { date }
import ./main { Files, command, sample, three_ages, with_files }
import ./survey { Age }

// Few dates, so that there are many ties, and sections of one age that differ in date.
type Day = Int where 0 <= it <= 3
type FewListed = Int where 1 <= it <= 4

const dates: List<Text> = ["1950-02-01", "1950-03-01", "1990-02-01", "1990-03-01"]
const ages: List<Int> = [76, 76, 36, 36]

test "a chapter's lines are its oldest sections, the ties left out and the undated" (
  days: List<Day?>,
  count: FewListed,
) {
  sections = List.filled_by(days.size, at => Section {
    number: "s{at}",
    heading: "h{at}",
    age: days[at].map(day => Age {
      years: ages[day],
      since: Amendment { date: date(dates[day]), ordinance: "o{at}", number: "s{at}" },
    }),
  })

  var expected = List<Text>(), room = count
  for day in 0..=3 {
    if room == 0 { break }
    var left_out = 0
    for at, _ in sections {
      if days[at] != day { continue }
      if room == 0 {
        left_out += 1
      } else {
        room -= 1
        expected.push("s{at} {ages[day]} years {dates[day]} o{at} h{at}")
      }
    }

    if left_out > 0 { expected.push("and {left_out} more from {dates[day]}") }
  }

  undated = sections.filter(section => section.age is none).map(section => section.number)
  if not undated.is_empty() { expected.push("undated: {undated.join(", ")}") }

  expect chapter_lines(sections, count).map(line => line.words().list().join(" ")) == expected
}

test "the report lists each chapter's oldest sections" with scenarios {
  stdout = """
    Oldest sections in each chapter, as of 2027-01-07

    6 Animals (4 sections)
      6.30  95 years  1931-05-04  Ord. 12 (as 6.20)  Hitching posts
      6.10  38 years  1988-01-08  Ord. 340           Dog licenses
      6.20  11 years  2015-09-14  Ord. 700           Bees
      undated: 6.40

    8 Noise (1 section)
      8.10  1 year  2025-11-03  Ord. 950  Quiet hours

    """

  with_files(sample, () => { expect run_command(command) == CommandResult { stdout } })
}

test "ties are listed in code order, and those that don't fit are counted" with scenarios {
  stdout = """
    Oldest sections in each chapter, as of 2027-01-07

    A (4 sections)
      4  77 years  1950-01-01  1
      3  77 years  1950-01-01  1
      and 1 more from 1950-01-01

    """

  files = Files("chapter,section\nA,4\nA,3\nA,2\nA,1\n", [
    "1950-01-01,1,1,enact,,,",
    "1950-01-02,2,2,enact,,,",
    "1950-01-01,1,3,enact,,,",
    "1950-01-01,1,4,enact,,,",
  ])

  with_files(files, () => {
    expect run_command("{command} --oldest 2") == CommandResult { stdout }
  })
}

test "on February 28, a section from a leap day is a year younger than one from its eve"
    with scenarios {
  stdout = """
    Oldest sections in each chapter, as of 2027-02-28

    6 Animals (4 sections)
      6.30  39 years  1988-02-28  Ord. 339  Strays
      6.10  38 years  1988-02-29  Ord. 340  Dog licenses
      and 2 more from 1988-02-29

    """

  files = Files(three_ages.sections + "6 Animals,6.40,Kennels\n", [
    "1988-02-29,Ord. 340,6.40,enact,,,",
    "1988-02-29,Ord. 340,6.10,enact,,,",
    "1988-02-29,Ord. 340,6.20,enact,,,",
    "1988-02-28,Ord. 339,6.30,enact,,,",
  ])

  with_files(files, () => {
    expect run_command("sections.csv history.csv -o map.ppm --as-of 2027-02-28 --oldest 2")
      == CommandResult { stdout }
  })
}

test "by default, a row has 30 cells and a chapter lists 3 sections" with scenarios {
  numbers = List.filled_by(31, number => number)
  sections = "chapter,section\n" + numbers.map(at => "A,{at}\n").join("")
  rows = numbers.map(at => "1950-01-01,7,{at},enact,,,")
  with_files(Files(sections, rows), () => {
    usual = run_command(command)
    map = read_file_bytes("map.ppm")
    expect usual.stdout.ends_with("  and 28 more from 1950-01-01\n")
    expect run_command("{command} --columns 30") == usual
    expect read_file_bytes("map.ppm") == map
  })
}

test "a chapter's name can't break the report's lines, or send escapes to the terminal"
    with scenarios {
  with_files(Files("chapter,section\n\"A\r\nB\u{1b}[2J\",1\n", []), () => {
    expect run_command(command).stdout.ends_with("\nA B\u{fffd}[2J (1 section)\n  undated: 1\n")
  })
}

test "numbers, headings and ordinances' names can't break a line or send an escape" with scenarios {
  files = Files("chapter,section,heading\nA,1\u{7}a,\"Dogs,\ncats\u{7}a\"\nA,2\u{7}a,\n", [
    "1950-01-01,\"Ord.\n7\u{7}a\",1\u{7}a,enact,,,",
    "1950-01-01,8,3\u{7}a,enact,,,",
  ])

  with_files(files, () => {
    run = run_command(command)
    expect run.stdout.lines()[3..] == [
      "  1\u{fffd}a  77 years  1950-01-01  Ord. 7\u{fffd}a  Dogs, cats\u{fffd}a",
      "  undated: 2\u{fffd}a",
    ]
    expect run.stderr.lines().size == 1 and not run.stderr.has('\u{7}')
  })
}
