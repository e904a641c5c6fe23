// Checks the command's outputs against the model city, and so against each other.
import time { Date }
import server/scenarios { read_file_bytes, run_command }
import ./age { Years }
import ./city { Bill, City }
import ./helpers { chapter_of, date }
import ./main { Files, given_up_warning, pending_warning, with_files, worklist_header }
import ./picture

// The city's numbers, out of order and in two chapters.
const city_chapters: List<(Text, List<Int>)> = [("B", [3, 0, 4]), ("A", [2, 1])]

// The city's history starts in 1900, so a section's age on this day is 1999 less its year.
const city_day = date("1999-12-31")
const city_command = "sections.csv history.csv -o map.ppm --columns 2"

type FewBills = List<Bill> where it.size <= 12
type CityYears = Int where 96 <= it <= 100

fn files_of(truth: City) -> Files {
  rows = city_chapters.flat_map(((name, numbers)) => numbers.map(number => "{name},{number}\n"))
  Files { sections: "chapter,section\n{rows.join("")}", history: truth.history }
}

fn known_section(truth: City, number: Int, as_of: Date) -> city.Section {
  truth.section_at(number, as_of) else city.Section {}
}

fn known_years(since: Date, as_of: Date) -> Int {
  is_early = (as_of.month, as_of.day) < (since.month, since.day)
  as_of.year - since.year - if is_early { 1 } else { 0 }
}

// The worklist's row for a section, up to its cell's place.
fn known_row(chapter: Str, number: Int, section: city.Section, as_of: Date) -> Text {
  var dating = ",,", formerly = List<Text>(), seen = Set<Text>(), later = 0
  for event in section.record {
    if event.deed is :renumbered(to) and to != event.number { formerly.push(event.number) }
    if event.date > as_of { continue }
    if seen.add(event.ordinance) { later += 1 }
    if event.deed is :enacted | :amended {
      dating = "{known_years(event.date, as_of)},{event.date},{event.ordinance}"
      later = 0
    }
  }

  "{chapter},{number},,{dating},{formerly.join("; ")},{later}"
}

fn check_worklist(truth: City, as_of: Date, min_years: Int) {
  var rows = List<(Date, Text)>()
  for (chapter, numbers) in city_chapters {
    for at, number in numbers {
      section = known_section(truth, number, as_of)
      since = section.date_on(as_of)
      if since is some(day) and known_years(day, as_of) < min_years { continue }
      place = ["1,1", "1,2", "2,1"][at]
      rows.push(
        (since else date("9999-12-31"), "{known_row(chapter, number, section, as_of)},{place}\n")
      )
    }
  }

  expect run_command("{city_command} --as-of {as_of} --worklist {min_years}").stdout
    == worklist_header + rows.sorted_by(row => row.0).map(row => row.1).join("")
}

fn check_ages_agree(truth: City, as_of: Date) {
  var map = List<u8>()
  chapters = city_chapters.map(
    ((name, numbers)) => chapter_of(
      name,
      numbers.map(
        number => known_section(truth, number, as_of)
          .date_on(as_of)
          .map(day => Years(known_years(day, as_of)))
      ),
    )
  )
  style = picture.Style { columns: 2, ancient: 60 }
  picture.write(chapters, as_of, style, bytes => map.extend(bytes))

  section = known_section(truth, 0, as_of)
  traced = run_command("{city_command} --as-of {as_of} --trace 0").stdout
  expect read_file_bytes("map.ppm") == map
  listed = run_command("{city_command} --as-of {as_of} --worklist 0").stdout
  reported = run_command("{city_command} --as-of {as_of}").stdout

  lines = traced.lines()[1..].map(line => line.words().map(word => "{word}"))
  if not section.record.is_empty() {
    expect lines.map(words => (words.last()?.to_int(), words.has("(pending)")))
      == section.record.map(event => (some(event.line), event.date > as_of))
  }

  stars = lines.filter(words => words[0] == "*")
  if section.date_on(as_of) is some(day) {
    years = known_years(day, as_of)
    age = years.with_noun("year")
    expect traced.starts_with("0: {age} as of {as_of}\n")
    expect stars.size == 1 and stars[0][1] == "{day}"
    ordinance = stars[0][2]
    expect listed.contains("\nB,0,,{years},{day},{ordinance},")

    // The report lines its ages up on the right.
    widths = chapters[0].sections.filter_map(other => other.age?.years.with_noun("year").size)
    width = widths.max() else panic("section 0 has an age")
    expect reported.contains("\n  0  {age.pad_start(width)}  {day}  {ordinance}")
  } else {
    expect traced.starts_with("0: undated as of {as_of}\n") and stars.is_empty()
    expect listed.contains("\nB,0,,,,,")
    expect reported.lines().any(line => line.starts_with("  undated:") and line.has('0'))
  }
}

test "the worklist has just what the city knows, in its order" (
  is_older: [Bool; city.numbers],
  bills: FewBills,
  seed: u64,
  min_years: CityYears,
) with scenarios {
  truth = City(is_older, bills, seed)
  with_files(files_of(truth), () => check_worklist(truth, city_day, min_years))
}

test "the starred line, the worklist, the report and the map agree on a section's age" (
  is_older: [Bool; city.numbers],
  bills: FewBills,
  seed: u64,
) with scenarios {
  truth = City(is_older, bills, seed)
  with_files(files_of(truth), () => check_ages_agree(truth, city_day))
}

test "on the day of any row, or the day before, each output has what the city knew then" (
  is_older: [Bool; city.numbers],
  bills: FewBills,
  seed: u64,
  is_eve: Bool,
) with scenarios {
  truth = City(is_older, bills, seed)
  days = truth.history.lines()[1..].map(row => date(row.cut(',').0))

  // The rows are shuffled, so the last may have any of the history's dates.
  as_of = (days.last() else city_day).plus_days(if is_eve { -1 } else { 0 })
    else panic("the city starts in 1900")
  count = days.count(day => day > as_of)
  warning = days.find_where(day => day > as_of).map(at => pending_warning(count, at + 2)) else ""
  with_files(files_of(truth), () => {
    check_worklist(truth, as_of, each(0, 1))
    check_ages_agree(truth, as_of)
    run = run_command("{city_command} --as-of {as_of}")
    expect run.exit_code == 0
    expect run.stderr.lines().filter(line => line.contains("pending")) == warning.lines()
  })
}

test "on the eve of any repeal, each number has the age and the record of the section it means" (
  is_older: [Bool; city.numbers],
  bills: FewBills,
  seed: u64,
) with scenarios {
  truth = City(is_older, bills, seed)
  repeals = truth.handovers.filter(row => row.ended is not none)
  if repeals.is_empty() { return }
  repeal = repeals[Int(seed % u64(repeals.size))]
  as_of = repeal.date.plus_days(-1) else panic("the city starts in 1900")
  with_files(files_of(truth), () => {
    check_worklist(truth, as_of, 0)
    check_ages_agree(truth, as_of)

    run = run_command("{city_command} --as-of {as_of} --trace {repeal.number}")
    expect run.stdout.lines().filter_map(line => line.cut_text("  line ").1?.to_int())
      == known_section(truth, repeal.number, as_of).record.map(event => event.line)
    for number in 0..city.numbers {
      was_used = truth.handovers.any(row => row.number == number)
      expect run.stderr.contains(given_up_warning("{number}"))
        == (was_used and truth.section_at(number, as_of) is none)
    }
  })
}
