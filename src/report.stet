// The printed list of each chapter's oldest sections.
import time { Date }
import unicode
import ./display { one_line }
import ./survey { Chapter, Section }

pub fn text(chapters: [Chapter], as_of: Date, count: Int) -> Text {
  var report = "Oldest sections in each chapter, as of {as_of}\n"
  for chapter in chapters {
    report.add("\n{one_line(chapter.name)} ({chapter.sections.size.with_noun("section")})\n")
    for line in chapter_lines(chapter.sections, count) { report.add("  {line}\n") }
  }

  report
}

fn chapter_lines(sections: [Section], count: Int) -> List<Text> {
  shown = survey.oldest(sections, count)
  table = unicode.format_table(shown.map(cells_of), [:left, :right])
  var lines = table.lines().map(line => "{line.trim_end()}")

  // Many sections date from the day that the code was adopted, so the list often ends in a tie.
  if shown.last()?.age?.since.date is some(date) {
    tied = count_dated(sections, date) - count_dated(shown, date)
    if tied > 0 { lines.push("and {tied} more from {date}") }
  }

  // These may be the oldest of all, so they're all named.
  undated = sections.filter(section => section.age is none).map(section => one_line(section.number))
  if not undated.is_empty() { lines.push("undated: {undated.join(", ")}") }

  lines
}

fn count_dated(sections: [Section], date: Date) -> Int {
  sections.count(section => section.age?.since.date == date)
}

fn cells_of(section: Section) -> List<Text> {
  age = section.age else panic("only sections with an age are ranked")
  then = age.since
  former_number = if then.number == section.number { "" } else { " (as {then.number})" }
  cells = [
    section.number,
    age.years.with_noun("year"),
    "{then.date}",
    then.ordinance + former_number,
    section.heading,
  ]

  cells.map(cell => one_line(cell))
}
