// The committee's worklist: the old and the undated sections of the whole code, as CSV.
import csv
import time { Date }
import ./events { Event }
import ./register { Register }
import ./report { one_line }
import ./survey { Chapter, Section }

const header = "chapter,section,heading,years,date,ordinance,formerly,later_ordinances,row,column\n"

// A section, by its chapter's position in the code and its own in the chapter, and its date.
data Item { chapter: Int, position: Int, date: Date? }

// `columns` is the most cells in a row of the map.
pub fn text(chapters: [Chapter], register: Register, min_years: Int, columns: Int) -> Text {
  var worklist: Text = header
  for item in select(chapters, min_years) {
    chapter = chapters[item.chapter]
    section = chapter.sections[item.position]
    record = register.record(section.number)
    (years, date, ordinance) = match section.age {
      some(age) => ("{age.years}", "{age.since.date}", "{age.since.ordinance}")
      none => ("", "", "")
    }

    cells = [
      chapter.name,
      section.number,
      section.heading,
      years,
      date,
      ordinance,
      former_numbers(record).join("; "),
      "{count_later_ordinances(record)}",
      "{item.position / columns + 1}",
      "{item.position % columns + 1}",
    ]

    csv.add_exact_row(edit worklist, cells.map(cell => one_line(cell)), ',', :lf)
  }

  worklist
}

fn select(chapters: [Chapter], min_years: Int) -> List<Item> {
  var dated = List<Item>(), undated = List<Item>()
  for at, chapter in chapters {
    for position, section in chapter.sections {
      item = Item { chapter: at, position, date: section.age?.since.date }
      match section.age {
        some(age) => if age.years >= min_years { dated.push(item) }
        none => undated.push(item)
      }
    }
  }

  dated.sort_by(item => item.date else panic("the undated are kept apart"))
  dated + undated
}

fn former_numbers(record: [Event]) -> List<Text> {
  record
    .filter(event => event.deed is :renumbered(to) and to != event.number)
    .map(event => event.number)
}

// Counts the ordinances after the one that dates the section, or all of them if none does.
fn count_later_ordinances(record: [Event]) -> Int {
  match events.find_dating(record) {
    some(at) => count_ordinances(record[at..]) - 1
    none => count_ordinances(record)
  }
}

fn count_ordinances(record: [Event]) -> Int {
  record.chunks_by(event => (event.date, event.ordinance[..])).size
}
