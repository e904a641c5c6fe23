// The committee's worklist: the old and the undated sections of the whole code, as CSV.
part proofs/worklist

import csv
import time { Date }
import ./display { one_line }
import ./events { Event }
import ./outcome { Outcome }
import ./pending { is_pending }
import ./survey { Chapter, Section }

const header = "chapter,section,heading,years,date,ordinance,formerly,later_ordinances,row,column\n"

// A section, by its chapter's position in the code and its own in the chapter, and its date.
data Item { chapter: Int, position: Int, date: Date? }

// `columns` is the most cells in a row of the map.
pub fn text(
  chapters: [Chapter],
  outcome: Outcome,
  as_of: Date,
  min_years: Int,
  columns: Int,
) -> Text {
  var worklist: Text = header
  for item in select(chapters, min_years) {
    chapter = chapters[item.chapter]
    section = chapter.sections[item.position]
    record = outcome.record(section.number)
    (years, date, ordinance) = match section.age {
      some(age) => ("{age.years}", "{age.since.date}", "{age.since.ordinance}")
      none => ("", "", "")
    }

    cells = [
      chapter.name,
      section.number,
      section.heading,
      years,
      date,
      ordinance,
      former_numbers(record).join("; "),
      "{count_later_ordinances(record, as_of)}",
      "{item.position / columns + 1}",
      "{item.position % columns + 1}",
    ]

    csv.add_exact_row(edit worklist, cells.map(cell => one_line(cell)), ',', :lf)
  }

  worklist
}

fn select(chapters: [Chapter], min_years: Int) -> List<Item> {
  // The list has each section that's old enough or undated, and no other.
  claim every item in result { is_due(item, chapters, min_years) }
  claim every item: Item {
    if is_due(item, chapters, min_years) { result.has(item) }
  }

  // The oldest come first and the undated last, with ties in code order.
  claim every j in 0..result.size {
    every i in 0..j { goes_before(result[i], result[j]) }
  }

  // No section is on it twice.
  claim result.all_distinct(item => (item.chapter, item.position))

  var due = List<Item>()
  for at, chapter in chapters {
    invariant are_due_before(due, chapters, min_years, at, 0)

    for position, section in chapter.sections {
      invariant are_due_before(due, chapters, min_years, at, position)

      if section.age is some(age) and age.years < min_years { continue }
      due.push(Item { chapter: at, position, date: section.age?.since.date })
    }
  }

  var dated = due.filter(item => item.date is not none)
  spec unsorted = dated
  prove is_in_code_order(unsorted)
  dated.sort_by(item => item.date else panic("the undated were left out"))
  prove every j in 0..dated.size {
    every i in 0..j { goes_before(dated[i], dated[j]) }
  }

  undated = due.filter(item => item.date is none)
  prove is_in_code_order(undated)
  dated + undated
}

// Whether the item is one of the code's sections, with its own date, and belongs on the worklist.
spec fn is_due(item: Item, chapters: [Chapter], min_years: Int) -> Bool {
  0 <= item.chapter < chapters.size
    and 0 <= item.position < chapters[item.chapter].sections.size
    and match chapters[item.chapter].sections[item.position].age {
      some(age) => item.date == age.since.date and age.years >= min_years
      none => item.date is none
    }
}

spec fn goes_before(a: Item, b: Item) -> Bool {
  if a.date == b.date { return is_before_place(a, b.chapter, b.position) }
  a.date is some(earlier) and if b.date is some(later) { earlier < later }
}

spec fn is_before_place(item: Item, chapter: Int, position: Int) -> Bool {
  item.chapter < chapter or (item.chapter == chapter and item.position < position)
}

fn former_numbers(record: [Event]) -> List<Text> {
  record
    .filter(event => event.deed is :renumbered(to) and to != event.number)
    .map(event => event.number)
}

// Counts the ordinances after the one that dates the section, or all of them if none does, apart
// from those that are pending.
fn count_later_ordinances(record: [Event], as_of: Date) -> Int {
  in_effect = record[..record.partition_point(event => not is_pending(event.date, as_of))]
  match events.find_dating(in_effect, as_of) {
    some(at) => count_ordinances(in_effect[at..]) - 1
    none => count_ordinances(in_effect)
  }
}

fn count_ordinances(record: [Event]) -> Int {
  record.chunks_by(event => (event.date, event.ordinance[..])).size
}
