// Things in the input that are allowed, but may mean that an age is wrong.
import time { Date }
import ./chronology
import ./code { Chapter }
import ./history { Entry }
import ./ordinances { Outcome }
import ./wording

// Finds the amendments that don't count, although their punctuation changes a number.
pub fn changed_figures(entries: [Entry]) -> List<Text> {
  var warnings = List<Text>()
  for entry in entries {
    :amend(old_text, new_text) = entry.action else continue
    if entry.action.is_substantive() { continue }
    if wording.figures(old_text) != wording.figures(new_text) {
      warnings.push(
        "ordinance {entry.ordinance} (line {entry.line}) may change a number in section "
          + "{entry.number}, but only by punctuation or spacing, so it isn't counted"
      )
    }
  }

  warnings
}

// Finds ordinances of one day whose names have the same numbers, as when one is spelled in two
// ways. Only spelling decides which goes first, and that matters if they affect the same section.
pub fn split_ordinances(entries: [Entry]) -> List<Text> {
  var groups = Map<(Date, List<chronology.Number>), List<Int>>()
  for at, entry in entries {
    groups.get_or_insert((entry.date, chronology.numbers_in(entry.ordinance)), []).push(at)
  }

  groups.filter_map((_, rows) => first_overlap(entries, rows))
}

// `rows` has positions in `entries`.
fn first_overlap(entries: [Entry], rows: [Int]) -> Text? {
  var first_rows = Map<Text, Int>()
  for at in rows {
    entry = entries[at]
    for number in numbers_named(entry) {
      first = entries[first_rows.get_or_insert(number, at)]
      if first.ordinance != entry.ordinance {
        return "{first.ordinance} (line {first.line}) and {entry.ordinance} (line {entry.line}) "
          + "may be one ordinance, but are taken as two, and both affect section {number}"
      }
    }
  }

  none
}

fn numbers_named(entry: Entry) -> List<Text> {
  if entry.action is :renumber(to) { [entry.number, to] } else { [entry.number] }
}

// Finds where the two files disagree, as they do after a mistyped number or a missing renumbering.
pub fn unmatched_numbers(chapters: [Chapter], outcome: Outcome) -> List<Text> {
  listed = Set.of(chapters.flat_map(chapter => chapter.sections.map(section => section.number)))
  var warnings = List<Text>()
  for number in outcome.numbers_used {
    is_in_force = outcome.register.has(number)
    if is_in_force and not listed.has(number) {
      warnings.push("section {number} is in the history, but not in the list of sections")
    } else if listed.has(number) and not is_in_force {
      warnings.push("section {number} is listed, but the history repeals or renumbers it")
    }
  }

  warnings
}
