// The checks on ordinances that share a date. Their order is only a guess from their names, and
// two names may even be one ordinance that's spelled in two ways.
import time { Date }
import ./chronology
import ./history { Entry }
import ./sheet { Mistake }
import ./wording

// Finds the names of one day that have the same numbers and affect the same section. Refuses them
// if they have the same wording, and otherwise returns warnings.
pub fn check_names(entries: [Entry]) -> List<Text> {
  var groups = Map<(Date, List<chronology.Number>), List<Int>>()
  for at, entry in entries {
    groups.get_or_insert((entry.date, chronology.numbers_in(entry.ordinance)), []).push(at)
  }

  var warnings = List<Text>()
  for _, rows in groups {
    found = overlaps(entries, rows)
    if found.is_empty() { continue }
    refuse_two_spellings(entries, rows)
    warnings.append(found)
  }

  warnings
}

// Pairs each name with the first that affects the same section, and warns of each pair once. `rows`
// has positions in `entries`.
fn overlaps(entries: [Entry], rows: [Int]) -> List<Text> {
  var warnings = List<Text>(), first_rows = Map<Text, Int>(), pairs = Set<List<Text>>()
  for at in rows {
    entry = entries[at]
    for number in entry.numbers_named() {
      first = entries[first_rows.get_or_insert(number, at)]
      if first.ordinance != entry.ordinance
          and pairs.add([first.ordinance, entry.ordinance].sorted()) {
        warnings.push(
          "{both_names(first, entry)} may be one ordinance, but are taken as two, and both affect "
            + "section {number}"
        )
      }
    }
  }

  warnings
}

fn refuse_two_spellings(entries: [Entry], rows: [Int]) {
  var first_rows = Map<(wording.Key, Text), Int>()
  for at in rows {
    entry = entries[at]
    for key in wording.keys(entry.ordinance) {
      for number in entry.numbers_named() {
        first = entries[first_rows.get_or_insert((key, number), at)]
        if first.ordinance != entry.ordinance {
          fail Mistake {
            line: entry.line,
            message: "{both_names(first, entry)} look like one ordinance spelled in two ways, and "
              + "both affect section {number}",
          }
        }
      }
    }
  }
}

fn both_names(a: Entry, b: Entry) -> Text {
  "{a.ordinance} (line {a.line}) and {b.ordinance} (line {b.line})"
}

// Finds the ordinances of one day whose order may decide which section a number means. Numbers that
// the same ordinances share get one warning.
pub fn guessed_orders(entries: [Entry]) -> List<Text> {
  var warnings = List<Text>(), warned = Set<(Date, List<Text>)>()
  for (date, number), rows in rows_naming_unsettled_numbers(entries) {
    if rows.all(at => entries[at].ordinance == entries[rows[0]].ordinance) { continue }
    in_order = rows.sorted_by(at => chronology.order_of(entries[at]))
    var names = in_order.map(at => entries[at].ordinance)
    names.dedup()
    if not warned.add((date, names)) { continue }
    warnings.push(
      "on {date}, section {number} is affected by {names.join(", then ")}, but that order is only "
        + "a guess from their names"
    )
  }

  warnings
}

// For each number that a repeal or a renumbering names, has the positions of all that day's rows
// that name it. The numbers are in the order of their first such row.
fn rows_naming_unsettled_numbers(entries: [Entry]) -> Map<(Date, Text), List<Int>> {
  var unsettled = Set<(Date, Text)>()
  for entry in entries {
    if entry.action is not :repeal(_) | :renumber(_) { continue }
    for number in entry.numbers_named() { unsettled.add((entry.date, number)) }
  }

  var rows = Map<(Date, Text), List<Int>>()
  for at, entry in entries {
    for number in entry.numbers_named() {
      key = (entry.date, number)
      if unsettled.has(key) { rows.get_or_insert(key, []).push(at) }
    }
  }

  rows
}
