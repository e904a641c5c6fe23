// Finds ordinances of one day whose names have the same numbers, as when one is spelled in two
// ways. Only spelling decides which goes first, and that matters if they affect the same section.
import time { Date }
import ./chronology
import ./history { Entry }
import ./sheet { Mistake }
import ./wording

// Refuses such names if they have the same wording, and otherwise returns warnings.
pub fn check_names(entries: [Entry]) -> List<Text> {
  var groups = Map<(Date, List<chronology.Number>), List<Int>>()
  for at, entry in entries {
    groups.get_or_insert((entry.date, chronology.numbers_in(entry.ordinance)), []).push(at)
  }

  var warnings = List<Text>()
  for _, rows in groups {
    found = overlaps(entries, rows)
    if found.is_empty() { continue }
    refuse_two_spellings(entries, rows)
    warnings.append(found)
  }

  warnings
}

// Pairs each name with the first that affects the same section, and warns of each pair once. `rows`
// has positions in `entries`.
fn overlaps(entries: [Entry], rows: [Int]) -> List<Text> {
  var warnings = List<Text>(), first_rows = Map<Text, Int>(), pairs = Set<List<Text>>()
  for at in rows {
    entry = entries[at]
    for number in entry.numbers_named() {
      first = entries[first_rows.get_or_insert(number, at)]
      if first.ordinance != entry.ordinance
          and pairs.add([first.ordinance, entry.ordinance].sorted()) {
        warnings.push(
          "{both_names(first, entry)} may be one ordinance, but are taken as two, and both affect "
            + "section {number}"
        )
      }
    }
  }

  warnings
}

fn refuse_two_spellings(entries: [Entry], rows: [Int]) {
  var first_rows = Map<(wording.Key, Text), Int>()
  for at in rows {
    entry = entries[at]
    for key in wording.keys(entry.ordinance) {
      for number in entry.numbers_named() {
        first = entries[first_rows.get_or_insert((key, number), at)]
        if first.ordinance != entry.ordinance {
          fail Mistake {
            line: entry.line,
            message: "{both_names(first, entry)} look like one ordinance spelled in two ways, and "
              + "both affect section {number}",
          }
        }
      }
    }
  }
}

fn both_names(a: Entry, b: Entry) -> Text {
  "{a.ordinance} (line {a.line}) and {b.ordinance} (line {b.line})"
}
