// The checks on ordinances that share a date. Their order is only a guess from their names, and
// two names may even be one ordinance that's spelled in two ways.
import time { Date }
import ./chronology
import ./history { Entry }
import ./sheet { Mistake }
import ./wording

// The rows of one day whose ordinances' names have the same numbers, such as `Ord. 12` and
// `Ord. 12-A`, and where two of those names meet.
pub data LikeNames { rows: List<read Entry>, meetings: List<Meeting> }

// Two rows with different names, which both affect the section that has `number`.
pub data Meeting { first: read Entry, second: read Entry, number: Text }

// Leaves out the names that never meet, since their order doesn't matter.
pub fn find_like_names(entries: [Entry]) -> List<LikeNames> {
  var groups = Map<(Date, List<chronology.Number>), List<read Entry>>()
  for entry in entries {
    groups.get_or_insert((entry.date, chronology.numbers_in(entry.ordinance)), []).push(entry)
  }

  var found = List<LikeNames>()
  for _, rows in take groups {
    if rows.all(row => row.ordinance == rows[0].ordinance) { continue }
    meetings = meetings_in(rows)
    if not meetings.is_empty() { found.push(LikeNames { rows, meetings }) }
  }

  found
}

// Pairs each name with the first that affects the same section, and gives each pair once.
fn meetings_in(rows: [read Entry]) -> List<Meeting> {
  var meetings = List<Meeting>(), first_rows = Map<Text, Int>(), pairs = Set<List<Text>>()
  for at, row in rows {
    for number in row.numbers_named() {
      first = rows[first_rows.get_or_insert(number, at)]
      if first.ordinance != row.ordinance and pairs.add([first.ordinance, row.ordinance].sorted()) {
        meetings.push(Meeting { first, second: row, number })
      }
    }
  }

  meetings
}

// Fails if two names that affect one section differ only in whitespace, letter case or punctuation.
pub fn LikeNames.refuse_two_spellings(self) {
  var first_rows = Map<(wording.Key, Text), Int>()
  for at, row in @rows {
    for key in wording.keys(row.ordinance) {
      for number in row.numbers_named() {
        first = @rows[first_rows.get_or_insert((key, number), at)]
        if first.ordinance != row.ordinance {
          fail Mistake {
            line: row.line,
            message: "{both_names(first, row)} look like one ordinance spelled in two ways, and "
              + "both affect section {number}",
          }
        }
      }
    }
  }
}

pub fn LikeNames.warnings(self) -> List<Text> {
  @meetings.map(meeting => {
    "{both_names(meeting.first, meeting.second)} may be one ordinance, but are taken as two, and "
      + "both affect section {meeting.number}"
  })
}

fn both_names(a: Entry, b: Entry) -> Text {
  "{a.ordinance} (line {a.line}) and {b.ordinance} (line {b.line})"
}

// Finds the ordinances of one day whose order may decide which section a number means. Numbers that
// the same ordinances share get one warning.
pub fn guessed_orders(entries: [Entry]) -> List<Text> {
  var warnings = List<Text>(), warned = Set<(Date, List<Text>)>()
  for (date, number), rows in rows_naming_unsettled_numbers(entries) {
    if rows.all(at => entries[at].ordinance == entries[rows[0]].ordinance) { continue }
    in_order = rows.sorted_by(at => chronology.order_of(entries[at]))
    var names = in_order.map(at => entries[at].ordinance)
    names.dedup()
    if not warned.add((date, names)) { continue }
    warnings.push(
      "on {date}, section {number} is affected by {names.join(", then ")}, but that order is only "
        + "a guess from their names"
    )
  }

  warnings
}

// For each number that a repeal or a renumbering names, has the positions of all that day's rows
// that name it. The numbers are in the order of their first such row.
fn rows_naming_unsettled_numbers(entries: [Entry]) -> Map<(Date, Text), List<Int>> {
  var unsettled = Set<(Date, Text)>()
  for entry in entries {
    if entry.action is not :repeal(_) | :renumber(_) { continue }
    for number in entry.numbers_named() { unsettled.add((entry.date, number)) }
  }

  var rows = Map<(Date, Text), List<Int>>()
  for at, entry in entries {
    for number in entry.numbers_named() {
      key = (entry.date, number)
      if unsettled.has(key) { rows.get_or_insert(key, []).push(at) }
    }
  }

  rows
}
