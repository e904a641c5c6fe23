// Replays the history, one ordinance at a time, to find what each number's section has been
// through.
import time { Date }
import unicode
import ./history { Entry }
import ./register { Amendment, Conflict, Move, Register }
import ./sheet { Mistake }

// `register` has the sections that are left in force. `numbers_used` also has the numbers given up.
pub data Outcome { register: Register, numbers_used: Set<Text> }

pub fn replay(take entries: List<Entry>) -> Outcome {
  entries.sort_by(entry => order_of(entry))
  var sections = Register.new(), seen = Set<Text>()
  for ordinance in entries.chunks_by(entry => (entry.date, entry.ordinance[..])) {
    add_older_sections(edit sections, edit seen, ordinance)
    apply(edit sections, ordinance) catch conflict { fail explain(conflict, ordinance) }
  }

  Outcome { register: sections, numbers_used: seen }
}

// Ordinances of one day take effect in the order of their numbers, so 87-9 comes before 87-10.
fn order_of(entry: Entry) -> (Date, List<(Int, Text)>, Text) {
  var numbers = List<(Int, Text)>()
  for digits in unicode.split_where(entry.ordinance, char => not char.is_digit()) {
    significant = unicode.split_prefix_where(digits, digit => digit == '0').1
    if not digits.is_empty() { numbers.push((significant.size, significant)) }
  }

  (entry.date, numbers, entry.ordinance)
}

// A number that's first seen being changed belongs to a section that's older than the history.
fn add_older_sections(edit sections: Register, edit seen: Set<Text>, ordinance: [Entry]) {
  for entry in ordinance {
    if entry.action is not :enact and seen.add(entry.number) {
      sections.add(entry.number) catch _ { panic("a number that's in use has been seen") }
    }
  }

  for entry in ordinance {
    seen.add(if entry.action is :renumber(to) { to } else { entry.number })
  }
}

// The order of these steps lets one ordinance amend a section and move it, and give a number that
// it frees to another section, whatever the order of its rows.
fn apply(edit sections: Register, ordinance: [Entry]) {
  for entry in ordinance {
    if entry.action is :amend(_, _) | :correct { record(edit sections, entry) }
  }

  for entry in ordinance {
    if entry.action is :repeal { sections.repeal(entry.number) }
  }

  var moves = List<Move>()
  for entry in ordinance {
    if entry.action is :renumber(to) { moves.push(Move { from: entry.number, to }) }
  }

  sections.renumber(moves)

  for entry in ordinance {
    if entry.action is :enact {
      sections.add(entry.number)
      record(edit sections, entry)
    }
  }
}

fn record(edit sections: Register, entry: Entry) {
  claim succeeds == (old sections).has(entry.number)
  claim if not entry.action.is_substantive() { identical(sections, old sections) }
  claim if succeeds and entry.action.is_substantive() {
    sections.last_amendment(entry.number)?.date == entry.date
  }

  if not sections.has(entry.number) { fail Conflict.vacant(entry.number) }
  if entry.action.is_substantive() {
    sections.amend(Amendment { date: entry.date, ordinance: entry.ordinance, number: entry.number })
  }
}

fn explain(conflict: Conflict, ordinance: [Entry]) -> Mistake {
  (culprit, problem) = match conflict {
    :vacant(number) => (
      ordinance.last_where(entry => entry.number == number and entry.action is not :enact),
      "changes section {number}, which has already been repealed or renumbered",
    )
    :taken(number) => (
      ordinance.last_where(entry => assigned_number(entry) == number),
      "assigns the number {number}, which is still in use",
    )
  }

  entry = culprit else panic("a conflict comes from one of the ordinance's rows")
  Mistake { line: entry.line, message: "ordinance {entry.ordinance} {problem}" }
}

fn assigned_number(entry: Entry) -> Str? {
  match entry.action {
    :enact => entry.number
    :renumber(to) => to
    :amend(_, _) | :correct | :repeal => none
  }
}
