// The history file: a row for each thing that an ordinance did to a section.
import csv
import time { Date }
import ./sheet { Mistake }
import ./wording

pub type Action =
  | enact(new_text: Text)
  | amend(old_text: Text, new_text: Text)
  | correct
  | renumber(to: Text)
  | repeal(old_text: Text)

// `number` is the section's number before the ordinance, unless the ordinance enacts it.
pub data Entry { line: Int, date: Date, ordinance: Text, number: Text, action: Action }

// The row's `section`, and then its `new_section` if it has one.
pub fn Entry.numbers_named(self) -> List<Text> {
  if @action is :renumber(to) { [@number, to] } else { [@number] }
}

// Whether the action starts a section's age again. An enactment doesn't if it only restates what
// its ordinance repeals, which takes both rows to tell.
pub fn Action.is_substantive(self) -> Bool {
  claim if self is :enact(_) { result }
  claim if self is :correct | :renumber(_) | :repeal(_) { not result }
  claim if self is :amend(old_text, new_text) {
    result == not wording.is_same_wording(old_text, new_text)
  }

  match self {
    :enact(_) => true
    :amend(old_text, new_text) => not wording.is_same_wording(old_text, new_text)
    :correct | :renumber(_) | :repeal(_) => false
  }
}

// The texts' columns can't be left out, or a misspelled old_text would make everything substantive.
data Row {
  date: Text,
  ordinance: Text,
  section: Text,
  action: Text,
  new_section: Text = "",
  old_text: Text,
  new_text: Text,
}

Row is csv.Csv

pub fn parse(text: Str) -> List<Entry> {
  var entries = List<Entry>()
  sheet.each_row<Row>(text, ["new_section"], (row, line) => {
    entries.push(Entry {
      line,
      date: parse_date(row.date, line),
      ordinance: sheet.required(row.ordinance, "ordinance", line),
      number: sheet.required(row.section, "section", line),
      action: parse_action(row, line),
    })
  })

  entries
}

fn parse_date(cell: Str, line: Int) -> Date {
  Date.parse(sheet.trim(cell))
    else fail Mistake { line, message: "\"{cell}\" isn't a whole date, such as 1987-06-15" }
}

fn parse_action(row: Row, line: Int) -> Action {
  action: Action = match sheet.trim(row.action).lower_ascii() {
    "enact" => :enact(row.new_text)
    "amend" => :amend(row.old_text, row.new_text)
    "correct" => :correct
    "renumber" => :renumber(sheet.required(row.new_section, "new_section", line))
    "repeal" => :repeal(row.old_text)
    else => fail Mistake {
      line,
      message: "the action \"{row.action}\" isn't enact, amend, correct, renumber or repeal",
    }
  }

  if action is :amend(old_text, new_text)
      and sheet.is_blank(old_text)
      and sheet.is_blank(new_text) {
    fail Mistake { line, message: "an amendment needs its old_text and new_text" }
  }

  if action is not :renumber(_) and not sheet.is_blank(row.new_section) {
    fail Mistake { line, message: "only a renumber row can have a new_section" }
  }

  action
}
