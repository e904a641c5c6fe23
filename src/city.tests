// A model for tests: a city that passes ordinances. It knows each section's true dates and all
// that was done to it, and writes the history down as it goes. A section's number is its position
// in a list.
import random
import time { Date }
import ./events { Deed, Event }
import ./helpers { date, history_file }

pub const numbers = 5

pub type Change = untouched | reworded | restyled | corrected | repealed

pub data Bill {
  days_later: u8,
  changes: [Change; numbers],
  second_changes: [Change; numbers],
  shuffle: u64?,
  enacts: [Bool; numbers],
  reenacts: [Bool; numbers],
  renumbers_in_place: [Bool; numbers],
}

// `dates` has the days that the section was enacted or reworded.
pub data Section { dates: List<Date> = [], record: List<Event> = [] }

pub fn Section.date_on(self, as_of: Date) -> Date? { @dates.filter(day => day <= as_of).max() }

// A row that frees or fills a number, with the section that it ends, if it ends one.
pub data Handover { date: Date, number: Int, ended: Section? = none }

// `sections` is the code after the last ordinance, and has none for a number that's vacant.
pub data City { history: Text, sections: List<Section?>, handovers: List<Handover> }

// The section that a number means in a list of sections.
pub fn City.section_at(self, number: Int, as_of: Date) -> Section? {
  pending = @handovers.filter(row => row.number == number and row.date > as_of)
  if pending is [only] and only.ended is not none { only.ended } else { @sections[number] }
}

// The rows that have been written. Until they're shuffled, an event's line is a position in `rows`.
data Clerk {
  today: Date,
  ordinance: Int = 7,
  rows: List<Text> = [],
  handovers: List<Handover> = [],
}

fn Clerk.write(edit self, number: Int, cells: Str) {
  @rows.push("{@today},{@ordinance},{number},{cells}")
}

fn Clerk.hand_over(edit self, number: Int, take ended: Section? = none) {
  @handovers.push(Handover { date: @today, number, ended })
}

fn Clerk.enter(edit self, edit section: Section, number: Int, deed: Deed, cells: Str) {
  section.record.push(Event {
    date: @today,
    ordinance: "{@ordinance}",
    number: "{number}",
    deed,
    line: @rows.size,
  })

  @write(number, cells)
}

fn Clerk.change(edit self, edit section: Section, number: Int, change: Change) {
  match change {
    :untouched | :repealed => {}
    :reworded => @enter(edit section, number, :amended, "amend,,may,shall")
    :restyled => @enter(edit section, number, :restyled, "amend,,by law,By-Law.")
    :corrected => @enter(edit section, number, :corrected, "correct,,teh,the")
  }

  if change is :reworded { section.dates.push(@today) }
}

fn Clerk.pass(edit self, bill: Bill, sections: [Section?]) -> List<Section?> {
  @today = @today.plus_days(Int(bill.days_later) / 2) else panic("there are few bills")
  @ordinance += 1
  var targets = List.filled_by(numbers, number => number)
  if bill.shuffle is some(shuffle) {
    var rng = random.new(shuffle)
    rng.shuffle(edit targets)
  }

  var next: List<Section?> = List.filled(numbers, none)
  for number, slot in sections {
    var section = copy (slot else continue)
    @change(edit section, number, bill.changes[number])
    @change(edit section, number, bill.second_changes[number])
    if bill.changes[number] is :repealed {
      @enter(edit section, number, :repealed, "repeal,,,")
      @hand_over(number, section)
      continue
    }

    target = targets[number]
    if target == number and bill.reenacts[number] {
      @write(number, "repeal,,by law,")
      @enter(edit section, number, :reenacted, "enact,,,By-Law.")
      @hand_over(number)
    } else if target != number or bill.renumbers_in_place[number] {
      @enter(edit section, number, :renumbered("{target}"), "renumber,{target},,")
      @hand_over(number)
      @hand_over(target)
    }

    next[target] = section
  }

  for number, edit slot in next {
    if slot is none and bill.enacts[number] {
      var section = Section { dates: [@today] }
      @enter(edit section, number, :enacted, "enact,,,")
      @hand_over(number)
      slot = section
    }
  }

  next
}

// `is_older` says which sections are there before the history starts. The seed shuffles its rows.
pub fn City.new(is_older: [Bool], bills: [Bill], seed: u64) -> City {
  var sections = is_older.map(exists => if exists { some(Section {}) } else { none })
  var clerk = Clerk { today: date("1900-01-01") }
  for bill in bills { sections = clerk.pass(bill, sections) }

  var order = List.filled_by(clerk.rows.size, at => at), rng = random.new(seed)
  rng.shuffle(edit order)
  for edit slot in sections { find_lines(edit slot, order) }
  for edit handover in clerk.handovers { find_lines(edit handover.ended, order) }

  history = history_file(order.map(at => clerk.rows[at]))
  City { history, sections, handovers: clerk.handovers }
}

// `order` has the clerk's rows as they were shuffled.
fn find_lines(edit slot: Section?, order: [Int]) {
  edit section = slot else return
  for edit event in section.record {
    event.line = 2 + (order.find(event.line) else panic("every row is in the file"))
  }

  section.record.sort_by(event => (event.ordinance.size, event.ordinance[..], event.line))
}
