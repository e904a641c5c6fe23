// A section's record: what each of its history rows did to it.
import time { Date }
import ./pending { is_pending }

pub type Deed =
  | enacted
  | amended
  | restyled
  | corrected
  | renumbered(to: Text)
  | reenacted
  | repealed

// `number` is the one in the row, and `line` is where the row starts.
pub data Event { date: Date, ordinance: Text, number: Text, deed: Deed, line: Int }

// A substantive amendment or an enactment. `number` is the one that the section had at the time.
pub data Amendment { date: Date, ordinance: Text, number: Text }

pub fn Deed.starts_age(self) -> Bool { self is :enacted | :amended }

// Finds the event that a section's age is measured from.
pub fn find_dating(record: [Event], as_of: Date) -> Int? {
  claim (result is none) == every event in record { not can_date(event, as_of) }
  claim if result is some(at) {
    0 <= at < record.size
      and can_date(record[at], as_of)
      and every later in at + 1..record.size { not can_date(record[later], as_of) }
  }

  record.find_last_where(event => event.deed.starts_age() and not is_pending(event.date, as_of))
}

spec fn can_date(event: Event, as_of: Date) -> Bool {
  event.deed is :enacted | :amended and event.date <= as_of
}

// Returns none if the record has no enactment or substantive amendment by `as_of`.
pub fn last_amendment(record: [Event], as_of: Date) -> Amendment? {
  claim if result is some(amendment) { amendment.date <= as_of }

  amendment_of(record[try find_dating(record, as_of)])
}

pub fn amendment_of(event: Event) -> Amendment {
  Amendment { date: event.date, ordinance: event.ordinance, number: event.number }
}
