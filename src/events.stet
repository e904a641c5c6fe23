// A section's record: what each of its history rows did to it.
import time { Date }

pub type Deed = enacted | amended | restyled | corrected | renumbered(to: Text) | reenacted

// `number` is the one in the row, and `line` is where the row starts.
pub data Event { date: Date, ordinance: Text, number: Text, deed: Deed, line: Int }

pub fn Deed.starts_age(self) -> Bool { self is :enacted | :amended }

// Finds the event that a section's age is measured from.
pub fn find_dating(record: [Event]) -> Int? {
  claim (result is none) == every event in record { event.deed is not :enacted | :amended }
  claim if result is some(at) {
    0 <= at < record.size
      and record[at].deed is :enacted | :amended
      and every later in at + 1..record.size { record[later].deed is not :enacted | :amended }
  }

  record.find_last_where(event => event.deed.starts_age())
}
