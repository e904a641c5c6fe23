// What the whole history comes to, for each number that a list of sections may have.
import time { Date }
import ./events { Amendment, Event }
import ./register { Register }

// `register` has the sections that the last ordinance leaves in force, and the records of those
// that only await their repeal. `numbers_used` also has the numbers given up.
pub data Outcome { register: Register, numbers_used: Set<Text> }

// What has been done to the section that a listed number means, earliest first. It's empty if the
// number means none.
pub fn Outcome.record(self, number: Str) -> [Event] { @register.record(number) }

pub fn Outcome.last_amendment(self, number: Str, as_of: Date) -> Amendment? {
  events.last_amendment(@record(number), as_of)
}
