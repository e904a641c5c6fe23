// What the whole history comes to, for each number that a list of sections may have.
import time { Date }
import ./events { Amendment, Event }
import ./register { Register }

pub data Outcome {
  // The sections that the last ordinance leaves in force, even if it's pending.
  register: Register,
  // The record of each section that only awaits its repeal, and so isn't in the register.
  awaiting_repeal: Map<Text, List<Event>>,
  // Every number that the history names, including those that it gives up.
  numbers_used: Set<Text>,
}

// What has been done to the section that a listed number means, earliest first. It's empty if the
// number means none.
pub fn Outcome.record(self, number: Str) -> [Event] {
  if @register.has(number) { return @register.record(number) }
  @awaiting_repeal.get(number) else []
}

pub fn Outcome.last_amendment(self, number: Str, as_of: Date) -> Amendment? {
  events.last_amendment(@record(number), as_of)
}
