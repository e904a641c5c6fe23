// Rows that have been adopted, but haven't taken effect by the as-of date.
import time { Date }
import ./history { Entry }
import ./numbering { awaits_repeal, changes_hands_after, is_repealed_after }

pub fn is_pending(row_date: Date, as_of: Date) -> Bool { row_date > as_of }

// Finds the numbers that a pending row repeals, and that no other pending row frees or fills.
pub fn numbers_awaiting_repeal(entries: [Entry], as_of: Date) -> Set<Text> {
  claim every number: Text { result.has(number) == awaits_repeal(entries, number, as_of) }

  var repealed = Set<Text>(), changing_hands = Set<Text>()
  for at, entry in entries {
    invariant every number: Text {
      repealed.has(number) == is_repealed_after(entries[..at], number, as_of)
        and changing_hands.has(number) == changes_hands_after(entries[..at], number, as_of)
    }

    if not is_pending(entry.date, as_of) { continue }
    if entry.action is :repeal(_) { repealed.add(entry.number) }
    if entry.action is :enact(_) | :renumber(_) { changing_hands.add(entry.number) }
    if entry.action is :renumber(to) { changing_hands.add(to) }
  }

  repealed.difference(changing_hands)
}
