// Replays the history, one ordinance at a time, to find what each number's section has been
// through.
part proofs/ordinances, proofs/records

import time { Date }
import ./chronology {
  Timeline, are_ordinances_of, is_in_date_order, is_one_ordinance, ordinance_of,
}
import ./contradictions
import ./events { Amendment, Event }
import ./history { Entry }
import ./lineage {
  amendments_of, enactment_in, events_in, former_number, in_effect, is_latest, is_on_record,
  moves_away, record_of, reenacts, repeals,
}
import ./numbering {
  assigns, awaits_repeal, can_follow, changes, changes_hands_after, clash, ends_in_repeal,
  is_consistent, is_in_force, is_older, is_used,
}
import ./outcome { Outcome }
import ./pending
import ./register { Register }
import ./steps { Repealed, amendment_left, record_left }

// Pending rows are replayed too, since the list of sections has the numbers that they give.
pub fn replay(timeline: Timeline, as_of: Date) -> Outcome {
  spec ordinances = timeline.rows.chunks_by(ordinance_of)

  // A history is refused just if it contradicts itself.
  claim succeeds == is_consistent(ordinances)
  claim if succeeds {
    has_numbers_of(result.register, result.numbers_used, ordinances)
  }

  claim if succeeds {
    every number: Text {
      result.awaiting_repeal.has(number) == awaits_repeal(timeline.rows, number, as_of)
    }
  }

  // On any day, each section has the date of its own most recent substantive amendment by then, or
  // else of its enactment, and is undated only if it has had neither.
  claim if succeeds {
    every number: Text, day: Date {
      if means_a_section(ordinances, timeline.rows, number, as_of) {
        is_latest(result.last_amendment(number, day), amendments_of(ordinances, number), day)
      } else {
        result.last_amendment(number, day) is none
      }
    }
  }

  // From an amendment's own day on, its section is never undated, or older than that amendment.
  // This follows from the claim above. It stays because it doesn't use `is_latest`, and so would
  // catch a slip there.
  claim if succeeds {
    every number: Text, day: Date {
      every amendment in amendments_of(ordinances, number) {
        if means_a_section(ordinances, timeline.rows, number, as_of) and amendment.date <= day {
          result.last_amendment(number, day) is some(found) and found.date >= amendment.date
        }
      }
    }
  }

  // A section that only awaits its repeal is exactly as old as if no pending row were there.
  claim if succeeds {
    every number: Text {
      if awaits_repeal(timeline.rows, number, as_of) {
        is_latest(
          result.last_amendment(number, as_of),
          amendments_of(in_effect(ordinances, as_of), number),
          as_of,
        )
      }
    }
  }

  // Each section's record has all that was done to it, once and in order, and nothing else.
  claim if succeeds {
    every number: Text {
      result.record(number)
        == if means_a_section(ordinances, timeline.rows, number, as_of) {
          record_of(ordinances, number)
        } else {
          []
        }
    }
  }

  // However the numbers were moved and reused, no two sections are shown the same event.
  claim if succeeds {
    every a: Text, b: Text { a == b or share_nothing(result.record(a), result.record(b)) }
  }

  // No date comes from a correction, a restyling, a renumbering or a repeal.
  claim if succeeds {
    every number: Text, day: Date {
      if result.last_amendment(number, day) is some(amendment) {
        is_on_record(amendment, timeline.rows)
      }
    }
  }

  proof facts_of_any_history(ordinances, timeline.rows, as_of)
  replay_in_order(timeline.ordinances(), pending.numbers_awaiting_repeal(timeline.rows, as_of))
}

spec fn means_a_section(
  ordinances: [List<Entry>],
  rows: [Entry],
  number: Text,
  as_of: Date,
) -> Bool {
  is_in_force(ordinances, number) or awaits_repeal(rows, number, as_of)
}

spec fn share_nothing(record: [Event], other: [Event]) -> Bool {
  every event in record { not other.has(event) }
}

spec fn has_numbers_of(sections: Register, used: Set<Text>, ordinances: [List<Entry>]) -> Bool {
  every number: Text {
    sections.has(number) == is_in_force(ordinances, number)
      and used.has(number) == is_used(ordinances, number)
  }
}

// A repealed section's record is kept only if its number is in `awaiting`.
fn replay_in_order(ordinances: [[Entry]], awaiting: Set<Text>) -> Outcome {
  proved require is_in_date_order(ordinances)
  proved require every number: Text {
    if awaiting.has(number) { ends_in_repeal(ordinances, number) }
  }

  claim succeeds == is_consistent(ordinances)
  claim if succeeds {
    has_numbers_of(result.register, result.numbers_used, ordinances)
  }

  claim if succeeds {
    every number: Text { result.awaiting_repeal.has(number) == awaiting.has(number) }
  }

  claim if succeeds {
    every number: Text, day: Date {
      if is_kept(ordinances, awaiting, number) {
        is_latest(result.last_amendment(number, day), amendments_of(ordinances, number), day)
      }
    }
  }

  claim if succeeds {
    every number: Text {
      if is_kept(ordinances, awaiting, number) {
        result.record(number) == record_of(ordinances, number)
      }
    }
  }

  var sections = Register.new(), awaiting_repeal: Repealed = Map(), seen = Set<Text>()
  for at, ordinance in ordinances {
    // The register agrees with the ordinances so far, and all of those were consistent.
    invariant every i in 0..at { can_follow(ordinances[..i], ordinances[i]) }
    invariant has_numbers_of(sections, seen, ordinances[..at])
    invariant every number: Text {
      if awaiting.has(number) {
        if ends_in_repeal(ordinances[..at], number) { awaiting_repeal.has(number) }
      } else {
        not awaiting_repeal.has(number)
      }
    }

    invariant every number: Text {
      if is_kept(ordinances[..at], awaiting, number) {
        record_left(sections, awaiting_repeal, number) == record_of(ordinances[..at], number)
      }
    }

    invariant every number: Text, day: Date {
      if is_kept(ordinances[..at], awaiting, number) {
        is_latest(
          amendment_left(sections, awaiting_repeal, number, day),
          amendments_of(ordinances[..at], number),
          day,
        )
      }
    }

    prove every number: Text {
      every amendment in amendments_of(ordinances[..at], number) {
        amendment.date <= ordinance[0].date
      }
    } by {
      none_is_after_the_last(ordinances[..at], number)
    }

    prove every number: Text { seen.has(number) or is_unknown(ordinances[..at], number) } by {
      unused_is_unknown(ordinances[..at], number)
    }

    add_older_sections(edit sections, edit seen, ordinance)
    prove every number: Text {
      sections.has(number)
        == (is_in_force(ordinances[..at], number) or is_older(ordinances[..at], ordinance, number))
    }

    repealed = steps.apply(edit sections, ordinance) catch conflict {
      fail contradictions.explain(conflict, ordinance)
    }

    keep_awaited(edit awaiting_repeal, repealed, awaiting)
  }

  Outcome { register: sections, awaiting_repeal, numbers_used: seen }
}

spec fn is_kept(ordinances: [List<Entry>], awaiting: Set<Text>, number: Text) -> Bool {
  is_in_force(ordinances, number) or (awaiting.has(number) and ends_in_repeal(ordinances, number))
}

// A number may be repealed more than once. The pending repeal is its last, so that record stays.
fn keep_awaited(edit kept: Repealed, take repealed: Repealed, awaiting: Set<Text>) {
  spec given = old repealed
  claim every number: Text {
    kept.get(number)
      == if awaiting.has(number) and given.has(number) {
        given.get(number)
      } else {
        (old kept).get(number)
      }
  }

  numbers = repealed.keys().filter(number => awaiting.has(number))
  for at, number in numbers {
    invariant every other: Text {
      if numbers[..at].has(other) {
        kept.get(other) == given.get(other)
      } else {
        kept.get(other) == (old kept).get(other) and repealed.get(other) == given.get(other)
      }
    }

    kept[number] = repealed.swap_remove(number) else panic("these are the map's own keys")
  }
}

// A number that's first seen being changed belongs to a section that's older than the history.
fn add_older_sections(edit sections: Register, edit seen: Set<Text>, ordinance: [Entry]) {
  proved require every number: Text { seen.has(number) or not sections.has(number) }

  claim every number: Text { sections.record(number) == (old sections).record(number) }
  claim every number: Text, day: Date {
    sections.last_amendment(number, day) == (old sections).last_amendment(number, day)
  }

  claim every number: Text {
    sections.has(number)
      == ((old sections).has(number) or (changes(ordinance, number) and not (old seen).has(number)))
  }

  claim every number: Text {
    seen.has(number)
      == ((old seen).has(number) or changes(ordinance, number) or assigns(ordinance, number))
  }

  for at, entry in ordinance {
    invariant every number: Text {
      seen.has(number) == ((old seen).has(number) or changes(ordinance[..at], number))
        and sections.has(number)
          == ((old sections).has(number) or (seen.has(number) and not (old seen).has(number)))
    }

    if entry.action is not :enact(_) and seen.add(entry.number) {
      sections.add(entry.number) catch _ { panic("a number that's in use has been seen") }
    }
  }

  for at, entry in ordinance {
    invariant every number: Text {
      seen.has(number)
        == ((old seen).has(number)
          or changes(ordinance, number)
          or assigns(ordinance[..at], number))
    }

    seen.add(if entry.action is :renumber(to) { to } else { entry.number })
  }
}
