// The steps that carry out one ordinance on the register.
part proofs/steps

import time { Date }
import ./chronology { is_one_ordinance }
import ./events { Amendment, Deed, Event }
import ./history { Entry }
import ./lineage {
  amendment_by, as_event, dated, enactment_in, enacts, events_in, former_number, is_move_to,
  is_rewording, moves_away, moves_to, reenacts, repeals, restates, rewords,
}
import ./numbering { assigns, can_apply, changes, clash, gives_up }
import ./register { Move, Register, is_unchanged, keeps_date }
import ./wording

// The records of repealed sections, by the numbers that they had.
pub type Repealed = Map<Text, List<Event>>

// Returns the records of the sections that the ordinance repeals and doesn't re-enact.
//
// The order of these steps lets one ordinance amend a section and move it, and give a number that
// it frees to another section, whatever the order of its rows.
pub fn apply(edit sections: Register, ordinance: [Entry]) -> Repealed {
  proved require is_one_ordinance(ordinance), sections.has_no_date_after(ordinance[0].date)

  claim succeeds == can_apply(ordinance, number => (old sections).has(number))
  claim if succeeds {
    every number: Text {
      sections.has(number)
        == (assigns(ordinance, number)
          or ((old sections).has(number) and not gives_up(ordinance, number)))
    }
  }

  claim if succeeds {
    every number: Text {
      result.has(number) == (repeals(ordinance, number) and not reenacts(ordinance, number))
    }
  }

  // A section takes its record with it, and adds the rows for the number that it had.
  claim if succeeds {
    every number: Text {
      record_left(sections, result, number) == record_after(old sections, ordinance, number)
    }
  }

  // From the ordinance's date on, a section has that date if it's new or reworded. Otherwise it
  // keeps its own.
  claim if succeeds {
    every number: Text, day: Date {
      amendment_left(sections, result, number, day)
        == amendment_after(old sections, ordinance, number, day)
    }
  }

  // An ordinance of only corrections, restylings and renumberings leaves every section's date as it
  // was, whether the section moves or stays.
  claim if succeeds and is_housekeeping(ordinance) {
    every row in ordinance {
      if row.action is :renumber(to) {
        every day: Date {
          sections.last_amendment(to, day) == (old sections).last_amendment(row.number, day)
        }
      }
    }
  }

  claim if succeeds and is_housekeeping(ordinance) {
    every number: Text {
      if (old sections).has(number) and not moves_away(ordinance, number) {
        keeps_date(old sections, sections, number)
      }
    }
  }

  // Before its date, an ordinance changes no section's age, whatever it does to the section.
  claim if succeeds {
    every number: Text, day: Date {
      if day < ordinance[0].date and former_number(ordinance, number) is some(former) {
        amendment_left(sections, result, number, day) == (old sections).last_amendment(former, day)
      }
    }
  }

  // A section that's repealed and re-enacted in the same words is exactly as old as if neither row
  // were there.
  claim if succeeds {
    every number: Text, day: Date {
      if reenacts(ordinance, number) {
        sections.last_amendment(number, day)
          == if rewords(ordinance, number) and ordinance[0].date <= day {
            dated(ordinance[0], number)
          } else {
            (old sections).last_amendment(number, day)
          }
      }
    }
  }

  reenacted = reenacted_numbers(ordinance)
  record_changes(edit sections, ordinance, reenacted)
  spec recorded = sections
  var repealed = repeal_sections(edit sections, ordinance)
  spec remaining = sections
  spec taken_out = repealed
  move_sections(edit sections, ordinance)
  spec moved = sections
  enact_sections(edit sections, edit repealed, ordinance, reenacted)

  prove every number: Text, day: Date {
    amendment_left(sections, repealed, number, day)
        == amendment_after(old sections, ordinance, number, day)
      and record_left(sections, repealed, number) == record_after(old sections, ordinance, number)
  } by {
    steps_add_up(
      old sections,
      recorded,
      remaining,
      moved,
      sections,
      taken_out,
      repealed,
      reenacted,
      ordinance,
      number,
    )
    date_follows_record(old sections, recorded, sections, repealed, ordinance, number, day)
  }

  repealed
}

// The record of the section that has the number, or else of the one that was repealed under it.
pub spec fn record_left(sections: Register, repealed: Repealed, number: Text) -> [Event] {
  if sections.has(number) { return sections.record(number) }
  repealed.get(number) else []
}

pub spec fn amendment_left(
  sections: Register,
  repealed: Repealed,
  number: Text,
  day: Date,
) -> Amendment? {
  if sections.has(number) { return sections.last_amendment(number, day) }
  events.last_amendment(try repealed.get(number), day)
}

pub spec fn amendment_after(
  before: Register,
  ordinance: [Entry],
  number: Text,
  day: Date,
) -> Amendment? {
  if amendment_by(ordinance, number) is some(amendment) and amendment.date <= day {
    return amendment
  }

  before.last_amendment(try former_number(ordinance, number), day)
}

pub spec fn record_after(before: Register, ordinance: [Entry], number: Text) -> [Event] {
  former = former_number(ordinance, number) else return enactment_in(ordinance, number)
  before.record(former) + events_in(ordinance, former, reenacts(ordinance, former))
}

spec fn is_housekeeping(ordinance: [Entry]) -> Bool {
  every row in ordinance {
    row.action is :correct | :renumber(_) or (row.action is :amend(_, _) and not is_rewording(row))
  }
}

// Finds the sections that the ordinance repeals and enacts again in the same words.
pub fn reenacted_numbers(ordinance: [Entry]) -> Set<Text> {
  claim if repeals_none_twice(ordinance) {
    every number: Text { result.has(number) == reenacts(ordinance, number) }
  }

  var repealed_texts = Map<Text, Str>()
  for at, entry in ordinance {
    invariant every number: Text {
      repealed_texts.has(number) == repeals(ordinance[..at], number)
    }

    invariant if repeals_none_twice(ordinance) {
      every i in 0..at {
        if ordinance[i].action is :repeal(text) { repealed_texts.get(ordinance[i].number) == text }
      }
    }

    if entry.action is :repeal(text) { repealed_texts[entry.number] = text }
  }

  var numbers = Set<Text>()
  for at, entry in ordinance {
    invariant if repeals_none_twice(ordinance) {
      every number: Text {
        numbers.has(number) == any row in ordinance[..at] {
          row.number == number and any earlier in ordinance { restates(row, earlier) }
        }
      }
    }

    :enact(new_text) = entry.action else continue
    old_text = repealed_texts.get(entry.number) else continue
    if wording.is_restatement(old_text, new_text) { numbers.add(entry.number) }
  }

  numbers
}

// Notes each row, in file order, on the section that had its number before the ordinance.
fn record_changes(edit sections: Register, ordinance: [Entry], reenacted: Set<Text>) {
  proved require is_one_ordinance(ordinance), sections.has_no_date_after(ordinance[0].date)

  claim succeeds == can_record(old sections, ordinance)
  claim if succeeds { has_recorded(old sections, sections, ordinance) }
  claim if succeeds { has_noted(old sections, sections, ordinance, reenacted) }

  for at, entry in ordinance {
    // The sections that the rows so far reword have the ordinance's date from then on, and no other
    // date has changed.
    invariant has_recorded(old sections, sections, ordinance[..at])
    invariant has_noted(old sections, sections, ordinance[..at], reenacted)

    // A later step refuses the other kinds of row, if their section isn't there.
    if entry.action is not :amend(_, _) | :correct and not sections.has(entry.number) { continue }
    if deed_of(entry, reenacted) is some(deed) { sections.note(event_of(entry, deed)) }
  }
}

// What a row does to a section that's already there. A re-enactment's two rows share one event.
fn deed_of(entry: Entry, reenacted: Set<Text>) -> Deed? {
  match entry.action {
    :amend(_, _) => if entry.action.is_substantive() { :amended } else { :restyled }
    :correct => :corrected
    :renumber(to) => :renumbered(to)
    :enact(_) => if reenacted.has(entry.number) { :reenacted } else { none }
    :repeal(_) => if reenacted.has(entry.number) { none } else { :repealed }
  }
}

fn event_of(entry: Entry, deed: Deed) -> Event {
  Event {
    date: entry.date,
    ordinance: entry.ordinance,
    number: entry.number,
    deed,
    line: entry.line,
  }
}

fn repeal_sections(edit sections: Register, ordinance: [Entry]) -> Repealed {
  claim succeeds == can_repeal(old sections, ordinance)
  claim if succeeds { has_repealed(old sections, sections, result, ordinance) }

  var repealed: Repealed = Map()
  for at, entry in ordinance {
    invariant has_repealed(old sections, sections, repealed, ordinance[..at])

    if entry.action is :repeal(_) { repealed[entry.number] = sections.repeal(entry.number) }
  }

  repealed
}

fn move_sections(edit sections: Register, ordinance: [Entry]) {
  claim succeeds == can_move(old sections, ordinance)
  claim if succeeds { has_moved(old sections, sections, ordinance) }

  var moves = List<Move>()
  for at, entry in ordinance {
    invariant every i in 0..at {
      if ordinance[i].action is :renumber(to) {
        any move in moves { move.from == ordinance[i].number and move.to == to }
      }
    }

    invariant every move in moves {
      any i in 0..at {
        ordinance[i].number == move.from and is_move_to(ordinance[i], move.to)
      }
    }

    invariant are_distinct(moves) == every j in 0..at {
      every i in 0..j { not moves_clash(ordinance[i], ordinance[j]) }
    }

    if entry.action is :renumber(to) { moves.push(Move { from: entry.number, to }) }
  }

  sections.renumber(moves)
}

// A section that's re-enacted takes its record back out of `repealed`.
fn enact_sections(
  edit sections: Register,
  edit repealed: Repealed,
  ordinance: [Entry],
  reenacted: Set<Text>,
) {
  claim succeeds == can_enact(old sections, ordinance)
  claim if succeeds {
    has_enacted(old sections, sections, old repealed, ordinance, reenacted)
  }

  claim if succeeds { has_taken_back(old repealed, repealed, ordinance, reenacted) }

  for at, entry in ordinance {
    invariant has_enacted(old sections, sections, old repealed, ordinance[..at], reenacted)
    invariant has_taken_back(old repealed, repealed, ordinance[..at], reenacted)

    if entry.action is not :enact(_) { continue }
    if reenacted.has(entry.number) {
      // The record is gone only if the number is enacted twice, which `add` refuses.
      sections.add(entry.number, repealed.swap_remove(entry.number) else [])
    } else {
      sections.add(entry.number, [event_of(entry, :enacted)])
    }
  }
}
