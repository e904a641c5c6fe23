// Replays the history, one ordinance at a time, to find what each number's section has been
// through.
part proofs/ordinances, proofs/records

import time { Date }
import ./chronology { is_in_date_order, is_one_ordinance, ordinance_of }
import ./events { Deed, Event }
import ./history { Entry }
import ./lineage {
  amendment_by, amendments_of, as_event, dated, enactment_in, enacts, events_in, former_number,
  in_effect, is_latest, is_move_to, is_on_record, is_rewording, moves_away, moves_to, record_of,
  reenacts, repeals, restates, rewords,
}
import ./numbering {
  assigns, awaits_repeal, can_apply, can_follow, changes, changes_hands_after, is_repealed_after,
  clash, gives_up, is_consistent, is_in_force, is_older, is_used,
}
import ./register { Amendment, Conflict, Move, Register, is_blank, is_unchanged, keeps_date }
import ./sheet { Mistake }
import ./wording

// `register` has the sections that the last ordinance leaves in force, and the records of those
// that only await their repeal. `numbers_used` also has the numbers given up.
pub data Outcome { register: Register, numbers_used: Set<Text> }

// Pending rows are replayed too, since the list of sections has the numbers that they give.
pub fn replay(take entries: List<Entry>, as_of: Date) -> Outcome {
  spec ordinances = chronology.sort(old entries).chunks_by(ordinance_of)

  // A history is refused just if it contradicts itself.
  claim succeeds == is_consistent(ordinances)
  claim if succeeds {
    has_numbers_of(result.register, result.numbers_used, ordinances)
  }

  // On any day, each section has the date of its own most recent substantive amendment by then, or
  // else of its enactment, and is undated only if it has had neither.
  claim if succeeds {
    every number: Text, day: Date {
      if means_a_section(ordinances, old entries, number, as_of) {
        is_latest(
          result.register.last_amendment(number, day),
          amendments_of(ordinances, number),
          day,
        )
      } else {
        result.register.last_amendment(number, day) is none
      }
    }
  }

  // From an amendment's own day on, its section is never undated, or older than that amendment.
  claim if succeeds {
    every number: Text, day: Date {
      every amendment in amendments_of(ordinances, number) {
        if means_a_section(ordinances, old entries, number, as_of) and amendment.date <= day {
          result.register.last_amendment(number, day) is some(found)
            and found.date >= amendment.date
        }
      }
    }
  }

  // A section that only awaits its repeal is exactly as old as if no pending row were there.
  claim if succeeds {
    every number: Text {
      if awaits_repeal(old entries, number, as_of) {
        is_latest(
          result.register.last_amendment(number, as_of),
          amendments_of(in_effect(ordinances, as_of), number),
          as_of,
        )
      }
    }
  }

  // Each section's record has all that was done to it, once and in order, and nothing else.
  claim if succeeds {
    every number: Text {
      result.register.record(number)
        == if means_a_section(ordinances, old entries, number, as_of) {
          record_of(ordinances, number)
        } else {
          []
        }
    }
  }

  // However the numbers were moved and reused, no two sections are shown the same event.
  claim if succeeds {
    every a: Text, b: Text {
      a == b or share_nothing(result.register.record(a), result.register.record(b))
    }
  }

  // No date comes from a correction, a restyling, a renumbering or a repeal.
  claim if succeeds {
    every number: Text, day: Date {
      if result.register.last_amendment(number, day) is some(amendment) {
        is_on_record(amendment, old entries)
      }
    }
  }

  awaiting_repeal = numbers_awaiting_repeal(entries, as_of)
  sorted = chronology.sort(entries)
  prove every ordinance in ordinances {
    every row in ordinance { (old entries).has(row) }
  }

  var outcome = replay_in_order(sorted.chunks_by(ordinance_of))
  prove every number: Text, day: Date {
    if outcome.register.last_amendment(number, day) is some(amendment) {
      is_on_record(amendment, old entries)
    }
  } by {
    amendments_are_on_record(ordinances, old entries, number)
  }

  prove every a: Text, b: Text {
    a == b or share_nothing(outcome.register.record(a), outcome.register.record(b))
  } by {
    records_are_apart(ordinances, a, b)
  }

  prove every number: Text {
    if awaits_repeal(old entries, number, as_of) {
      is_latest(
        outcome.register.last_amendment(number, as_of),
        amendments_of(in_effect(ordinances, as_of), number),
        as_of,
      )
    }
  } by {
    pending_rows_keep_the_date(
      ordinances,
      old entries,
      number,
      as_of,
      outcome.register.last_amendment(number, as_of),
    )
  }

  outcome.register.drop_repealed(except: awaiting_repeal)
  outcome
}

spec fn means_a_section(
  ordinances: [List<Entry>],
  rows: [Entry],
  number: Text,
  as_of: Date,
) -> Bool {
  is_in_force(ordinances, number) or awaits_repeal(rows, number, as_of)
}

// Finds the numbers that a pending row repeals, and that no other pending row frees or fills.
fn numbers_awaiting_repeal(entries: [Entry], as_of: Date) -> Set<Text> {
  claim every number: Text { result.has(number) == awaits_repeal(entries, number, as_of) }

  var repealed = Set<Text>(), changing_hands = Set<Text>()
  for at, entry in entries {
    invariant every number: Text {
      repealed.has(number) == is_repealed_after(entries[..at], number, as_of)
        and changing_hands.has(number) == changes_hands_after(entries[..at], number, as_of)
    }

    if entry.date <= as_of { continue }
    if entry.action is :repeal(_) { repealed.add(entry.number) }
    if entry.action is :enact(_) | :renumber(_) { changing_hands.add(entry.number) }
    if entry.action is :renumber(to) { changing_hands.add(to) }
  }

  repealed.difference(changing_hands)
}

spec fn share_nothing(record: [Event], other: [Event]) -> Bool {
  every event in record { not other.has(event) }
}

spec fn has_numbers_of(sections: Register, used: Set<Text>, ordinances: [List<Entry>]) -> Bool {
  every number: Text {
    sections.has(number) == is_in_force(ordinances, number)
      and used.has(number) == is_used(ordinances, number)
  }
}

fn replay_in_order(ordinances: [[Entry]]) -> Outcome {
  proved require is_in_date_order(ordinances)

  claim succeeds == is_consistent(ordinances)
  claim if succeeds {
    has_numbers_of(result.register, result.numbers_used, ordinances)
  }

  claim if succeeds {
    every number: Text, as_of: Date {
      is_latest(
        result.register.last_amendment(number, as_of),
        amendments_of(ordinances, number),
        as_of,
      )
    }
  }

  claim if succeeds {
    every number: Text {
      result.register.record(number) == record_of(ordinances, number)
    }
  }

  var sections = Register.new(), seen = Set<Text>()
  for at, ordinance in ordinances {
    // The register agrees with the ordinances so far, and all of those were consistent.
    invariant every i in 0..at { can_follow(ordinances[..i], ordinances[i]) }
    invariant has_numbers_of(sections, seen, ordinances[..at])
    invariant every number: Text {
      sections.record(number) == record_of(ordinances[..at], number)
    }

    invariant every number: Text, as_of: Date {
      is_latest(
        sections.last_amendment(number, as_of),
        amendments_of(ordinances[..at], number),
        as_of,
      )
    }

    prove every number: Text {
      every amendment in amendments_of(ordinances[..at], number) {
        amendment.date <= ordinance[0].date
      }
    } by {
      none_is_after_the_last(ordinances[..at], number)
    }

    prove every number: Text { seen.has(number) or is_blank(sections, number) } by {
      unused_has_no_record(ordinances[..at], number)
    }

    add_older_sections(edit sections, edit seen, ordinance)
    prove every number: Text {
      sections.has(number)
        == (is_in_force(ordinances[..at], number) or is_older(ordinances[..at], ordinance, number))
    }

    apply(edit sections, ordinance) catch conflict { fail explain(conflict, ordinance) }
  }

  Outcome { register: sections, numbers_used: seen }
}

// A number that's first seen being changed belongs to a section that's older than the history.
fn add_older_sections(edit sections: Register, edit seen: Set<Text>, ordinance: [Entry]) {
  proved require every number: Text { seen.has(number) or is_blank(sections, number) }

  claim every number: Text { sections.record(number) == (old sections).record(number) }
  claim every number: Text, as_of: Date {
    sections.last_amendment(number, as_of) == (old sections).last_amendment(number, as_of)
  }

  claim every number: Text {
    sections.has(number)
      == ((old sections).has(number) or (changes(ordinance, number) and not (old seen).has(number)))
  }

  claim every number: Text {
    seen.has(number)
      == ((old seen).has(number) or changes(ordinance, number) or assigns(ordinance, number))
  }

  for at, entry in ordinance {
    invariant every number: Text {
      seen.has(number) == ((old seen).has(number) or changes(ordinance[..at], number))
        and sections.has(number)
          == ((old sections).has(number) or (seen.has(number) and not (old seen).has(number)))
    }

    if entry.action is not :enact(_) and seen.add(entry.number) {
      sections.add(entry.number) catch _ { panic("a number that's in use has been seen") }
    }
  }

  for at, entry in ordinance {
    invariant every number: Text {
      seen.has(number)
        == ((old seen).has(number)
          or changes(ordinance, number)
          or assigns(ordinance[..at], number))
    }

    seen.add(if entry.action is :renumber(to) { to } else { entry.number })
  }
}

// The order of these steps lets one ordinance amend a section and move it, and give a number that
// it frees to another section, whatever the order of its rows.
fn apply(edit sections: Register, ordinance: [Entry]) {
  proved require is_one_ordinance(ordinance), sections.has_no_date_after(ordinance[0].date)

  claim succeeds == can_apply(ordinance, number => (old sections).has(number))
  claim if succeeds {
    every number: Text {
      sections.has(number)
        == (assigns(ordinance, number)
          or ((old sections).has(number) and not gives_up(ordinance, number)))
    }
  }

  // A section takes its record with it, and adds the rows for the number that it had.
  claim if succeeds {
    every number: Text {
      sections.record(number) == record_after(old sections, ordinance, number)
    }
  }

  // From the ordinance's date on, a section has that date if it's new or reworded. Otherwise it
  // keeps its own.
  claim if succeeds {
    every number: Text, as_of: Date {
      sections.last_amendment(number, as_of)
        == amendment_after(old sections, ordinance, number, as_of)
    }
  }

  // An ordinance of only corrections, restylings and renumberings leaves every section's date as it
  // was, whether the section moves or stays.
  claim if succeeds and is_housekeeping(ordinance) {
    every row in ordinance {
      if row.action is :renumber(to) {
        every as_of: Date {
          sections.last_amendment(to, as_of) == (old sections).last_amendment(row.number, as_of)
        }
      }
    }
  }

  claim if succeeds and is_housekeeping(ordinance) {
    every number: Text {
      if (old sections).has(number) and not moves_away(ordinance, number) {
        keeps_date(old sections, sections, number)
      }
    }
  }

  // Before its date, an ordinance changes no section's age, whatever it does to the section.
  claim if succeeds {
    every number: Text, as_of: Date {
      if as_of < ordinance[0].date and former_number(ordinance, number) is some(former) {
        sections.last_amendment(number, as_of) == (old sections).last_amendment(former, as_of)
      }
    }
  }

  // A section that's repealed and re-enacted in the same words is exactly as old as if neither row
  // were there.
  claim if succeeds {
    every number: Text, as_of: Date {
      if reenacts(ordinance, number) {
        sections.last_amendment(number, as_of)
          == if rewords(ordinance, number) and ordinance[0].date <= as_of {
            dated(ordinance[0], number)
          } else {
            (old sections).last_amendment(number, as_of)
          }
      }
    }
  }

  reenacted = reenacted_numbers(ordinance)
  record_changes(edit sections, ordinance, reenacted)
  spec recorded = sections
  repeal_sections(edit sections, ordinance)
  spec repealed = sections
  move_sections(edit sections, ordinance)
  spec moved = sections
  enact_sections(edit sections, ordinance, reenacted)

  prove every number: Text, as_of: Date {
    sections.last_amendment(number, as_of)
        == amendment_after(old sections, ordinance, number, as_of)
      and sections.record(number) == record_after(old sections, ordinance, number)
  } by {
    steps_add_up(old sections, recorded, repealed, moved, sections, reenacted, ordinance, number)
    date_follows_record(old sections, recorded, sections, ordinance, number, as_of)
  }
}

spec fn amendment_after(
  before: Register,
  ordinance: [Entry],
  number: Text,
  as_of: Date,
) -> Amendment? {
  if amendment_by(ordinance, number) is some(amendment) and amendment.date <= as_of {
    return amendment
  }

  before.last_amendment(try former_number(ordinance, number), as_of)
}

spec fn record_after(before: Register, ordinance: [Entry], number: Text) -> [Event] {
  former = former_number(ordinance, number) else return enactment_in(ordinance, number)
  before.record(former) + events_in(ordinance, former, reenacts(ordinance, former))
}

spec fn is_housekeeping(ordinance: [Entry]) -> Bool {
  every row in ordinance {
    row.action is :correct | :renumber(_) or (row.action is :amend(_, _) and not is_rewording(row))
  }
}

// Finds the sections that the ordinance repeals and enacts again in the same words.
fn reenacted_numbers(ordinance: [Entry]) -> Set<Text> {
  claim if repeals_none_twice(ordinance) {
    every number: Text { result.has(number) == reenacts(ordinance, number) }
  }

  var repealed_texts = Map<Text, Str>()
  for at, entry in ordinance {
    invariant every number: Text {
      repealed_texts.has(number) == repeals(ordinance[..at], number)
    }

    invariant if repeals_none_twice(ordinance) {
      every i in 0..at {
        if ordinance[i].action is :repeal(text) { repealed_texts.get(ordinance[i].number) == text }
      }
    }

    if entry.action is :repeal(text) { repealed_texts[entry.number] = text }
  }

  var numbers = Set<Text>()
  for at, entry in ordinance {
    invariant if repeals_none_twice(ordinance) {
      every number: Text {
        numbers.has(number) == any row in ordinance[..at] {
          row.number == number and any earlier in ordinance { restates(row, earlier) }
        }
      }
    }

    :enact(new_text) = entry.action else continue
    old_text = repealed_texts.get(entry.number) else continue
    if wording.is_restatement(old_text, new_text) { numbers.add(entry.number) }
  }

  numbers
}

// Notes each row, in file order, on the section that had its number before the ordinance.
fn record_changes(edit sections: Register, ordinance: [Entry], reenacted: Set<Text>) {
  proved require is_one_ordinance(ordinance), sections.has_no_date_after(ordinance[0].date)

  claim succeeds == can_record(old sections, ordinance)
  claim if succeeds { has_recorded(old sections, sections, ordinance) }
  claim if succeeds { has_noted(old sections, sections, ordinance, reenacted) }

  for at, entry in ordinance {
    // The sections that the rows so far reword have the ordinance's date from then on, and no other
    // date has changed.
    invariant has_recorded(old sections, sections, ordinance[..at])
    invariant has_noted(old sections, sections, ordinance[..at], reenacted)

    // A later step refuses the other kinds of row, if their section isn't there.
    if entry.action is not :amend(_, _) | :correct and not sections.has(entry.number) { continue }
    if deed_of(entry, reenacted) is some(deed) { sections.note(event_of(entry, deed)) }
  }
}

// What a row does to a section that's already there. A re-enactment's two rows share one event.
fn deed_of(entry: Entry, reenacted: Set<Text>) -> Deed? {
  match entry.action {
    :amend(_, _) => if entry.action.is_substantive() { :amended } else { :restyled }
    :correct => :corrected
    :renumber(to) => :renumbered(to)
    :enact(_) => if reenacted.has(entry.number) { :reenacted } else { none }
    :repeal(_) => if reenacted.has(entry.number) { none } else { :repealed }
  }
}

fn event_of(entry: Entry, deed: Deed) -> Event {
  Event {
    date: entry.date,
    ordinance: entry.ordinance,
    number: entry.number,
    deed,
    line: entry.line,
  }
}

fn repeal_sections(edit sections: Register, ordinance: [Entry]) {
  claim succeeds == can_repeal(old sections, ordinance)
  claim if succeeds { has_repealed(old sections, sections, ordinance) }

  for at, entry in ordinance {
    invariant has_repealed(old sections, sections, ordinance[..at])

    if entry.action is :repeal(_) { sections.repeal(entry.number) }
  }
}

fn move_sections(edit sections: Register, ordinance: [Entry]) {
  claim succeeds == can_move(old sections, ordinance)
  claim if succeeds { has_moved(old sections, sections, ordinance) }

  var moves = List<Move>()
  for at, entry in ordinance {
    invariant every i in 0..at {
      if ordinance[i].action is :renumber(to) {
        any move in moves { move.from == ordinance[i].number and move.to == to }
      }
    }

    invariant every move in moves {
      any i in 0..at {
        ordinance[i].number == move.from and is_move_to(ordinance[i], move.to)
      }
    }

    invariant are_distinct(moves) == every j in 0..at {
      every i in 0..j { not moves_clash(ordinance[i], ordinance[j]) }
    }

    if entry.action is :renumber(to) { moves.push(Move { from: entry.number, to }) }
  }

  sections.renumber(moves)
}

fn enact_sections(edit sections: Register, ordinance: [Entry], reenacted: Set<Text>) {
  claim succeeds == can_enact(old sections, ordinance)
  claim if succeeds { has_enacted(old sections, sections, ordinance, reenacted) }

  for at, entry in ordinance {
    invariant has_enacted(old sections, sections, ordinance[..at], reenacted)

    if entry.action is not :enact(_) { continue }
    if reenacted.has(entry.number) {
      sections.reenact(entry.number)
    } else {
      sections.add(entry.number, [event_of(entry, :enacted)])
    }
  }
}

fn explain(conflict: Conflict, ordinance: [Entry]) -> Mistake {
  (culprit, problem) = match conflict {
    :vacant(number) => (
      ordinance.last_where(entry => entry.number == number and entry.action is not :enact(_)),
      "changes section {number}, which has already been repealed or renumbered",
    )
    :taken(number) => (
      ordinance.last_where(entry => assigned_number(entry) == number),
      "assigns the number {number}, which is still in use",
    )
  }

  entry = culprit else panic("a conflict comes from one of the ordinance's rows")
  Mistake { line: entry.line, message: "ordinance {entry.ordinance} {problem}" }
}

fn assigned_number(entry: Entry) -> Str? {
  match entry.action {
    :enact(_) => entry.number
    :renumber(to) => to
    :amend(_, _) | :correct | :repeal(_) => none
  }
}
