// What a history says about each number, for the claims of the replay. The replay works forward
// through a register, and these work backward through the rows, as a librarian would. Here, a
// repealed section keeps its number until another section takes it.
import time { Date }
import ./events { Amendment, Deed, Event }
import ./history { Entry }
import ./wording

pub spec fn enacts(ordinance: [Entry], number: Text) -> Bool {
  any row in ordinance { row.number == number and row.action is :enact(_) }
}

pub spec fn is_rewording(row: Entry) -> Bool {
  row.action is :amend(_, _) and row.action.is_substantive()
}

pub spec fn rewords(ordinance: [Entry], number: Text) -> Bool {
  any row in ordinance { row.number == number and is_rewording(row) }
}

pub spec fn repeals(ordinance: [Entry], number: Text) -> Bool {
  any row in ordinance { row.number == number and row.action is :repeal(_) }
}

// Whether the ordinance repeals the number and enacts it again, in the same words.
pub spec fn reenacts(ordinance: [Entry], number: Text) -> Bool {
  any row in ordinance {
    row.number == number and any earlier in ordinance { restates(row, earlier) }
  }
}

pub spec fn restates(row: Entry, earlier: Entry) -> Bool {
  row.number == earlier.number
    and row.action is :enact(new_text)
    and earlier.action is :repeal(old_text)
    and wording.is_restatement(old_text, new_text)
}

pub spec fn moves_away(ordinance: [Entry], number: Text) -> Bool {
  any row in ordinance { row.number == number and row.action is :renumber(_) }
}

pub spec fn is_move_to(row: Entry, number: Text) -> Bool {
  row.action is :renumber(to) and to == number
}

pub spec fn moves_to(ordinance: [Entry], number: Text) -> Bool {
  any row in ordinance { is_move_to(row, number) }
}

// Where the section that has `number` after an ordinance was before it. This is none if the
// section is new, or if the ordinance moves a section away and leaves the number vacant.
pub spec fn former_number(ordinance: [Entry], number: Text) -> Text? {
  if reenacts(ordinance, number) { return number }
  if enacts(ordinance, number) { return none }
  if ordinance.find_where(row => is_move_to(row, number)) is some(at) {
    return ordinance[at].number
  }

  if moves_away(ordinance, number) { none } else { number }
}

// The amendment that an ordinance makes, if the section that it leaves at `number` is new or
// reworded.
pub spec fn amendment_by(ordinance: [Entry], number: Text) -> Amendment? {
  if enacts(ordinance, number) and not reenacts(ordinance, number) {
    return dated(ordinance[0], number)
  }

  former = try former_number(ordinance, number)
  if rewords(ordinance, former) { dated(ordinance[0], former) } else { none }
}

pub spec fn dated(row: Entry, number: Text) -> Amendment {
  Amendment { date: row.date, ordinance: row.ordinance, number }
}

// The enactment and every rewording of the section that ends up with `number`, under any of the
// numbers that it has had.
pub spec fn amendments_of(ordinances: [List<Entry>], number: Text) -> [Amendment] {
  last = ordinances.last() else return []
  earlier = match former_number(last, number) {
    some(former) => amendments_of(ordinances[..ordinances.size - 1], former)
    none => []
  }

  if amendment_by(last, number) is some(amendment) { earlier + [amendment] } else { earlier }
}

// The history as it would be without its pending ordinances, which come last.
pub spec fn in_effect(ordinances: [List<Entry>], as_of: Date) -> [List<Entry>] {
  last = ordinances.last() else return []
  is_pending = every row in last { row.date > as_of }
  if is_pending { in_effect(ordinances[..ordinances.size - 1], as_of) } else { ordinances }
}

// Whether `found` is the most recent of the amendments on or before `day`, or is none because
// there aren't any.
pub spec fn is_latest(found: Amendment?, amendments: [Amendment], day: Date) -> Bool {
  match found {
    some(latest) => amendments.has(latest)
      and latest.date <= day
      and every other in amendments { other.date <= latest.date or other.date > day }
    none => every other in amendments { other.date > day }
  }
}

// Whether the amendment has the date, the ordinance and the number of a substantive row.
pub spec fn is_on_record(amendment: Amendment, rows: [Entry]) -> Bool {
  opaque
  any row in rows {
    (row.action is :enact(_) or is_rewording(row)) and amendment == dated(row, row.number)
  }
}

// The record of the section that ends up with `number`. It has an event for each row that named the
// section, under the number that it had then. A new section has only its enactment.
pub spec fn record_of(ordinances: [List<Entry>], number: Text) -> [Event] {
  last = ordinances.last() else return []
  former = former_number(last, number) else return enactment_in(last, number)
  record_of(ordinances[..ordinances.size - 1], former)
    + events_in(last, former, reenacts(last, former))
}

pub spec fn enactment_in(ordinance: [Entry], number: Text) -> [Event] {
  at = ordinance.find_where(row => row.number == number and row.action is :enact(_)) else return []
  [as_event(ordinance[at], :enacted)]
}

// What some of an ordinance's rows do to the section that had `number` before it.
pub spec fn events_in(rows: [Entry], number: Text, is_reenacted: Bool) -> [Event] {
  row = rows.last() else return []
  earlier = events_in(rows[..rows.size - 1], number, is_reenacted)
  if row.number != number { return earlier }
  match row.action {
    :amend(_, _) if is_rewording(row) => earlier + [as_event(row, :amended)]
    :amend(_, _) => earlier + [as_event(row, :restyled)]
    :correct => earlier + [as_event(row, :corrected)]
    :renumber(to) => earlier + [as_event(row, :renumbered(to))]
    :enact(_) if is_reenacted => earlier + [as_event(row, :reenacted)]
    :repeal(_) if not is_reenacted => earlier + [as_event(row, :repealed)]
    :enact(_) | :repeal(_) => earlier
  }
}

pub spec fn as_event(row: Entry, deed: Deed) -> Event {
  Event { date: row.date, ordinance: row.ordinance, number: row.number, deed, line: row.line }
}
