// What a history says about each number, for the claims of the replay. The replay works forward
// through a register, and these work backward through the rows, as a librarian would.
import ./history { Entry }
import ./register { Amendment }
import ./wording

pub spec fn enacts(ordinance: [Entry], number: Text) -> Bool {
  any row in ordinance { row.number == number and row.action is :enact(_) }
}

pub spec fn is_rewording(row: Entry) -> Bool {
  row.action is :amend(_, _) and row.action.is_substantive()
}

pub spec fn rewords(ordinance: [Entry], number: Text) -> Bool {
  any row in ordinance { row.number == number and is_rewording(row) }
}

pub spec fn repeals(ordinance: [Entry], number: Text) -> Bool {
  any row in ordinance { row.number == number and row.action is :repeal(_) }
}

// Whether the ordinance repeals the number and enacts it again, in the same words.
pub spec fn reenacts(ordinance: [Entry], number: Text) -> Bool {
  any row in ordinance {
    row.number == number and any earlier in ordinance { restates(row, earlier) }
  }
}

pub spec fn restates(row: Entry, earlier: Entry) -> Bool {
  row.number == earlier.number
    and row.action is :enact(new_text)
    and earlier.action is :repeal(old_text)
    and wording.is_restatement(old_text, new_text)
}

pub spec fn moves_away(ordinance: [Entry], number: Text) -> Bool {
  any row in ordinance { row.number == number and row.action is :renumber(_) }
}

pub spec fn is_move_to(row: Entry, number: Text) -> Bool {
  row.action is :renumber(to) and to == number
}

pub spec fn moves_to(ordinance: [Entry], number: Text) -> Bool {
  any row in ordinance { is_move_to(row, number) }
}

// Where the section that has `number` after an ordinance was before it. This is none if the
// section is new, or if the ordinance leaves the number vacant.
pub spec fn former_number(ordinance: [Entry], number: Text) -> Text? {
  if reenacts(ordinance, number) { return number }
  if enacts(ordinance, number) { return none }
  if ordinance.find_where(row => is_move_to(row, number)) is some(at) {
    return ordinance[at].number
  }

  if repeals(ordinance, number) or moves_away(ordinance, number) { none } else { number }
}

// The amendment that an ordinance makes, if the section that it leaves at `number` is new or
// reworded.
pub spec fn amendment_by(ordinance: [Entry], number: Text) -> Amendment? {
  if enacts(ordinance, number) and not reenacts(ordinance, number) {
    return dated(ordinance[0], number)
  }

  former = try former_number(ordinance, number)
  if rewords(ordinance, former) { dated(ordinance[0], former) } else { none }
}

pub spec fn dated(row: Entry, number: Text) -> Amendment {
  Amendment { date: row.date, ordinance: row.ordinance, number }
}

// The enactment and every rewording of the section that ends up with `number`, under any of the
// numbers that it has had.
pub spec fn amendments_of(ordinances: [List<Entry>], number: Text) -> [Amendment] {
  last = ordinances.last() else return []
  earlier = match former_number(last, number) {
    some(former) => amendments_of(ordinances[..ordinances.size - 1], former)
    none => []
  }

  if amendment_by(last, number) is some(amendment) { earlier + [amendment] } else { earlier }
}

// Whether `found` is the most recent of the amendments, or is none because there aren't any.
pub spec fn is_latest(found: Amendment?, amendments: [Amendment]) -> Bool {
  match found {
    some(latest) => amendments.has(latest)
      and every other in amendments { other.date <= latest.date }
    none => amendments.size == 0
  }
}

// Whether the amendment has the date, the ordinance and the number of a substantive row.
pub spec fn is_on_record(amendment: Amendment, rows: [Entry]) -> Bool {
  opaque
  any row in rows {
    (row.action is :enact(_) or is_rewording(row)) and amendment == dated(row, row.number)
  }
}
