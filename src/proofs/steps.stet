part of steps

// What each step of an ordinance does to the register and when it's allowed, and the lemmas that
// join the steps into an ordinance.

spec fn has_recorded(before: Register, after: Register, rows: [Entry]) -> Bool {
  every number: Text, day: Date {
    after.last_amendment(number, day)
      == if rewords(rows, number) and rows[0].date <= day {
        dated(rows[0], number)
      } else {
        before.last_amendment(number, day)
      }
  }
}

spec fn has_noted(before: Register, after: Register, rows: [Entry], reenacted: Set<Text>) -> Bool {
  every number: Text {
    after.has(number) == before.has(number)
      and if before.has(number) {
        after.record(number)
          == before.record(number) + events_in(rows, number, reenacted.has(number))
      }
  }
}

spec fn has_repealed(before: Register, after: Register, repealed: Repealed, rows: [Entry]) -> Bool {
  every number: Text {
    if repeals(rows, number) {
      not after.has(number)
        and repealed.get(number) is some(record)
        and record == before.record(number)
    } else {
      is_unchanged(before, after, number) and not repealed.has(number)
    }
  }
}

spec fn has_moved(before: Register, after: Register, rows: [Entry]) -> Bool {
  (every row in rows {
    if row.action is :renumber(to) {
      before.has(row.number)
        and (not before.has(to) or moves_away(rows, to))
        and after.has(to)
        and after.record(to) == before.record(row.number)
    }
  })
    and every number: Text {
      if not moves_to(rows, number) {
        if moves_away(rows, number) {
          not after.has(number)
        } else {
          is_unchanged(before, after, number)
        }
      }
    }
}

spec fn has_enacted(
  before: Register,
  after: Register,
  repealed: Repealed,
  rows: [Entry],
  reenacted: Set<Text>,
) -> Bool {
  (every row in rows {
    if row.action is :enact(_) {
      after.has(row.number)
        and after.record(row.number)
          == if reenacted.has(row.number) {
            repealed.get(row.number) else []
          } else {
            [as_event(row, :enacted)]
          }
    }
  }) and every number: Text { enacts(rows, number) or is_unchanged(before, after, number) }
}

spec fn has_taken_back(
  before: Repealed,
  after: Repealed,
  rows: [Entry],
  reenacted: Set<Text>,
) -> Bool {
  every number: Text {
    after.get(number)
      == if enacts(rows, number) and reenacted.has(number) { none } else { before.get(number) }
  }
}

spec fn can_record(before: Register, rows: [Entry]) -> Bool {
  every row in rows {
    if row.action is :amend(_, _) | :correct { before.has(row.number) }
  }
}

spec fn can_repeal(before: Register, rows: [Entry]) -> Bool {
  every j, row in rows {
    if row.action is :repeal(_) {
      before.has(row.number)
        and every i in 0..j { not (rows[i].action is :repeal(_) and clash(rows[i], row)) }
    }
  }
}

spec fn repeals_none_twice(rows: [Entry]) -> Bool {
  every j in 0..rows.size {
    every i in 0..j {
      not (rows[i].action is :repeal(_)
        and rows[j].action is :repeal(_)
        and rows[i].number == rows[j].number)
    }
  }
}

spec fn can_move(before: Register, rows: [Entry]) -> Bool {
  every j, row in rows {
    if row.action is :renumber(to) {
      before.has(row.number)
        and (not before.has(to) or moves_away(rows, to))
        and every i in 0..j { not moves_clash(rows[i], row) }
    }
  }
}

spec fn moves_clash(a: Entry, b: Entry) -> Bool {
  a.action is :renumber(_) and b.action is :renumber(_) and clash(a, b)
}

spec fn are_distinct(moves: [Move]) -> Bool {
  every j in 0..moves.size {
    every i in 0..j {
      moves[i].from != moves[j].from and moves[i].to != moves[j].to
    }
  }
}

spec fn can_enact(before: Register, rows: [Entry]) -> Bool {
  every j, row in rows {
    if row.action is :enact(_) {
      not before.has(row.number)
        and every i in 0..j { not (rows[i].action is :enact(_) and clash(rows[i], row)) }
    }
  }
}

// Follows one number back through the registers that the four steps leave.
proof fn steps_add_up(
  before: Register,
  recorded: Register,
  remaining: Register,
  moved: Register,
  after: Register,
  taken_out: Repealed,
  repealed: Repealed,
  reenacted: Set<Text>,
  ordinance: [Entry],
  number: Text,
) {
  require is_one_ordinance(ordinance), has_repealed(recorded, remaining, taken_out, ordinance)
  require has_moved(remaining, moved, ordinance)
  require has_enacted(moved, after, taken_out, ordinance, reenacted)
  require has_taken_back(taken_out, repealed, ordinance, reenacted)
  require has_noted(before, recorded, ordinance, reenacted), can_record(before, ordinance)
  require can_repeal(recorded, ordinance), can_enact(moved, ordinance)
  require every other: Text { reenacted.has(other) == reenacts(ordinance, other) }

  claim is_carried(recorded, after, repealed, ordinance, number)
  claim record_left(after, repealed, number) == record_after(before, ordinance, number)

  if reenacts(ordinance, number) {
    prove before.has(number)
    prove not moves_to(ordinance, number) and not moves_away(ordinance, number)
    prove after.record(number) == recorded.record(number)
  } else if enacts(ordinance, number) {
    prove after.record(number) == enactment_in(ordinance, number)
  } else if ordinance.find_where(row => is_move_to(row, number)) is some(at) {
    prove moved.record(number) == recorded.record(ordinance[at].number)
    prove after.record(number) == moved.record(number)
    prove former_number(ordinance, number) == ordinance[at].number
  } else {
    prove not moves_to(ordinance, number)
    if not before.has(number)
        and not repeals(ordinance, number)
        and not moves_away(ordinance, number) {
      unnamed_has_no_events(ordinance, number)
    }
  }
}

// Once an ordinance's rows are noted, its other steps only move, end or start a record.
spec fn is_carried(
  recorded: Register,
  after: Register,
  repealed: Repealed,
  ordinance: [Entry],
  number: Text,
) -> Bool {
  match former_number(ordinance, number) {
    some(former) => record_left(after, repealed, number) == recorded.record(former)
    none => record_left(after, repealed, number) == enactment_in(ordinance, number)
  }
}

proof fn date_follows_record(
  before: Register,
  recorded: Register,
  after: Register,
  repealed: Repealed,
  ordinance: [Entry],
  number: Text,
  day: Date,
) {
  require is_one_ordinance(ordinance), has_recorded(before, recorded, ordinance)
  require is_carried(recorded, after, repealed, ordinance, number)

  claim amendment_left(after, repealed, number, day)
    == amendment_after(before, ordinance, number, day)

  if former_number(ordinance, number) is some(former) {
    prove amendment_left(after, repealed, number, day) == recorded.last_amendment(former, day)
    if rewords(ordinance, former) {
      prove amendment_by(ordinance, number) == dated(ordinance[0], former)
    } else {
      prove amendment_by(ordinance, number) is none
    }

    if rewords(ordinance, former) and ordinance[0].date <= day {
      prove recorded.last_amendment(former, day) == dated(ordinance[0], former)
      prove amendment_after(before, ordinance, number, day) == dated(ordinance[0], former)
    } else {
      prove recorded.last_amendment(former, day) == before.last_amendment(former, day)
      prove amendment_after(before, ordinance, number, day) == before.last_amendment(former, day)
    }
  }
}

pub proof fn unnamed_has_no_events(rows: [Entry], number: Text) {
  require not changes(rows, number)

  claim events_in(rows, number, false).size == 0
}
