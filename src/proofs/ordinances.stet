part of ordinances

// What each step of an ordinance does to the register and when it's allowed, and the lemmas that
// join the steps into an ordinance and the ordinances into a history.

spec fn has_recorded(before: Register, after: Register, rows: [Entry]) -> Bool {
  every number: Text {
    if rewords(rows, number) {
      before.has(number) and after.last_amendment(number) == dated(rows[0], number)
    } else {
      is_unchanged(before, after, number)
    }
  }
}

spec fn has_repealed(before: Register, after: Register, rows: [Entry]) -> Bool {
  every number: Text {
    if repeals(rows, number) { not after.has(number) } else { is_unchanged(before, after, number) }
  }
}

// Whether `ended` has just the sections that the rows repeal, each with its own text and date.
spec fn are_repealed_from(before: Register, ended: Map<Text, Repealed>, rows: [Entry]) -> Bool {
  (every number: Text { ended.has(number) == repeals(rows, number) }) and every row in rows {
    if row.action is :repeal(text) {
      ended.get(row.number) == Repealed { text, last_amendment: before.last_amendment(row.number) }
    }
  }
}

spec fn has_moved(before: Register, after: Register, rows: [Entry]) -> Bool {
  (every row in rows {
    if row.action is :renumber(to) {
      before.has(row.number)
        and (not before.has(to) or moves_away(rows, to))
        and after.has(to)
        and after.last_amendment(to) == before.last_amendment(row.number)
    }
  })
    and every number: Text {
      if not moves_to(rows, number) {
        if moves_away(rows, number) {
          not after.has(number)
        } else {
          is_unchanged(before, after, number)
        }
      }
    }
}

spec fn has_enacted(
  before: Register,
  after: Register,
  rows: [Entry],
  ended: Map<Text, Repealed>,
) -> Bool {
  (every row in rows {
    if row.action is :enact(text) {
      after.has(row.number)
        and after.last_amendment(row.number) == match ended.get(row.number) {
          some(section) if wording.is_restatement(section.text, text) => section.last_amendment
          else => dated(rows[0], row.number)
        }
    }
  }) and every number: Text { enacts(rows, number) or is_unchanged(before, after, number) }
}

spec fn can_record(before: Register, rows: [Entry]) -> Bool {
  every row in rows {
    if row.action is :amend(_, _) | :correct { before.has(row.number) }
  }
}

spec fn can_repeal(before: Register, rows: [Entry]) -> Bool {
  every j, row in rows {
    if row.action is :repeal(_) {
      before.has(row.number)
        and every i in 0..j { not (rows[i].action is :repeal(_) and clash(rows[i], row)) }
    }
  }
}

spec fn can_move(before: Register, rows: [Entry]) -> Bool {
  every j, row in rows {
    if row.action is :renumber(to) {
      before.has(row.number)
        and (not before.has(to) or moves_away(rows, to))
        and every i in 0..j { not moves_clash(rows[i], row) }
    }
  }
}

spec fn moves_clash(a: Entry, b: Entry) -> Bool {
  a.action is :renumber(_) and b.action is :renumber(_) and clash(a, b)
}

spec fn are_distinct(moves: [Move]) -> Bool {
  every j in 0..moves.size {
    every i in 0..j {
      moves[i].from != moves[j].from and moves[i].to != moves[j].to
    }
  }
}

spec fn can_enact(before: Register, rows: [Entry]) -> Bool {
  every j, row in rows {
    if row.action is :enact(_) {
      not before.has(row.number)
        and every i in 0..j { not (rows[i].action is :enact(_) and clash(rows[i], row)) }
    }
  }
}

// Follows one number back through the registers that the four steps leave.
proof fn steps_add_up(
  before: Register,
  recorded: Register,
  repealed: Register,
  moved: Register,
  after: Register,
  ended: Map<Text, Repealed>,
  ordinance: [Entry],
  number: Text,
) {
  require is_one_ordinance(ordinance)
  require has_recorded(before, recorded, ordinance), has_repealed(recorded, repealed, ordinance)
  require has_moved(repealed, moved, ordinance), has_enacted(moved, after, ordinance, ended)
  require are_repealed_from(recorded, ended, ordinance)

  claim after.last_amendment(number) == amendment_after(before, ordinance, number)

  if reenacts(ordinance, number) {
    prove after.last_amendment(number) == recorded.last_amendment(number)
  } else if enacts(ordinance, number) {
    prove after.last_amendment(number) == dated(ordinance[0], number)
  } else if ordinance.find_where(row => is_move_to(row, number)) is some(at) {
    prove moved.last_amendment(number) == recorded.last_amendment(ordinance[at].number)
    prove after.last_amendment(number) == moved.last_amendment(number)
    prove former_number(ordinance, number) == ordinance[at].number
  } else {
    prove not moves_to(ordinance, number)
  }
}

proof fn last_is_latest(ordinances: [List<Entry>], number: Text) {
  require is_in_date_order(ordinances)

  spec amendments = amendments_of(ordinances, number)
  claim is_latest(amendments.last(), amendments)
  claim every amendment in amendments { amendment.date <= ordinances[ordinances.size - 1][0].date }

  if ordinances.last() is some(last) and former_number(last, number) is some(former) {
    last_is_latest(ordinances[..ordinances.size - 1], former)
  }
}

proof fn amendments_are_on_record(ordinances: [List<Entry>], rows: [Entry], number: Text) {
  require every ordinance in ordinances { is_one_ordinance(ordinance) }
  require every ordinance in ordinances {
    every row in ordinance { rows.has(row) }
  }

  claim every amendment in amendments_of(ordinances, number) { is_on_record(amendment, rows) }

  if ordinances.last() is some(last) and former_number(last, number) is some(former) {
    amendments_are_on_record(ordinances[..ordinances.size - 1], rows, former)
  }
}
