// Which numbers a history leaves in force, and whether it contradicts itself, for the claims of the
// replay.
import time { Date }
import ./history { Entry }
import ./lineage { enacts, is_move_to, moves_away, moves_to, repeals }

pub spec fn gives_up(ordinance: [Entry], number: Text) -> Bool {
  repeals(ordinance, number) or moves_away(ordinance, number)
}

pub spec fn assigns(ordinance: [Entry], number: Text) -> Bool {
  enacts(ordinance, number) or moves_to(ordinance, number)
}

pub spec fn changes(ordinance: [Entry], number: Text) -> Bool {
  any row in ordinance { row.number == number and row.action is not :enact(_) }
}

// Whether any row so far names the number.
pub spec fn is_used(ordinances: [List<Entry>], number: Text) -> Bool {
  any ordinance in ordinances { changes(ordinance, number) or assigns(ordinance, number) }
}

pub spec fn is_in_force(ordinances: [List<Entry>], number: Text) -> Bool {
  last = ordinances.last() else return false
  earlier = ordinances[..ordinances.size - 1]
  was_there = is_in_force(earlier, number) or is_older(earlier, last, number)
  assigns(last, number) or (was_there and not gives_up(last, number))
}

// Whether the last ordinance that frees or fills the number repeals it, and leaves it vacant.
pub spec fn ends_in_repeal(ordinances: [List<Entry>], number: Text) -> Bool {
  claim if result {
    is_used(ordinances, number) and not is_in_force(ordinances, number)
  }

  last = ordinances.last() else return false
  if assigns(last, number) or moves_away(last, number) { return false }
  repeals(last, number) or ends_in_repeal(ordinances[..ordinances.size - 1], number)
}

// Whether a pending row repeals the number, and no other kind of pending row frees or fills it. A
// second repeal would be a contradiction.
pub spec fn awaits_repeal(rows: [Entry], number: Text, as_of: Date) -> Bool {
  is_repealed_after(rows, number, as_of) and not changes_hands_after(rows, number, as_of)
}

pub spec fn is_repealed_after(rows: [Entry], number: Text, day: Date) -> Bool {
  any row in rows {
    row.date > day and row.number == number and row.action is :repeal(_)
  }
}

pub spec fn changes_hands_after(rows: [Entry], number: Text, day: Date) -> Bool {
  any row in rows {
    row.date > day
      and (is_move_to(row, number)
        or (row.number == number and row.action is :enact(_) | :renumber(_)))
  }
}

// Whether `ordinance` is the first sign of a section that's older than the history.
pub spec fn is_older(earlier: [List<Entry>], ordinance: [Entry], number: Text) -> Bool {
  changes(ordinance, number) and not is_used(earlier, number)
}

pub spec fn is_consistent(ordinances: [List<Entry>]) -> Bool {
  every at in 0..ordinances.size { can_follow(ordinances[..at], ordinances[at]) }
}

pub spec fn can_follow(earlier: [List<Entry>], ordinance: [Entry]) -> Bool {
  can_apply(
    ordinance,
    number => is_in_force(earlier, number) or is_older(earlier, ordinance, number),
  )
}

// An ordinance changes only sections that are there, assigns only numbers that are free or that it
// frees, and doesn't give up or assign one number twice.
pub spec fn can_apply(ordinance: [Entry], is_there: fn(Text) -> Bool) -> Bool {
  (every number: Text {
    if is_there(number) {
      not assigns(ordinance, number) or gives_up(ordinance, number)
    } else {
      not changes(ordinance, number)
    }
  })
    and every j in 0..ordinance.size {
      every i in 0..j { not clash(ordinance[i], ordinance[j]) }
    }
}

// Whether two rows give up the same number, or assign the same one.
pub spec fn clash(a: Entry, b: Entry) -> Bool {
  match (a.action, b.action) {
    (:renumber(a_to), :renumber(b_to)) => a.number == b.number or a_to == b_to
    (:repeal(_) | :renumber(_), :repeal(_) | :renumber(_)) | (:enact(_), :enact(_)) =>
      a.number == b.number
    (:renumber(to), :enact(_)) => to == b.number
    (:enact(_), :renumber(to)) => to == a.number
    else => false
  }
}
