// The sections in force at one point in the code's history. A section's history is kept under an
// id that never changes, and its number only points to that id.
import idmap { Id, IdMap }
import time { Date }
import ./events { Amendment, Event, amendment_of }

pub data Move { from: Text, to: Text }

pub type Conflict = vacant(number: Text) | taken(number: Text)

type History { record: List<Event> }

pub type Register {
  histories: IdMap<History> = IdMap.new(),
  holders: Map<Text, Id<History>> = Map(),
}
  // Every number has a history, and no two numbers share one.
  claim every _, id in @holders { @histories.has(id) }
  claim every number, id in @holders {
    every other, other_id in @holders { number == other or id != other_id }
  }

pub fn Register.new() -> Register {
  claim every number: Text { not result.has(number) }

  Register {}
}

pub fn Register.has(self, number: Str) -> Bool { @holders.has(number) }

// What has been done to the section that has this number, earliest first. It's empty if none has.
pub fn Register.record(self, number: Str) -> [Event] {
  id = @holders.get(number) else return []
  @histories.at(id).record
}

pub spec fn Register.last_amendment(self, number: Str, day: Date) -> Amendment? {
  events.last_amendment(@record(number), day)
}

pub spec fn Register.has_no_date_after(self, latest: Date) -> Bool {
  every number: Text, day: Date {
    if @last_amendment(number, day) is some(amendment) { amendment.date <= latest }
  }
}

pub spec fn is_unchanged(before: Register, after: Register, number: Text) -> Bool {
  after.has(number) == before.has(number) and after.record(number) == before.record(number)
}

pub spec fn keeps_date(before: Register, after: Register, number: Text) -> Bool {
  after.has(number) == before.has(number) and every day: Date {
    after.last_amendment(number, day) == before.last_amendment(number, day)
  }
}

// Starts a section, with nothing from any section that had its number before. One that's
// re-enacted brings its own `record`.
pub fn Register.add(edit self, number: Text, take record: List<Event> = []) {
  claim fails == (old self).has(number)
  claim if succeeds { @has(number) and @record(number) == old record }
  claim every other: Text { other == number or is_unchanged(old self, self, other) }

  if @has(number) { fail Conflict.taken(number) }
  @holders[number] = @histories.add(History { record })
}

pub fn Register.note(edit self, take event: Event) {
  // Events are noted in the order that they took effect, so no date is ever moved back.
  proved require @has_no_date_after(event.date)

  spec number = (old event).number
  claim succeeds == (old self).has(number)
  claim if succeeds {
    @has(number) and @record(number) == (old self).record(number) + [old event]
  }

  claim if succeeds {
    every day: Date {
      @last_amendment(number, day)
        == if (old event).deed.starts_age() and (old event).date <= day {
          amendment_of(old event)
        } else {
          (old self).last_amendment(number, day)
        }
    }
  }

  claim every other: Text { other == number or is_unchanged(old self, self, other) }

  id = @holders.get(event.number) else fail Conflict.vacant(event.number)
  @histories.at(id).record.push(event)
}

// Ends a section, and hands over its record.
pub fn Register.repeal(edit self, number: Text) -> List<Event> {
  claim succeeds == (old self).has(number)
  claim if succeeds { result == (old self).record(number) }
  claim not @has(number)
  claim every other: Text { other == number or is_unchanged(old self, self, other) }

  id = @holders.swap_remove(number) else fail Conflict.vacant(number)
  history = @histories.remove(id) else panic("every number has a history")
  history.record
}

spec fn leaves(moves: [Move], number: Text) -> Bool {
  any move in moves { move.from == number }
}

spec fn arrives(moves: [Move], number: Text) -> Bool {
  any move in moves { move.to == number }
}

// Each move takes a different section to a different number, which is free or is being given up.
spec fn can_renumber(register: Register, moves: [Move]) -> Bool {
  every i, move in moves {
    register.has(move.from)
      and (not register.has(move.to) or leaves(moves, move.to))
      and every j in 0..i { move.from != moves[j].from and move.to != moves[j].to }
  }
}

// Makes all the moves at once, so that sections can swap numbers or shift along by one. After a
// failure, some of the sections may have no number.
pub fn Register.renumber(edit self, moves: [Move]) {
  // Each section takes its own history to its new number.
  claim if succeeds {
    every move in moves {
      @has(move.to) and @record(move.to) == (old self).record(move.from)
    }
  }

  // No other section is touched, and a number that's given up keeps nothing.
  claim if succeeds {
    every number: Text {
      if not arrives(moves, number) {
        if leaves(moves, number) { not @has(number) } else { is_unchanged(old self, self, number) }
      }
    }
  }

  claim succeeds == can_renumber(old self, moves)

  spec before = @holders
  var moving = List<Id<History>>()
  for at, move in moves {
    invariant moving.size == at
    invariant every i in 0..at { before.get(moves[i].from) == moving[i] }
    invariant every i in 0..at {
      every j in 0..i { moves[i].from != moves[j].from }
    }

    invariant every number: Text {
      @holders.get(number) == if leaves(moves[..at], number) { none } else { before.get(number) }
    }

    moving.push(@holders.swap_remove(move.from) else fail Conflict.vacant(move.from))
  }

  spec staying = @holders
  for at, move in moves {
    invariant every i in 0..at { @holders.get(moves[i].to) == moving[i] }
    invariant every i in 0..at { not staying.has(moves[i].to) }
    invariant every i in 0..at {
      every j in 0..i { moves[i].to != moves[j].to }
    }

    invariant every number: Text {
      arrives(moves[..at], number) or @holders.get(number) == staying.get(number)
    }

    if @holders.has(move.to) { fail Conflict.taken(move.to) }
    @holders[move.to] = moving[at]
  }
}
