part of ordinances

// No two sections share an event: their older events are apart by induction, and those of the last
// ordinance are for different numbers.

spec fn is_from(event: Event, ordinance: [Entry]) -> Bool {
  ordinance.size > 0
    and event.date == ordinance[0].date
    and event.ordinance == ordinance[0].ordinance
}

proof fn events_are_of_their_rows(rows: [Entry], number: Text, is_reenacted: Bool) {
  claim every event in events_in(rows, number, is_reenacted) {
    event.number == number
      and event.deed is not :enacted
      and any row in rows { event.date == row.date and event.ordinance == row.ordinance }
  }

  if rows.size > 0 {
    events_are_of_their_rows(rows[..rows.size - 1], number, is_reenacted)
  }
}

proof fn events_are_of_their_ordinances(ordinances: [List<Entry>], number: Text) {
  require every ordinance in ordinances { is_one_ordinance(ordinance) }

  claim every event in record_of(ordinances, number) {
    any ordinance in ordinances { is_from(event, ordinance) }
  }

  if ordinances.last() is some(last) {
    if former_number(last, number) is some(former) {
      events_are_of_their_ordinances(ordinances[..ordinances.size - 1], former)
      events_are_of_their_rows(last, former, reenacts(last, former))
      prove every event in events_in(last, former, reenacts(last, former)) { is_from(event, last) }
    }
  }
}

// No section leaves an ordinance with two numbers.
proof fn former_numbers_differ(ordinance: [Entry], a: Text, b: Text) {
  require every j in 0..ordinance.size {
    every i in 0..j { not clash(ordinance[i], ordinance[j]) }
  }

  claim if a != b and former_number(ordinance, a) is some(former) {
    former_number(ordinance, b) != former
  }
}

// The part of a section's record that's older than the last ordinance, and the rest.
spec fn older_events(ordinances: [List<Entry>], number: Text) -> [Event] {
  last = ordinances.last() else return []
  former = former_number(last, number) else return []
  record_of(ordinances[..ordinances.size - 1], former)
}

spec fn newer_events(last: [Entry], number: Text) -> [Event] {
  former = former_number(last, number) else return enactment_in(last, number)
  events_in(last, former, reenacts(last, former))
}

proof fn record_splits(ordinances: [List<Entry>], number: Text) {
  require ordinances.size > 0, every ordinance in ordinances { is_one_ordinance(ordinance) }
  require ordinances.all_distinct(ordinance => (ordinance[0].date, ordinance[0].ordinance))

  spec last = ordinances[ordinances.size - 1]
  claim record_of(ordinances, number)
    == older_events(ordinances, number) + newer_events(last, number)
  claim every event in older_events(ordinances, number) { not is_from(event, last) }
  claim every event in newer_events(last, number) {
    is_from(event, last)
      and if event.deed is :enacted {
        event.number == number
      } else {
        former_number(last, number) == event.number
      }
  }

  if former_number(last, number) is some(former) {
    events_are_of_their_ordinances(ordinances[..ordinances.size - 1], former)
    events_are_of_their_rows(last, former, reenacts(last, former))
  }
}

proof fn records_are_apart(ordinances: [List<Entry>], a: Text, b: Text) {
  require is_consistent(ordinances), every ordinance in ordinances { is_one_ordinance(ordinance) }
  require ordinances.all_distinct(ordinance => (ordinance[0].date, ordinance[0].ordinance))

  claim a == b or share_nothing(record_of(ordinances, a), record_of(ordinances, b))

  if a != b and ordinances.last() is some(last) {
    earlier = ordinances[..ordinances.size - 1]
    prove can_follow(earlier, last)
    former_numbers_differ(last, a, b)
    if former_number(last, a) is some(former_a) and former_number(last, b) is some(former_b) {
      prove every at in 0..earlier.size { identical(earlier[..at], ordinances[..at]) }
      records_are_apart(earlier, former_a, former_b)
    }

    prove share_nothing(older_events(ordinances, a), older_events(ordinances, b))
    record_splits(ordinances, a)
    record_splits(ordinances, b)
    prove share_nothing(newer_events(last, a), newer_events(last, b))
  }
}
