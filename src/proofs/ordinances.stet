part of ordinances

// The lemmas that join the ordinances into a history.

// What takes the claims of `replay_in_order` to those of `replay`.
proof fn facts_of_any_history(ordinances: [List<Entry>], rows: [Entry], as_of: Date) {
  require are_ordinances_of(ordinances, rows)

  claim every number: Text {
    if awaits_repeal(rows, number, as_of) { ends_in_repeal(ordinances, number) }
  } by {
    awaited_repeal_is_last(ordinances, rows, number, as_of)
  }

  claim every number: Text, found: Amendment? {
    if awaits_repeal(rows, number, as_of)
        and is_latest(found, amendments_of(ordinances, number), as_of) {
      is_latest(found, amendments_of(in_effect(ordinances, as_of), number), as_of)
    }
  } by {
    pending_rows_keep_the_date(ordinances, rows, number, as_of, found)
  }

  claim every a: Text, b: Text {
    if is_consistent(ordinances) and a != b {
      share_nothing(record_of(ordinances, a), record_of(ordinances, b))
    }
  } by {
    records_are_apart(ordinances, a, b)
  }

  claim every number: Text {
    every amendment in amendments_of(ordinances, number) { is_on_record(amendment, rows) }
  } by {
    amendments_are_on_record(ordinances, rows, number)
  }

  prove every row in rows {
    any ordinance in ordinances { ordinance.has(row) }
  }
}

spec fn is_unknown(ordinances: [List<Entry>], number: Text) -> Bool {
  not is_in_force(ordinances, number)
    and record_of(ordinances, number).size == 0
    and amendments_of(ordinances, number).size == 0
}

proof fn unused_is_unknown(ordinances: [List<Entry>], number: Text) {
  claim if not is_used(ordinances, number) { is_unknown(ordinances, number) }

  if ordinances.last() is some(last) and not is_used(ordinances, number) {
    unused_is_unknown(ordinances[..ordinances.size - 1], number)
    steps.unnamed_has_no_events(last, number)
  }
}

// Nothing frees or fills a number after the repeal that its section awaits.
proof fn awaited_repeal_is_last(
  ordinances: [List<Entry>],
  rows: [Entry],
  number: Text,
  as_of: Date,
) {
  require is_in_date_order(ordinances)
  require every ordinance in ordinances {
    every row in ordinance { rows.has(row) }
  }

  claim if not changes_hands_after(rows, number, as_of)
      and (any ordinance in ordinances {
        ordinance[0].date > as_of and repeals(ordinance, number)
      }) {
    ends_in_repeal(ordinances, number)
  }

  if ordinances.last() is some(last)
      and last[0].date > as_of
      and not changes_hands_after(rows, number, as_of) {
    prove not assigns(last, number) and not moves_away(last, number)
    awaited_repeal_is_last(ordinances[..ordinances.size - 1], rows, number, as_of)
  }
}

proof fn none_is_after_the_last(ordinances: [List<Entry>], number: Text) {
  require is_in_date_order(ordinances)

  claim every amendment in amendments_of(ordinances, number) {
    amendment.date <= ordinances[ordinances.size - 1][0].date
  }

  if ordinances.last() is some(last) and former_number(last, number) is some(former) {
    none_is_after_the_last(ordinances[..ordinances.size - 1], former)
  }
}

proof fn amendments_are_on_record(ordinances: [List<Entry>], rows: [Entry], number: Text) {
  require every ordinance in ordinances { is_one_ordinance(ordinance) }
  require every ordinance in ordinances {
    every row in ordinance { rows.has(row) }
  }

  claim every amendment in amendments_of(ordinances, number) { is_on_record(amendment, rows) }

  if ordinances.last() is some(last) and former_number(last, number) is some(former) {
    amendments_are_on_record(ordinances[..ordinances.size - 1], rows, former)
  }
}

proof fn pending_rows_keep_the_date(
  ordinances: [List<Entry>],
  rows: [Entry],
  number: Text,
  as_of: Date,
  found: Amendment?,
) {
  require every ordinance in ordinances { is_one_ordinance(ordinance) }
  require every ordinance in ordinances {
    every row in ordinance { rows.has(row) }
  }

  require is_latest(found, amendments_of(ordinances, number), as_of)

  claim if not changes_hands_after(rows, number, as_of) {
    is_latest(found, amendments_of(in_effect(ordinances, as_of), number), as_of)
  }

  if not changes_hands_after(rows, number, as_of)
      and ordinances.last() is some(last)
      and last[0].date > as_of {
    prove not assigns(last, number) and not moves_away(last, number)
    pending_rows_keep_the_date(ordinances[..ordinances.size - 1], rows, number, as_of, found)
  }
}
