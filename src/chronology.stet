// Puts the history's rows in the order that they took effect, and groups them into ordinances.
part proofs/chronology

import time { Date }
import ./history { Entry }

// The history's rows, in the order that they took effect. One ordinance's stay in file order.
pub type Timeline { pub readonly rows: List<Entry> }
  claim are_ordinances_of(@rows.chunks_by(ordinance_of), @rows)

pub fn Timeline.new(take entries: List<Entry>) -> Timeline {
  claim are_ordinances_of(result.rows.chunks_by(ordinance_of), old entries)

  prove is_strict_weak_order(entries, (a, b) => order_of(a) < order_of(b))
  entries.sort_by(entry => order_of(entry))
  proof sorted_rows_are_grouped(entries)
  proof runs_are_ordinances(entries)
  Timeline { rows: entries }
}

pub fn Timeline.ordinances(self) -> List<[Entry]> { @rows.chunks_by(ordinance_of) }

// Names the ordinance that a row belongs to.
pub fn ordinance_of(entry: Entry) -> (Date, Str) { (entry.date, entry.ordinance) }

// Every row is in just one of the ordinances, no ordinance is split, and the earliest comes first.
pub spec fn are_ordinances_of(ordinances: [List<Entry>], entries: [Entry]) -> Bool {
  is_permutation(ordinances.flat_map(ordinance => ordinance), entries)
    and is_in_date_order(ordinances)
    and ordinances.all_distinct(ordinance => (ordinance[0].date, ordinance[0].ordinance))
}

pub spec fn is_in_date_order(ordinances: [List<Entry>]) -> Bool {
  (every ordinance in ordinances { is_one_ordinance(ordinance) })
    and every j in 0..ordinances.size {
      every i in 0..j { ordinances[i][0].date <= ordinances[j][0].date }
    }
}

pub spec fn is_one_ordinance(rows: [Entry]) -> Bool {
  rows.size > 0 and every row in rows { is_same_ordinance(row, rows[0]) }
}

spec fn is_same_ordinance(a: Entry, b: Entry) -> Bool {
  a.date == b.date and a.ordinance == b.ordinance
}

// Ordinances of one day take effect in the order of their numbers, so 87-9 comes before 87-10.
pub fn order_of(entry: Entry) -> (Date, List<Number>, Text) {
  (entry.date, numbers_in(entry.ordinance), entry.ordinance)
}

// A number is its count of digits and then those digits, so that it can be of any size.
pub type Number = (Int, List<u8>)

pub fn numbers_in(name: [u8]) -> List<Number> {
  kept = List.filled_by(name.size, at => at).filter(at => not is_thousands_comma(name, at))
  runs = kept.map(at => name[at]).chunks_by(byte => byte.is_digit())
  runs.filter(run => run[0].is_digit()).map(digits => {
    significant = digits[digits.skip(0, "0")..]
    (significant.size, copy significant)
  })
}

fn is_thousands_comma(name: [u8], at: Int) -> Bool {
  name.get(at) == ','
    and is_digit_at(name, at - 1)
    and is_digit_at(name, at + 1)
    and is_digit_at(name, at + 2)
    and is_digit_at(name, at + 3)
    and not is_digit_at(name, at + 4)
}

fn is_digit_at(name: [u8], at: Int) -> Bool { name.get(at) is some(byte) and byte.is_digit() }
