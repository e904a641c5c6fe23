import ./drawn { Row }
import ./helpers { entries_of }

// Each name is beside its numbers. No two have the same wording, so none is refused.
const names: List<(Text, Int)> = [
  ("Ord. 12", 12),
  ("Ordinance 12", 12),
  ("Ord. 12-A", 12),
  ("Ord. 12-B", 12),
  ("Ord. 13", 13),
  ("Ord. 13-A", 13),
]

type Name = Int where 0 <= it <= 5
type Few = Int where 1 <= it <= 4

// Whether the rows have two names of one date and the same numbers, and both name the section.
fn meet_at(a: Row<Name, Few>, b: Row<Name, Few>, number: Few) -> Bool {
  a.is_later == b.is_later
    and a.name != b.name
    and names[a.name].1 == names[b.name].1
    and [a, b].all(row => row.numbers().has(number))
}

test "each name that meets another with its numbers is in a warning, and each warning is true" (
  rows: [Row<Name, Few>; 8],
) {
  warnings = check_names(entries_of(rows.map(row => row.text(names[row.name].0))))

  var meeting = Set<(Bool, Int)>(), warned = Set<(Bool, Int)>(), pairs = List<(Bool, Int, Int)>()
  for j, b in rows {
    for i, a in rows[..j] {
      for number in 1..=4 {
        if not meet_at(a, b, number) { continue }
        both: List<(Bool, Int)> = [(a.is_later, a.name), (b.is_later, b.name)]
        meeting.extend(both)
        warning =
          "{names[a.name].0} (line {i + 2}) and {names[b.name].0} (line {j + 2}) may be one "
            + "ordinance, but are taken as two, and both affect section {number}"
        if not warnings.has(warning) { continue }
        warned.extend(both)
        pairs.push_unique((a.is_later, min(a.name, b.name), max(a.name, b.name)))
      }
    }
  }

  expect warned == meeting
  expect warnings.size == pairs.size
}
