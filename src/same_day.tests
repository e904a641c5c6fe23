import ./drawn { Row }
import ./helpers { entries_of }

// Each name is beside its numbers. No two have the same wording, so none is refused.
const like_names: List<(Text, Int)> = [
  ("Ord. 12", 12),
  ("Ordinance 12", 12),
  ("Ord. 12-A", 12),
  ("Ord. 12-B", 12),
  ("Ord. 13", 13),
  ("Ord. 13-A", 13),
]

type LikeName = Int where 0 <= it <= 5
type OneOfFour = Int where 1 <= it <= 4

// Whether the rows have two names of one date and the same numbers, and both name the section.
fn meet_at(a: Row<LikeName, OneOfFour>, b: Row<LikeName, OneOfFour>, number: OneOfFour) -> Bool {
  a.is_later == b.is_later
    and a.name != b.name
    and like_names[a.name].1 == like_names[b.name].1
    and [a, b].all(row => row.numbers().has(number))
}

test "each name that meets another with its numbers is in a warning, and each warning is true" (
  rows: [Row<LikeName, OneOfFour>; 8],
) {
  warnings = check_names(entries_of(rows.map(row => row.text(like_names[row.name].0))))

  var meeting = Set<(Bool, Int)>(), warned = Set<(Bool, Int)>(), pairs = List<(Bool, Int, Int)>()
  for j, b in rows {
    for i, a in rows[..j] {
      for number in 1..=4 {
        if not meet_at(a, b, number) { continue }
        both: List<(Bool, Int)> = [(a.is_later, a.name), (b.is_later, b.name)]
        meeting.extend(both)
        warning = "{like_names[a.name].0} (line {i + 2}) and {like_names[b.name].0} (line {j + 2}) may be one "
          + "ordinance, but are taken as two, and both affect section {number}"
        if not warnings.has(warning) { continue }
        warned.extend(both)
        pairs.push_unique((a.is_later, min(a.name, b.name), max(a.name, b.name)))
      }
    }
  }

  expect warned == meeting
  expect warnings.size == pairs.size
}

// These are in the order that they're taken.
const ordinance_names: List<Text> = ["Ord. 9", "10", "10-A"]

type OneOfThree = Int where 0 <= it <= 2

test "ordinances of one day that share a repealed or renumbered number get one warning" (
  rows: List<Row<OneOfThree, OneOfThree>>,
) {
  var expected = List<Text>(), warned = List<(Text, List<Int>)>()
  for row in rows {
    for number in row.numbers() {
      naming = rows.filter(other => other.day() == row.day() and other.numbers().has(number))
      sharing = [0, 1, 2].filter(at => naming.any(other => other.name == at))
      if sharing.size < 2 or not naming.any(other => other.act is :repeal(_) | :renumber(_)) {
        continue
      }

      if warned.has((row.day(), sharing)) { continue }
      warned.push((row.day(), sharing))
      names = sharing.map(at => ordinance_names[at]).join(", then ")
      expected.push(
        "on {row.day()}, section {number} is affected by {names}, but that order is only a guess "
          + "from their names"
      )
    }
  }

  expect guessed_orders(entries_of(rows.map(row => row.text(ordinance_names[row.name]))))
    == expected
}
