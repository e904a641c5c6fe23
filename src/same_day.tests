import server/scenarios { CommandResult, read_file, read_file_bytes, run_command, write_file }
import ./drawn { Row }
import ./helpers { entries_of, history_file }
import ./main {
  Files, animals, animals_report, command, failure, order_warning, pending_warning, sample,
  three_ages, with_files, without_map, worklist_header,
}

// Section numbers, of which there are few so that rows often meet.
type OneOfThree = Int where 1 <= it <= 3
type OneOfFour = Int where 1 <= it <= 4

// Each name is beside its numbers. No two have the same wording, so none is refused.
const like_names: List<(Text, Int)> = [
  ("Ord. 12", 12),
  ("Ordinance 12", 12),
  ("Ord. 12-A", 12),
  ("Ord. 12-B", 12),
  ("Ord. 13", 13),
  ("Ord. 13-A", 13),
]

type LikeName = Int where 0 <= it <= 5

// Whether the rows have two names of one date and the same numbers, and both name the section.
fn meet_at(a: Row<LikeName, OneOfFour>, b: Row<LikeName, OneOfFour>, number: OneOfFour) -> Bool {
  a.is_later == b.is_later
    and a.name != b.name
    and like_names[a.name].1 == like_names[b.name].1
    and [a, b].all(row => row.numbers().has(number))
}

test "each name that meets another with its numbers is in a warning, and each warning is true" (
  rows: [Row<LikeName, OneOfFour>; 8],
) {
  entries = entries_of(rows.map(row => row.text(like_names[row.name].0)))
  groups = find_like_names(entries)
  for group in groups { expect group.refuse_two_spellings() succeeds }
  warnings = groups.flat_map(group => group.warnings())

  var meeting = Set<(Bool, Int)>(), warned = Set<(Bool, Int)>(), pairs = List<(Bool, Int, Int)>()
  for j, b in rows {
    for i, a in rows[..j] {
      for number in 1..=4 {
        if not meet_at(a, b, number) { continue }
        both: List<(Bool, Int)> = [(a.is_later, a.name), (b.is_later, b.name)]
        meeting.extend(both)
        (first, second) = (like_names[a.name].0, like_names[b.name].0)
        warning = "{first} (line {i + 2}) and {second} (line {j + 2}) may be one ordinance, but "
          + "are taken as two, and both affect section {number}"
        if not warnings.has(warning) { continue }
        warned.extend(both)
        pairs.push_unique((a.is_later, min(a.name, b.name), max(a.name, b.name)))
      }
    }
  }

  expect warned == meeting
  expect warnings.size == pairs.size
}

test "two names that have the same numbers and different words are warned of" with scenarios {
  files = Files("chapter,section\nA,1\nA,2\n", [
    "2020-01-01,Ord. 7,1,renumber,2,,",
    "2020-01-01,Ord. 7,2,renumber,1,,",
    "2020-01-01,Ordinance 7,1,amend,,may,shall",
  ])

  with_files(files, () => {
    run = run_command(command)
    expect run.exit_code == 0
    expect run.stderr
      == "staleness: warning: Ord. 7 (line 2) and Ordinance 7 (line 4) may be one ordinance, "
        + "but are taken as two, and both affect section 1\n"
        + order_warning("2020-01-01", ["Ord. 7", "Ordinance 7"], "1")
  })
}

test "12 and 12-A are two ordinances, and so are spellings that share no section" with scenarios {
  files = animals.plus(sections: ["6 Animals,6.30,Hens"], history: [
    "1950-08-07,Ord. 40,6.10,amend,,one dog,two dogs",
    "1950-08-07,Ord. 40-A,6.10,amend,,two dogs,three dogs",
    "1975-09-08,Ord. 70,6.20,amend,,iron post,steel post",
    "1975-09-08,ORD 70,6.30,enact,,,",
  ])

  with_files(files, () => {
    expect run_command(command) == CommandResult {
      stdout: animals_report(3, [
        "6.10  76 years  1950-08-07  Ord. 40-A  Dog licenses",
        "6.20  51 years  1975-09-08  Ord. 70    Hitching posts",
        "6.30  51 years  1975-09-08  ORD 70     Hens",
      ]),
      stderr: "staleness: warning: Ord. 40 (line 4) and Ord. 40-A (line 5) may be one ordinance, "
        + "but are taken as two, and both affect section 6.10\n",
    }
  })
}

test "ordinances that differ in date, number or sections get no warning" with scenarios {
  files = Files("chapter,section\nA,1\nA,2\n", [
    "2020-01-01,12,1,amend,,may,shall",
    "2020-01-01,12-A,2,amend,,may,shall",
    "2020-01-01,1-2,1,amend,,$1,$2",
    "2020-01-02,Ord. 12,1,amend,,$2,$3",
  ])

  with_files(files, () => {
    expect run_command(command) is CommandResult { exit_code: 0, stderr: "", .. }
  })
}

test "a warning about two names doesn't hide one about two others" with scenarios {
  files = three_ages.plus(history: [
    "2020-03-02,Ord. 12-A,6.30,correct,,stary,stray",
    "2020-03-02,Ord. 12-B,6.30,correct,,pond,pound",
    "2020-03-02,Ord. 12,6.10,correct,,licence,license",
    "2020-03-02,Ordinance 12,6.10,amend,,The fee is $1.,The fee is $8.",
  ])

  with_files(files, () => {
    expect run_command(command) == CommandResult {
      stdout: animals_report(3, [
        "6.20  78 years  1948-10-11  Ord. 95       Hitching posts",
        "6.30  52 years  1974-07-01  Ord. 260      Strays",
        "6.10   6 years  2020-03-02  Ordinance 12  Dog licenses",
      ]),
      stderr: "staleness: warning: Ord. 12-A (line 5) and Ord. 12-B (line 6) may be one ordinance, "
        + "but are taken as two, and both affect section 6.30\n"
        + "staleness: warning: Ord. 12 (line 7) and Ordinance 12 (line 8) may be one ordinance, "
        + "but are taken as two, and both affect section 6.10\n",
    }
  })
}

fn spelled_twice(
  first: Str,
  first_line: Int,
  second: Str,
  line: Int,
  number: Str,
) -> CommandResult {
  failure(
    1,
    "history.csv:{line}: {first} (line {first_line}) and {second} (line {line}) look like one "
      + "ordinance spelled in two ways, and both affect section {number}",
  )
}

test "an ordinance that's spelled in two ways is refused, and saves no map" with scenarios {
  files = animals.plus(history: [
    "2020-03-02,Ord. 7,6.10,renumber,6.20,,",
    "2020-03-02,Ord. 7,6.20,renumber,6.10,,",
    "2020-03-02,Ord.7,6.20,amend,,a fee of $5,a fee of $50",
  ])

  with_files(files, () => {
    write_file("map.ppm", "the last map")
    expect run_command(command) == spelled_twice("Ord. 7", 4, "Ord.7", 6, "6.20")
    expect read_file("map.ppm") == "the last map"
  })
}

// Names with the same letter beside them have the same numbers, and differ only in whitespace,
// letter case or punctuation.
const spelled_names: List<(Text, Char)> = [
  ("Ord. 12", 'a'),
  ("ORD\u{a0}12.", 'a'),
  ("Ord. 12-A", 'b'),
  ("ord 12(a)", 'b'),
  ("Ord. 1-2", 'c'),
  ("Ord. 012", 'd'),
  ("-", 'e'),
  ("?", 'e'),
]

type SpelledName = Int where 0 <= it <= 7

test "a history is refused for its spelling just if two spellings of a name meet at a section" (
  rows: [Row<SpelledName, OneOfThree>; 6],
) with scenarios {
  var refusals = List<CommandResult>()
  for j, row in rows {
    (name, letter) = spelled_names[row.name]
    for i, other in rows[..j] {
      (other_name, other_letter) = spelled_names[other.name]
      if other.is_later != row.is_later or other_letter != letter or other_name == name { continue }
      for number in row.numbers().filter(number => other.numbers().has(number)) {
        refusals.push(spelled_twice(other_name, i + 2, name, j + 2, "{number}"))
      }
    }
  }

  with_files(Files(sample.sections, rows.map(row => row.text(spelled_names[row.name].0))), () => {
    write_file("map.ppm", "the last map")
    run = run_command(command)
    if refusals.is_empty() {
      expect not run.stderr.contains("spelled in two ways")
    } else {
      expect refusals.has(run) and read_file("map.ppm") == "the last map"
    }
  })
}

type Spelling = Int where 0 <= it <= 5
type Fate = kept | reworded | replaced

const ways_to_spell: List<Text> = ["Ord. 7", "ord. 7", "Ord.7", "Ord.\u{a0}7", "Ordinance 07", "7"]

test "how an ordinance's name is spelled never changes the map without a word" (
  fates: [Fate; 3],
  is_rotated: Bool,
  choices: [Spelling; 6],
) with scenarios {
  var deeds = List<Text>()
  for number, fate in fates {
    to = if is_rotated { (number + 1) % 3 } else { number }
    if fate is :reworded { deeds.push("{number},amend,,may,shall") }
    if fate is :replaced {
      deeds.append(["{number},repeal,,No hens.,", "{to},enact,,,No bees."])
    } else if is_rotated {
      deeds.push("{number},renumber,{to},,")
    }
  }

  var tidy = history_file(["1950-01-01,1,0,enact,,,", "1990-01-01,2,1,enact,,,"])
  var untidy = copy tidy
  for at, deed in deeds {
    tidy.add("2020-01-01,7,{deed}\n")
    untidy.add("2020-01-01,{ways_to_spell[choices[at]]},{deed}\n")
  }

  files = Files { sections: "chapter,section\nA,0\nA,1\nA,2\n", history: tidy }
  with_files(files, () => {
    expect run_command(command) is CommandResult { exit_code: 0, stderr: "", .. }
    map = read_file_bytes("map.ppm")
    write_file("history.csv", untidy)
    if run_command(command).stderr.is_empty() { expect read_file_bytes("map.ppm") == map }
  })
}

// These are in the order that they're taken.
const ordinance_names: List<Text> = ["Ord. 9", "10", "10-A"]

type OrdinanceName = Int where 0 <= it <= 2

test "ordinances of one day that share a repealed or renumbered number get one warning" (
  rows: List<Row<OrdinanceName, OneOfThree>>,
) {
  var expected = List<Text>(), warned = List<(Text, List<Int>)>()
  for row in rows {
    for number in row.numbers() {
      naming = rows.filter(other => other.day() == row.day() and other.numbers().has(number))
      sharing = [0, 1, 2].filter(at => naming.any(other => other.name == at))
      if sharing.size < 2 or not naming.any(other => other.act is :repeal(_) | :renumber(_)) {
        continue
      }

      if warned.has((row.day(), sharing)) { continue }
      warned.push((row.day(), sharing))
      names = sharing.map(at => ordinance_names[at]).join(", then ")
      expected.push(
        "on {row.day()}, section {number} is affected by {names}, but that order is only a guess "
          + "from their names"
      )
    }
  }

  expect guessed_orders(entries_of(rows.map(row => row.text(ordinance_names[row.name]))))
    == expected
}

test "an amendment and a swap of one day go by their names, with one warning" with scenarios {
  files = three_ages.plus(history: [
    "2000-07-01,Ord. 99-45,6.10,amend,,The fee is $1.,The fee is $8.",
    "2000-07-01,Ord. 00-3,6.10,renumber,6.20,,",
    "2000-07-01,Ord. 00-3,6.20,renumber,6.10,,",
  ])

  with_files(files, () => {
    expect run_command(command) == CommandResult {
      stdout: animals_report(3, [
        "6.20  95 years  1931-05-04  Ord. 3 (as 6.10)  Hitching posts",
        "6.30  52 years  1974-07-01  Ord. 260          Strays",
        "6.10  26 years  2000-07-01  Ord. 99-45        Dog licenses",
      ]),
      stderr: order_warning("2000-07-01", ["Ord. 00-3", "Ord. 99-45"], "6.10"),
    }
  })
}

test "a repeal and an enactment by two parts of an ordinance are warned of, even if pending"
    with scenarios {
  (day, dating, pending): (Str, Str, Text) = each(
    ("2020-03-02", "6,2020-03-02,\"Ord. 801, part 2\"", ""),
    ("2030-03-02", ",,", pending_warning(2, 5)),
  )

  files = three_ages.plus(history: [
    "{day},\"Ord. 801, part 1\",6.20,repeal,,No hitching.,",
    "{day},\"Ord. 801, part 2\",6.20,enact,,,No hitching.",
  ])

  with_files(files, () => {
    expect run_command("{without_map} --worklist 0") == CommandResult {
      stdout: worklist_header
        + "6 Animals,6.10,Dog licenses,95,1931-05-04,Ord. 3,,0,1,1\n"
        + "6 Animals,6.30,Strays,52,1974-07-01,Ord. 260,,0,1,3\n"
        + "6 Animals,6.20,Hitching posts,{dating},,0,1,2\n",
      stderr: pending + order_warning(day, ["Ord. 801, part 1", "Ord. 801, part 2"], "6.20"),
    }
  })
}

// Number 3 is vacant until an ordinance fills it.
type Measure =
  | amend(OneOfThree)
  | correct(OneOfThree)
  | enact(OneOfThree)
  | repeal(OneOfThree)
  | replace(OneOfThree)
  | reenact(OneOfThree)
  | move(OneOfThree, OneOfThree)
  | swap(OneOfThree, OneOfThree)

fn Measure.rows(self) -> List<Text> {
  match self {
    :amend(number) => ["{number},amend,,may,shall"]
    :correct(number) => ["{number},correct,,teh,the"]
    :enact(number) => ["{number},enact,,,No bees."]
    :repeal(number) => ["{number},repeal,,No hens.,"]
    :replace(number) => ["{number},repeal,,No hens.,", "{number},enact,,,No bees."]
    :reenact(number) => ["{number},repeal,,No hens.,", "{number},enact,,,No hens."]
    :move(from, to) => ["{from},renumber,{to},,"]
    :swap(a, b) => ["{a},renumber,{b},,", "{b},renumber,{a},,"]
  }
}

test "if another order of one day's ordinances gives another age, there's a warning or a refusal" (
  measures: [Measure; 3],
  is_pending: Bool,
) with scenarios {
  day = if is_pending { "2030-01-01" } else { "2020-01-01" }
  with_files(Files("chapter,section\nA,1\nA,2\nA,3\n", []), () => {
    var answers = Set<List<Text>>(), is_ever_silent = false
    for order in ["789", "798", "879", "897", "978", "987"] {
      var history = history_file(["1950-01-01,1,1,enact,,,", "1990-01-01,2,2,enact,,,"])
      for at, measure in measures {
        for row in measure.rows() { history.add("{day},{Char(order[at])},{row}\n") }
      }

      write_file("history.csv", history)
      run = run_command("{without_map} --worklist 0")
      if run.exit_code == 1 { continue }
      expect run.exit_code == 0
      answers.add(run.stdout.lines().map(row => row.split(',').list()[..4].join(",")))
      if not run.stderr.contains("only a guess") { is_ever_silent = true }
    }

    expect answers.size <= 1 or not is_ever_silent
  })
}
