// Runs the real main on a simulated machine. This file has the setup, the inputs and the messages
// that several subjects share, and the tests of the options and the exit codes. Each other
// subject's tests are in the file that's named for it.
import server/scenarios { CommandResult, read_file, read_file_bytes, run_command, write_file }
import ./helpers { history_file }

// The two inputs, as they are when a test starts.
pub data Files { sections: Text, history: Text }

pub fn Files.new(sections: Text, history_rows: [Text]) -> Files {
  Files { sections, history: history_file(history_rows) }
}

// The same files, with more rows at their ends.
pub fn Files.plus(self, sections: [Str] = [], history: [Str] = []) -> Files {
  Files {
    sections: @sections + sections.map(row => "{row}\n").join(""),
    history: @history + history.map(row => "{row}\n").join(""),
  }
}

pub fn with_files(inputs: Files, scene: fn()) {
  files = [("sections.csv", inputs.sections.bytes), ("history.csv", inputs.history.bytes)]
  scenarios.run(main, autostart: false, files: files, scene)
}

pub const sample = Files(
  """
    chapter,section,heading
    6 Animals,6.10,Dog licenses
    6 Animals,6.20,Bees
    6 Animals,6.30,Hitching posts
    6 Animals,6.40,Strays
    8 Noise,8.10,Quiet hours

    """,
  [
    "1931-05-04,Ord. 12,6.10,enact,,,",
    "1931-05-04,Ord. 12,6.20,enact,,,",
    "1988-01-08,Ord. 340,6.10,amend,,a fee of $1,a fee of $8",
    "2001-02-05,Ord. 512,6.20,amend,,hitching post,Hitching-Post.",
    "2015-09-14,Ord. 700,6.20,renumber,6.30,,",
    "2015-09-14,Ord. 700,6.20,enact,,,",
    "2020-03-02,Ord. 801,6.30,correct,,hoarse,horse",
    "2025-11-03,Ord. 950,8.10,amend,,11 p.m.,10 p.m.",
  ],
)

// Two sections from 1931, for a test to add to. The history's next row is on line 4.
pub const animals = Files(
  "chapter,section,heading\n6 Animals,6.10,Dog licenses\n6 Animals,6.20,Hitching posts\n",
  ["1931-05-04,Ord. 12,6.10,enact,,,", "1931-05-04,Ord. 12,6.20,enact,,,"],
)

// Three sections from 1931, 1948 and 1974. The history's next row is on line 5.
pub const three_ages = Files(animals.sections + "6 Animals,6.30,Strays\n", [
  "1931-05-04,Ord. 3,6.10,enact,,,",
  "1948-10-11,Ord. 95,6.20,enact,,,",
  "1974-07-01,Ord. 260,6.30,enact,,,",
])

// One ordinance swaps the two sections, and another of that day corrects one of them.
pub const swapped = Files(animals.sections, [
  "2020-03-02,Ord. 10,6.20,correct,,hiching,hitching",
  "2020-03-02,Ord. 9,6.10,renumber,6.20,,",
  "2020-03-02,Ord. 9,6.20,renumber,6.10,,",
  "2020-03-02,Ord. 9,6.20,amend,,The fee is $1.,The fee is $8.",
  "2020-03-02,Ord. 9,6.10,amend,,hitching post,Hitching-Post",
  "1931-05-04,Ord. 1,6.10,enact,,,\"Posts\nshall be oak.\"",
  "1931-05-04,Ord. 1,6.20,enact,,,",
  "1960-02-01,Ord. 4,6.10,amend,,oak,iron",
  "2024-06-03,Ord. 15,6.20,repeal,,Posts shall be iron.,",
  "2024-06-03,Ord. 15,6.20,enact,,,POSTS SHALL BE IRON",
])

pub const swap_warning = order_warning("2020-03-02", ["Ord. 9", "Ord. 10"], "6.20")

pub const command = "sections.csv history.csv -o map.ppm --as-of 2027-01-07"
pub const without_map = "sections.csv history.csv --as-of 2027-01-07"

pub fn failure(exit_code: u8, message: Str) -> CommandResult {
  CommandResult { exit_code, stderr: "staleness: {message}\n" }
}

pub fn pending_warning(count: Int, line: Int) -> Text {
  "staleness: warning: the history has {count} pending {if count == 1 { "row" } else { "rows" }}, "
    + "dated after the as-of date, starting at line {line}\n"
}

pub fn order_warning(day: Str, ordinances: [Str], number: Str) -> Text {
  "staleness: warning: on {day}, section {number} is affected by {ordinances.join(", then ")}, "
    + "but that order is only a guess from their names\n"
}

pub fn given_up_warning(number: Str) -> Text {
  "staleness: warning: section {number} is listed, but the history repeals or renumbers it\n"
}

pub fn unlisted_warning(number: Str) -> Text {
  "staleness: warning: section {number} is in the history, but not in the list of sections\n"
}

pub fn animals_report(count: Int, lines: [Str]) -> Text {
  var text = "Oldest sections in each chapter, as of 2027-01-07\n\n6 Animals ({count} sections)\n"
  for line in lines { text.add("  {line}\n") }
  text
}

pub const worklist_header =
  "chapter,section,heading,years,date,ordinance,formerly,later_ordinances,row,column\n"

test "each failure has its message and exit code" with scenarios {
  with_files(sample, () => {
    expect run_command("sections.csv nothing.csv -o map.ppm")
      == failure(2, "\"nothing.csv\": no such file or folder")
    expect run_command("sections.csv history.csv -o nowhere/map.ppm --as-of 2027-01-07")
      == failure(3, "the map wasn't saved: \"nowhere/map.ppm\": no such file or folder")
    expect run_command("{command} --oldest 0").exit_code == 2
    write_file("sections.csv", "chapter,section\nA,1\nA,1\n")
    expect run_command(command) == failure(1, "sections.csv:3: section 1 is already on line 2")
  })
}

test "a count can be any whole number from 1 up" with scenarios {
  with_files(sample, () => {
    usual = run_command(command)
    map = read_file_bytes("map.ppm")
    expect run_command("{command} --oldest {Int.max_value()} --columns {Int.max_value()}") == usual
    expect read_file_bytes("map.ppm") == map
    expect run_command("{command} --columns 0")
      == failure(2, "--columns must be at least 1 (see --help)")
  })
}

test "the report needs a map" with scenarios {
  with_files(sample, () => {
    expect run_command(without_map) == failure(2, "--out is needed (see --help)")
  })
}

test "in place of the report, the same map is saved, and the same files are refused"
    with scenarios {
  option = each("--trace 6.30", "--worklist 40")
  with_files(sample, () => {
    printed = run_command("{without_map} {option}")
    expect printed.exit_code == 0 and read_file("map.ppm") is none
    expect run_command("{command} --ancient 40").exit_code == 0
    map = read_file_bytes("map.ppm")
    write_file("map.ppm", "the last map")
    expect run_command("{command} {option} --ancient 40 --oldest 1") == printed
    expect read_file_bytes("map.ppm") == map
    expect run_command("{without_map} {option} -o history.csv")
      == failure(2, "--out is one of the inputs")

    write_file("history.csv", history_file(["1950-01-01,7,1,enact,,,", "1960-01-01,8,1,enact,,,"]))
    expect run_command("{without_map} {option}")
      == failure(1, "history.csv:3: ordinance 8 assigns the number 1, which is still in use")
  })
}

test "a worklist needs a whole number of years, and can't go with a trace" with scenarios {
  (options, message) = each(
    ("-1", "--worklist must be at least 0"),
    ("1.5", "--worklist has to be an integer"),
    ("40 --trace 6.20", "--trace and --worklist can't be given together"),
  )

  with_files(swapped, () => {
    expect run_command("{command} --worklist {options}") == failure(2, "{message} (see --help)")
    expect read_file("map.ppm") is none
  })
}
