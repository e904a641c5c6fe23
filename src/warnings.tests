import server/scenarios { CommandResult, run_command }
import ./helpers { date, entries_of }
import ./main {
  Files, animals, animals_report, command, given_up_warning, unlisted_warning, with_files,
  without_map, worklist_header,
}

fn enactment_warnings(rows: [Text]) -> List<Text> {
  doubtful_enactments(Timeline(entries_of(rows)))
}

// Each text is beside a number for its wording, which is 0 if it has none.
const texts: List<(Text, Int)> = [
  ("", 0),
  (" - ", 0),
  ("No hens.", 1),
  ("NO-HENS", 1),
  ("ᾳ\u{301}", 2),
  ("Α\u{38a}", 2),
]

type Choice = Int where 0 <= it <= 5

test "each doubtful enactment gets one warning, which has all of its doubts" (
  repealed: [Choice?; 4],
  enacted: Choice,
) {
  var rows: List<Text> = ["2020-01-01,7,0,enact,,,{texts[enacted].0}"]
  for number, choice in repealed {
    if choice is some(at) { rows.push("2020-01-01,7,{number},repeal,,{texts[at].0},") }
  }

  before = repealed.map(choice => choice.map(at => texts[at].1))
  after = texts[enacted].1
  is_uncompared = before[0] is some(own) and (own == 0 or after == 0)
  twin = if after == 0 or before[0] == after { none } else { before.find(after) }
  warnings = enactment_warnings(rows)
  expect warnings.size == if is_uncompared or twin is not none { 1 } else { 0 }
  for warning in warnings {
    expect warning.contains("without comparing") == is_uncompared
    expect warning.contains("renumbering") == (twin is not none)
    if twin is some(number) { expect warning.contains("wording of section {number} ") }
  }
}

test "a likely renumbering names a section that ends, rather than one that continues" {
  expect enactment_warnings([
    "2020-01-01,7,1,repeal,,Reserved.,",
    "2020-01-01,7,1,enact,,,Reserved.",
    "2020-01-01,7,2,repeal,,Reserved.,",
    "2020-01-01,7,3,enact,,,Reserved.",
  ])
    == [
      "ordinance 7 enacts section 3 (line 5) with the wording of section 2 (line 4), which it "
        + "repeals, so this may be a renumbering",
    ]
}

test "of two sections with one wording, only the one that keeps its number keeps its age"
    with scenarios {
  files = Files("chapter,section,heading\n6 Animals,6.10,Reserved\n6 Animals,6.30,Reserved\n", [
    "1931-05-04,Ord. 12,6.10,enact,,,Reserved.",
    "1948-10-11,Ord. 95,6.20,enact,,,Reserved.",
    "2020-03-02,Ord. 801,6.10,repeal,,Reserved.,",
    "2020-03-02,Ord. 801,6.10,enact,,,RESERVED",
    "2020-03-02,Ord. 801,6.20,repeal,,Reserved.,",
    "2020-03-02,Ord. 801,6.30,enact,,,Reserved.",
  ])

  with_files(files, () => {
    expect run_command("{without_map} --worklist 0") == CommandResult {
      stdout: worklist_header
        + "6 Animals,6.10,Reserved,95,1931-05-04,Ord. 12,,1,1,1\n"
        + "6 Animals,6.30,Reserved,6,2020-03-02,Ord. 801,,0,1,2\n",
      stderr: "staleness: warning: ordinance Ord. 801 enacts section 6.30 (line 7) with the "
        + "wording of section 6.20 (line 6), which it repeals, so this may be a renumbering\n",
    }
  })
}

test "no warning links the texts of two ordinances" {
  (ordinance, number) = (each("2020-01-01,8", "2020-01-02,7"), each(1, 2))
  text = each("", "No hens.")
  rows = ["2020-01-01,7,1,repeal,,{text},", "{ordinance},{number},enact,,,{text}"]
  expect enactment_warnings(rows) == []
}

test "text links no two numbers or ordinances, but a likely renumbering is warned of"
    with scenarios {
  sections = """
    chapter,section,heading
    6 Animals,6.10,Dog licenses
    6 Animals,6.20,Unhitched horses
    6 Animals,6.30,Hitching posts
    """

  files = Files { ..animals, sections }.plus(history: [
    "2020-03-02,Ord. 900,6.20,repeal,,No horse shall be left unhitched.,",
    "2020-03-02,Ord. 900,6.30,enact,,,No horse shall be left unhitched.",
    "2021-06-07,Ord. 930,6.20,enact,,,No horse shall be left unhitched.",
  ])

  with_files(files, () => {
    expect run_command(command) == CommandResult {
      stdout: animals_report(3, [
        "6.10  95 years  1931-05-04  Ord. 12   Dog licenses",
        "6.30   6 years  2020-03-02  Ord. 900  Hitching posts",
        "6.20   5 years  2021-06-07  Ord. 930  Unhitched horses",
      ]),
      stderr: "staleness: warning: ordinance Ord. 900 enacts section 6.30 (line 5) with the "
        + "wording of section 6.20 (line 4), which it repeals, so this may be a renumbering\n",
    }
  })
}

test "a re-enactment with a text missing is a new section, and is warned of" with scenarios {
  (old_text, new_text) = each(("-", "-"), ("", ""), ("No hens.", " ... "), ("", "No hens."))
  files = animals.plus(history: [
    "2020-03-02,Ord. 900,6.20,repeal,,{old_text},",
    "2020-03-02,Ord. 900,6.20,enact,,,{new_text}",
  ])

  with_files(files, () => {
    expect run_command(command) == CommandResult {
      stdout: animals_report(2, [
        "6.10  95 years  1931-05-04  Ord. 12   Dog licenses",
        "6.20   6 years  2020-03-02  Ord. 900  Hitching posts",
      ]),
      stderr: "staleness: warning: ordinance Ord. 900 repeals section 6.20 (line 4) and enacts it "
        + "again (line 5), but a text is missing, so its age was reset without comparing them\n",
    }
  })
}

test "a re-enactment whose punctuation changes a number is warned of" with scenarios {
  files = animals.plus(history: [
    "2020-03-02,Ord. 900,6.10,repeal,,The fee is $1.00.,",
    "2020-03-02,Ord. 900,6.10,enact,,,The fee is $100.",
  ])

  with_files(files, () => {
    expect run_command(command) == CommandResult {
      stdout: animals_report(2, [
        "6.10  95 years  1931-05-04  Ord. 12  Dog licenses",
        "6.20  95 years  1931-05-04  Ord. 12  Hitching posts",
      ]),
      stderr: "staleness: warning: ordinance Ord. 900 (line 5) may change a number in section "
        + "6.10, but only by punctuation or spacing, so it isn't counted\n",
    }
  })
}

test "punctuation that changes a number is warned of, and still doesn't count" with scenarios {
  files = Files("chapter,section\nA,1\n", [
    "1950-01-01,7,1,amend,,a fine of $2,a fine of $1.00",
    "1990-01-01,8,1,amend,,a fine of $1.00,a fine of $100",
    "1995-01-01,9,1,amend,,up to 1000 feet,\"up to 1,000 feet.\"",
  ])

  with_files(files, () => {
    run = run_command(command)
    expect run.exit_code == 0 and run.stdout.ends_with("  1  77 years  1950-01-01  7\n")
    expect run.stderr
      == "staleness: warning: ordinance 8 (line 3) may change a number in section "
        + "1, but only by punctuation or spacing, so it isn't counted\n"
  })
}

test "a minus sign, a fraction slash or a letter apostrophe resets no age" with scenarios {
  files = animals.plus(sections: ["6 Animals,6.30,Hens"], history: [
    "1931-05-04,Ord. 12,6.30,enact,,,",
    "2020-03-02,Ord. 900,6.10,amend,,the owner's 1-3 days,the owner\u{2bc}s 1\u{2212}3 days",
    "2020-03-02,Ord. 900,6.20,amend,,a 1/2 inch ring,a 1\u{2044}2 inch ring",
    "2020-03-02,Ord. 900,6.30,amend,,below \u{2212}5 degrees,below 5 degrees",
  ])

  with_files(files, () => {
    expect run_command(command) == CommandResult {
      stdout: animals_report(3, [
        "6.10  95 years  1931-05-04  Ord. 12  Dog licenses",
        "6.20  95 years  1931-05-04  Ord. 12  Hitching posts",
        "6.30  95 years  1931-05-04  Ord. 12  Hens",
      ]),
      stderr: "staleness: warning: ordinance Ord. 900 (line 7) may change a number in section "
        + "6.30, but only by punctuation or spacing, so it isn't counted\n",
    }
  })
}

test "numbers that the two files disagree on are warned of" with scenarios {
  files =
    Files("chapter,section\nA,1\n", ["1950-01-01,7,1,enact,,,", "1960-01-01,8,1,renumber,2,,"])

  with_files(files, () => {
    run = run_command(command)
    expect run.exit_code == 0 and run.stdout.ends_with("  undated: 1\n")
    expect run.stderr == given_up_warning("1") + unlisted_warning("2")
  })
}

test "a number that's been given up, and isn't listed, gets no warning" with scenarios {
  files =
    Files("chapter,section\nA,2\n", ["1960-01-01,8,1,renumber,2,,", "1960-01-01,8,3,repeal,,,"])

  with_files(files, () => {
    run = run_command(command)
    expect run.exit_code == 0 and run.stderr == ""
  })
}

test "pending rows are counted, and the first in the file is named by the line that it starts on" {
  entries = entries_of([
    "1950-01-01,1,1,enact,,,\"No\nhens.\"",
    "2091-01-01,9,1,amend,,hens,\"hens\nor bees\"",
    "2027-01-07,7,1,correct,,,",
    "2027-01-08,8,2,repeal,,No bells.,",
    "2027-01-08,8,2,enact,,,No bells.",
  ])

  expect pending_rows(entries, date("2027-01-07"))
    == ["the history has 3 pending rows, dated after the as-of date, starting at line 4"]
  expect pending_rows(entries, date("2027-01-08"))
    == ["the history has 1 pending row, dated after the as-of date, starting at line 4"]
  expect pending_rows(entries, date("2091-01-01")) == []
}
