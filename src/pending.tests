// What the command does with rows that are dated after the as-of date.
import server/scenarios { CommandResult, read_file, read_file_bytes, run_command, write_file }
import ./helpers { date }
import ./main {
  Files, animals, animals_report, command, failure, given_up_warning, pending_warning, sample,
  unlisted_warning, with_files, without_map, worklist_header,
}

// On 2027-01-07, five of these rows are pending. The next row is on line 13.
const pending_amendments = animals.plus(
  sections: ["6 Animals,6.30,Strays", "8 Noise,8.10,Quiet hours", "8 Noise,8.20,Steam whistles"],
  history: [
    "2027-07-01,Ord. 990,6.10,amend,,The fee is $8.,The fee is $20.",
    "1948-10-11,Ord. 95,8.10,enact,,,",
    "1948-10-11,Ord. 95,8.20,enact,,,",
    "1988-01-08,Ord. 340,6.10,amend,,The fee is $1.,The fee is $8.",
    "2020-03-02,Ord. 801,6.10,correct,,licence,license",
    "2027-07-01,Ord. 990,6.30,amend,,three days,five days",
    "2027-01-08,Ord. 985,8.10,amend,,after 11 p.m.,after 10 p.m.",
    "2027-01-08,Ord. 985,6.10,correct,,onwer,owner",
    "2027-01-08,Ord. 985,8.20,amend,,steam whistle,Steam-Whistle",
  ],
)

test "pending rows count toward no age, and get one warning" with scenarios {
  stdout = """
    Oldest sections in each chapter, as of 2027-01-07

    6 Animals (3 sections)
      6.20  95 years  1931-05-04  Ord. 12   Hitching posts
      6.10  38 years  1988-01-08  Ord. 340  Dog licenses
      undated: 6.30

    8 Noise (2 sections)
      8.10  78 years  1948-10-11  Ord. 95  Quiet hours
      8.20  78 years  1948-10-11  Ord. 95  Steam whistles

    """

  with_files(pending_amendments, () => {
    expect run_command(command) == CommandResult { stdout, stderr: pending_warning(5, 4) }
  })
}

test "a row that's dated on the as-of date isn't pending" with scenarios {
  stdout = """
    Oldest sections in each chapter, as of 2027-01-08

    6 Animals (3 sections)
      6.20  95 years  1931-05-04  Ord. 12   Hitching posts
      6.10  39 years  1988-01-08  Ord. 340  Dog licenses
      undated: 6.30

    8 Noise (2 sections)
      8.20  78 years  1948-10-11  Ord. 95   Steam whistles
      8.10   0 years  2027-01-08  Ord. 985  Quiet hours

    """

  with_files(pending_amendments, () => {
    expect run_command("sections.csv history.csv -o map.ppm --as-of 2027-01-08")
      == CommandResult { stdout, stderr: pending_warning(2, 4) }
  })
}

test "on the last ordinance's day, every row counts and there's no warning" with scenarios {
  rows = """
    6 Animals,6.20,Hitching posts,96,1931-05-04,Ord. 12,,0,1,2
    8 Noise,8.20,Steam whistles,78,1948-10-11,Ord. 95,,1,1,2
    8 Noise,8.10,Quiet hours,0,2027-01-08,Ord. 985,,0,1,1
    6 Animals,6.10,Dog licenses,0,2027-07-01,Ord. 990,,0,1,1
    6 Animals,6.30,Strays,0,2027-07-01,Ord. 990,,0,1,3

    """

  with_files(pending_amendments, () => {
    expect run_command("sections.csv history.csv --as-of 2027-07-01 --worklist 0")
      == CommandResult { stdout: worklist_header + rows }
  })
}

test "a section's only amendment leaves it undated until its day" with scenarios {
  with_files(sample, () => {
    run = run_command("sections.csv history.csv -o map.ppm --as-of 2025-11-02")
    expect run.exit_code == 0 and run.stderr == pending_warning(1, 9)
    expect run.stdout.ends_with("8 Noise (1 section)\n  undated: 8.10\n")
  })
}

test "a trace marks the pending rows, and never stars one" with scenarios {
  dated = """
    6.10 Dog licenses: 38 years as of 2027-01-07
      1931-05-04  Ord. 12   6.10  enacted              line 2
    * 1988-01-08  Ord. 340  6.10  amended              line 7
      2020-03-02  Ord. 801  6.10  corrected            line 8
      2027-01-08  Ord. 985  6.10  corrected (pending)  line 11
      2027-07-01  Ord. 990  6.10  amended (pending)    line 4

    """

  undated = """
    6.30 Strays: undated as of 2027-01-07
      2027-07-01  Ord. 990  6.30  amended (pending)  line 9

    """

  (number, stdout) = each(("6.10", dated), ("6.30", undated))
  with_files(pending_amendments, () => {
    expect run_command("{without_map} --trace {number}")
      == CommandResult { stdout, stderr: pending_warning(5, 4) }
  })
}

test "a worklist doesn't count pending ordinances" with scenarios {
  rows = """
    6 Animals,6.20,Hitching posts,95,1931-05-04,Ord. 12,,0,1,2
    8 Noise,8.10,Quiet hours,78,1948-10-11,Ord. 95,,0,1,1
    8 Noise,8.20,Steam whistles,78,1948-10-11,Ord. 95,,0,1,2
    6 Animals,6.10,Dog licenses,38,1988-01-08,Ord. 340,,1,1,1
    6 Animals,6.30,Strays,,,,,0,1,3

    """

  with_files(pending_amendments, () => {
    expect run_command("{without_map} --worklist 30")
      == CommandResult { stdout: worklist_header + rows, stderr: pending_warning(5, 4) }
  })
}

test "a mistake in a pending row is refused, and leaves the last map as it was" with scenarios {
  (row, message) = each(
    ("2027-09-01,Ord. 999,6.20,amend,,,", "an amendment needs its old_text and new_text"),
    (
      "2027-09-01,Ord. 999,6.20,enact,,,",
      "ordinance Ord. 999 assigns the number 6.20, which is still in use",
    ),
    (
      "2027-07-01,Ord.990,6.30,correct,,,",
      "Ord. 990 (line 9) and Ord.990 (line 13) look like one ordinance spelled in two ways, and "
        + "both affect section 6.30",
    ),
  )

  with_files(pending_amendments.plus(history: [row]), () => {
    write_file("map.ppm", "the last map")
    expect run_command(command) == failure(1, "history.csv:13: {message}")
    expect read_file("map.ppm") == "the last map"
  })
}

test "pending rows get the usual warnings too, as when the list lags behind them" with scenarios {
  files = animals.plus(history: [
    "2027-07-01,Ord. 990,6.10,amend,,$1.00,$100",
    "2027-07-01,Ord. 990,6.20,renumber,6.30,,",
  ])

  with_files(files, () => {
    expect run_command(command) == CommandResult {
      stdout: animals_report(2, [
        "6.10  95 years  1931-05-04  Ord. 12  Dog licenses",
        "undated: 6.20",
      ]),
      stderr: pending_warning(2, 4)
        + "staleness: warning: ordinance Ord. 990 (line 4) may change a number in section 6.10, "
        + "but only by punctuation or spacing, so it isn't counted\n"
        + given_up_warning("6.20")
        + unlisted_warning("6.30"),
    }
  })
}

type Few = Int where 1 <= it <= 3
data PendingChange { days_later: u8, number: Few, is_substantive: Bool }

test "pending amendments give the report, the worklist and the map of a copy without them" (
  changes: [PendingChange; 3],
) with scenarios {
  var full = copy sample.history
  for change in changes {
    day = date("2027-01-08").plus_days(Int(change.days_later)) else panic("that's within a year")
    new_text = if change.is_substantive { "shall" } else { "May" }
    full.add("{day},Ord. 990,6.{change.number + 1}0,amend,,may,{new_text}\n")
  }

  option = each("", " --worklist 0")
  with_files(sample, () => {
    trimmed = run_command("{command}{option}")
    map = read_file_bytes("map.ppm")
    write_file("map.ppm", "the last map")
    write_file("history.csv", full)
    expect run_command("{command}{option}")
      == CommandResult { stdout: trimmed.stdout, stderr: pending_warning(3, 10) }
    expect read_file_bytes("map.ppm") == map
  })
}

// A pending ordinance moves 6.20 and gives its number to a new section, re-enacts 6.10, and
// replaces 6.40. The list has the numbers that it leaves.
const pending_recodification = Files("chapter,section\nA,6.10\nA,6.20\nA,6.30\nA,6.40\n", [
  "1931-05-04,Ord. 12,6.10,enact,,,",
  "1931-05-04,Ord. 12,6.20,enact,,,",
  "1948-10-11,Ord. 95,6.40,enact,,,No hens.",
  "2027-07-01,Ord. 990,6.20,renumber,6.30,,",
  "2027-07-01,Ord. 990,6.20,amend,,hitching post,Hitching-Post",
  "2027-07-01,Ord. 990,6.20,enact,,,No bees.",
  "2027-07-01,Ord. 990,6.10,repeal,,No dogs.,",
  "2027-07-01,Ord. 990,6.10,enact,,,NO DOGS",
  "2027-07-01,Ord. 990,6.40,repeal,,No hens.,",
  "2027-07-01,Ord. 990,6.40,enact,,,Four hens.",
])

test "a section keeps its own age through a pending ordinance, and a new one has none"
    with scenarios {
  traces = """
    6.10: 95 years as of 2027-01-07
    * 1931-05-04  Ord. 12   6.10  enacted               line 2
      2027-07-01  Ord. 990  6.10  re-enacted (pending)  line 9
    6.20: undated as of 2027-01-07
      2027-07-01  Ord. 990  6.20  enacted (pending)  line 7
    6.30: 95 years as of 2027-01-07
    * 1931-05-04  Ord. 12   6.20  enacted                       line 3
      2027-07-01  Ord. 990  6.20  renumbered to 6.30 (pending)  line 5
      2027-07-01  Ord. 990  6.20  restyled (pending)            line 6
    6.40: undated as of 2027-01-07
      2027-07-01  Ord. 990  6.40  enacted (pending)  line 11

    """

  with_files(pending_recodification, () => {
    runs =
      ["6.10", "6.20", "6.30", "6.40"].map(number => run_command("{without_map} --trace {number}"))
    expect runs.map(run => run.stdout).join("") == traces
    expect runs.all(run => run.exit_code == 0 and run.stderr == pending_warning(7, 5))
  })
}

test "a worklist has the number that a pending renumbering takes a section from" with scenarios {
  rows = """
    A,6.10,,95,1931-05-04,Ord. 12,,0,1,1
    A,6.30,,95,1931-05-04,Ord. 12,6.20,0,1,3
    A,6.20,,,,,,0,1,2
    A,6.40,,,,,,0,1,4

    """

  with_files(pending_recodification, () => {
    expect run_command("{without_map} --worklist 0").stdout == worklist_header + rows
  })
}

// On 2027-01-07, 6.20 and 6.30 await their repeal, and 6.40 its replacement.
const pending_repeals = animals.plus(
  sections: ["6 Animals,6.30,Strays", "6 Animals,6.40,Kennels", "6 Animals,6.50,Pounds"],
  history: [
    "1948-10-11,Ord. 95,6.35,enact,,,",
    "1948-10-11,Ord. 95,6.40,enact,,,",
    "1948-10-11,Ord. 95,6.50,enact,,,",
    "2027-07-01,Ord. 990,6.20,repeal,,No horse shall be hitched to a tree.,",
    "1988-01-08,Ord. 340,6.10,amend,,The fee is $1.,The fee is $8.",
    "2015-09-14,Ord. 700,6.35,renumber,6.30,,",
    "2020-03-02,Ord. 801,6.20,correct,,hiched,hitched",
    "2027-03-01,Ord. 985,6.30,amend,,three days,five days",
    "2027-07-01,Ord. 990,6.30,repeal,,Strays are held for five days.,",
    "2027-07-01,Ord. 990,6.40,repeal,,Kennels need a permit.,",
    "2027-07-01,Ord. 990,6.40,enact,,,Kennels are inspected yearly.",
  ],
)

test "a listed section that awaits its repeal keeps its age, and gets no warning" with scenarios {
  rows = """
    6 Animals,6.20,Hitching posts,95,1931-05-04,Ord. 12,,1,1,2
    6 Animals,6.30,Strays,78,1948-10-11,Ord. 95,6.35,1,1,3
    6 Animals,6.50,Pounds,78,1948-10-11,Ord. 95,,0,1,5
    6 Animals,6.10,Dog licenses,38,1988-01-08,Ord. 340,,0,1,1
    6 Animals,6.40,Kennels,,,,,0,1,4

    """

  with_files(pending_repeals, () => {
    expect run_command("{command} --worklist 0")
      == CommandResult { stdout: worklist_header + rows, stderr: pending_warning(5, 7) }
  })
}

test "a section that awaits its repeal has its record, with a line for the repeal" with scenarios {
  stdout = """
    6.30 Strays: 78 years as of 2027-01-07
    * 1948-10-11  Ord. 95   6.35  enacted             line 4
      2015-09-14  Ord. 700  6.35  renumbered to 6.30  line 9
      2027-03-01  Ord. 985  6.30  amended (pending)   line 11
      2027-07-01  Ord. 990  6.30  repealed (pending)  line 12

    """

  with_files(pending_repeals, () => {
    expect run_command("{without_map} --trace 6.30")
      == CommandResult { stdout, stderr: pending_warning(5, 7) }
    expect run_command("{without_map} --trace 6.35").stderr
      .ends_with("section 6.35 isn't listed, but section 6.30 formerly had that number\n")
  })
}

test "a section that awaits its repeal can be left off the list" with scenarios {
  files = Files { ..pending_repeals, sections: "chapter,section\nA,6.10\nA,6.40\nA,6.50\n" }
  with_files(files, () => { expect run_command(command).stderr == pending_warning(5, 7) })
}

test "from the day of its repeal, a listed section is undated and warned of" with scenarios {
  stdout = """
    Oldest sections in each chapter, as of 2027-07-01

    6 Animals (5 sections)
      6.50  78 years  1948-10-11  Ord. 95   Pounds
      6.10  39 years  1988-01-08  Ord. 340  Dog licenses
      6.40   0 years  2027-07-01  Ord. 990  Kennels
      undated: 6.20, 6.30

    """

  with_files(pending_repeals, () => {
    expect run_command("sections.csv history.csv -o map.ppm --as-of 2027-07-01")
      == CommandResult { stdout, stderr: given_up_warning("6.20") + given_up_warning("6.30") }
  })
}

test "a section that awaits its repeal has nothing from the last one that had its number"
    with scenarios {
  stdout = """
    6.20 Hitching posts: 95 years as of 2027-01-07
    * 1931-05-04  Ord. 12   6.30  enacted             line 2
      1994-03-07  Ord. 400  6.30  renumbered to 6.20  line 6
      2015-09-14  Ord. 700  6.20  re-enacted          line 8
      2027-07-01  Ord. 990  6.20  repealed (pending)  line 9

    """

  files = Files("chapter,section,heading\n6 Animals,6.20,Hitching posts\n", [
    "1931-05-04,Ord. 12,6.30,enact,,,Posts shall be oak.",
    "1948-10-11,Ord. 95,6.20,enact,,,No goats.",
    "1974-07-01,Ord. 260,6.20,amend,,goats,goats or sheep",
    "1988-01-08,Ord. 340,6.20,repeal,,No goats or sheep.,",
    "1994-03-07,Ord. 400,6.30,renumber,6.20,,",
    "2015-09-14,Ord. 700,6.20,repeal,,Posts shall be oak.,",
    "2015-09-14,Ord. 700,6.20,enact,,,POSTS SHALL BE OAK",
    "2027-07-01,Ord. 990,6.20,repeal,,POSTS SHALL BE OAK,",
  ])

  with_files(files, () => {
    expect run_command("{without_map} --trace 6.20")
      == CommandResult { stdout, stderr: pending_warning(1, 9) }
  })
}

test "a pending re-enactment before a section's repeal leaves it undated" with scenarios {
  files = animals.plus(sections: ["6 Animals,6.30,Strays", "6 Animals,6.45,Kennels"], history: [
    "1948-10-11,Ord. 95,6.30,enact,,,Strays are held.",
    "1974-07-01,Ord. 260,6.40,enact,,,Kennels need a permit.",
    "2027-03-01,Ord. 985,6.20,repeal,,Posts shall be oak.,",
    "2027-03-01,Ord. 985,6.20,enact,,,Posts shall be oak",
    "2027-03-01,Ord. 985,6.40,renumber,6.45,,",
    "2027-07-01,Ord. 990,6.20,repeal,,Posts shall be oak,",
    "2027-07-01,Ord. 990,6.30,repeal,,Strays are held.,",
  ])

  with_files(files, () => {
    expect run_command(command) == CommandResult {
      stdout: animals_report(4, [
        "6.10  95 years  1931-05-04  Ord. 12             Dog licenses",
        "6.30  78 years  1948-10-11  Ord. 95             Strays",
        "6.45  52 years  1974-07-01  Ord. 260 (as 6.40)  Kennels",
        "undated: 6.20",
      ]),
      stderr: pending_warning(5, 6) + given_up_warning("6.20"),
    }
  })
}
