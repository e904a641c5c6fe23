import server/scenarios { CommandResult, read_file, run_command, write_file }
import ./helpers { history_file }
import ./main {
  Files, command, failure, given_up_warning, sample, swap_warning, swapped, with_files, without_map,
}

test "a trace follows its section through a swap and a re-enactment" with scenarios {
  stdout = """
    6.20 Hitching posts: 66 years as of 2027-01-07
      1931-05-04  Ord. 1   6.10  enacted             line 7
    * 1960-02-01  Ord. 4   6.10  amended             line 10
      2020-03-02  Ord. 9   6.10  renumbered to 6.20  line 3
      2020-03-02  Ord. 9   6.10  restyled            line 6
      2020-03-02  Ord. 10  6.20  corrected           line 2
      2024-06-03  Ord. 15  6.20  re-enacted          line 12

    """

  with_files(swapped, () => {
    expect run_command("{without_map} --trace 6.20")
      == CommandResult { stdout, stderr: swap_warning }
  })
}

test "a new section's trace starts at its enactment" with scenarios {
  stdout = """
    8.30: 1 year as of 2027-01-07
    * 2025-11-03  Ord. 950  8.30  enacted    line 5
      2026-04-06  Ord. 961  8.30  corrected  line 6

    """

  files = Files("chapter,section,heading\n8 Noise,8.30,\n", [
    "1948-10-11,Ord. 95,8.30,enact,,,No bells.",
    "2025-11-03,Ord. 950,8.30,amend,,bells,horns",
    "2025-11-03,Ord. 950,8.30,repeal,,No bells.,",
    "2025-11-03,Ord. 950,8.30,enact,,,No leaf blowers.",
    "2026-04-06,Ord. 961,8.30,correct,,blowrs,blowers",
  ])

  with_files(files, () => {
    expect run_command("{command} --trace 8.30") == CommandResult { stdout }
  })
}

test "of two amendments in one ordinance, the one that's last in the file is starred"
    with scenarios {
  files = Files(sample.sections, [
    "1950-01-01,7,6.10,amend,,may,shall",
    "1950-01-01,7,6.10,amend,,$1,$8",
    "1950-01-01,7,6.10,renumber,6.10,,",
  ])

  with_files(files, () => {
    expect run_command("{without_map} --trace 6.10").stdout.lines()[1..] == [
      "  1950-01-01  7  6.10  amended             line 2",
      "* 1950-01-01  7  6.10  amended             line 3",
      "  1950-01-01  7  6.10  renumbered to 6.10  line 4",
    ]
  })
}

test "a number that the history never names, or gives up, has no history" with scenarios {
  stdout = "6.40 Strays: undated as of 2027-01-07\n  no history\n"
  stderr = given_up_warning("6.40")
  with_files(sample, () => {
    expect run_command("{without_map} --trace 6.40") == CommandResult { stdout }
    write_file(
      "sections.csv",
      "chapter,section,heading\n6 Animals,6.40,Strays\n6 Animals,6.50,Hens\n",
    )
    write_file("history.csv", history_file([
      "1931-05-04,Ord. 12,6.40,enact,,,",
      "1999-06-21,Ord. 488,6.40,renumber,6.50,,",
    ]))
    expect run_command("{without_map} --trace 6.40") == CommandResult { stdout, stderr }
  })
}

test "a trace keeps each name on one line, and its columns straight" with scenarios {
  files = Files("chapter,section,heading\nA,2\u{7}b,\"Dogs,\ncats\"\n", [
    "1950-01-01,\"Ord.\n7\",\"§\t1\",renumber,2\u{7}b,,",
    "1960-01-01,条例8,2\u{7}b,correct,,,",
  ])

  with_files(files, () => {
    expect run_command("{without_map} --trace 2\u{7}b\u{a0}").stdout.lines() == [
      "2\u{fffd}b Dogs, cats: undated as of 2027-01-07",
      "  1950-01-01  Ord. 7  § 1  renumbered to 2\u{fffd}b  line 2",
      "  1960-01-01  条例8   2\u{fffd}b  corrected          line 4",
    ]
  })
}

test "a trace of a number that isn't listed prints and saves nothing" with scenarios {
  with_files(sample, () => {
    write_file("map.ppm", "the last map")
    expect run_command("{command} --trace 6.3") == failure(2, "section 6.3 isn't listed")
    expect read_file("map.ppm") == "the last map"
  })
}

test "an old citation leads to the section's number today" with scenarios {
  files = Files(
    "chapter,section,heading\n6 Animals,6.10,Dog licenses\n6 Animals,6.35,Hitching posts\n",
    [
      "1931-05-04,Ord. 12,4-2,enact,,,",
      "1994-03-07,Ord. 400,4-2,renumber,6.20,,",
      "2015-09-14,Ord. 700,6.20,renumber,6.35,,",
    ],
  )

  with_files(files, () => {
    number = each("4-2", "6.20")
    expect run_command("{without_map} --trace {number}")
      == failure(2, "section {number} isn't listed, but section 6.35 formerly had that number")
  })
}

test "every listed section that had a number is named once, and no other" with scenarios {
  files = Files("chapter,section\nA,4\nA,3\nB,2\n", [
    "1950-01-01,7,1,renumber,2,,",
    "1960-01-01,8,2,renumber,1,,",
    "1970-01-01,9,1,renumber,2,,",
    "1970-01-01,9,1,enact,,,",
    "1980-01-01,10,1,renumber,3,,",
    "1980-01-01,10,1,enact,,,",
    "1990-01-01,11,1,renumber,4,,",
    "2000-01-01,12,3,repeal,,,",
    "2000-01-01,12,3,enact,,,",
  ])

  with_files(files, () => {
    run = run_command("{without_map} --trace 1")
    expect run.exit_code == 2 and run.stdout == ""
    expect run.stderr.lines() == [
      "staleness: warning: ordinance 12 repeals section 3 (line 9) and enacts it again (line 10), "
        + "but a text is missing, so its age was reset without comparing them",
      "staleness: section 1 isn't listed, but sections 4, 2 formerly had that number",
    ]
  })
}
