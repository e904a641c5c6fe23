// Which refusal a user sees first, and the order of the warnings.
import server/scenarios { run_command }
import ./main {
  Files, animals, command, failure, given_up_warning, order_warning, pending_warning, three_ages,
  unlisted_warning, with_files,
}

test "two spellings of a name are refused before a contradiction, even an earlier one"
    with scenarios {
  files = Files(three_ages.sections, [
    "1931-05-04,Ord. 12,6.10,enact,,,",
    "1948-10-11,Ord. 95,6.10,enact,,,",
    "2020-03-02,Ord. 801,6.20,correct,,hiching,hitching",
    "2020-03-02,Ord.801,6.20,amend,,oak,iron",
  ])

  with_files(files, () => {
    expect run_command(command) == failure(
      1,
      "history.csv:5: Ord. 801 (line 4) and Ord.801 (line 5) look like one ordinance spelled in "
        + "two ways, and both affect section 6.20",
    )
  })
}

test "warnings go by their kind, and not by their rows' dates or lines" with scenarios {
  files = animals.plus(history: [
    "1940-01-01,Ord. 20,6.10,renumber,6.15,,",
    "1940-01-01,Ord. 21,6.15,correct,,,",
    "1950-01-01,Ord. 30,6.20,correct,,,",
    "1950-01-01,Ord. 30-A,6.20,correct,,,",
    "1960-01-01,Ord. 40,6.20,repeal,,,",
    "1960-01-01,Ord. 40,6.20,enact,,,",
    "1970-01-01,Ord. 50,6.20,amend,,$1.00,$100",
    "2030-01-01,Ord. 60,6.20,correct,,,",
  ])

  stderr = pending_warning(1, 11)
    + "staleness: warning: ordinance Ord. 50 (line 10) may change a number in section 6.20, but "
    + "only by punctuation or spacing, so it isn't counted\n"
    + "staleness: warning: ordinance Ord. 40 repeals section 6.20 (line 8) and enacts it again "
    + "(line 9), but a text is missing, so its age was reset without comparing them\n"
    + "staleness: warning: Ord. 30 (line 6) and Ord. 30-A (line 7) may be one ordinance, but are "
    + "taken as two, and both affect section 6.20\n"
    + order_warning("1940-01-01", ["Ord. 20", "Ord. 21"], "6.15")
    + given_up_warning("6.10")
    + unlisted_warning("6.15")
  with_files(files, () => { expect run_command(command).stderr == stderr })
}

test "warnings about enactments go by each ordinance's first repeal or enactment in the file"
    with scenarios {
  files = animals.plus(history: [
    "1950-01-01,Ord. 30,6.10,correct,,,",
    "1960-01-01,Ord. 40,6.10,repeal,,,",
    "1950-01-01,Ord. 30,6.10,repeal,,,",
    "1950-01-01,Ord. 30,6.10,enact,,,",
    "1960-01-01,Ord. 40,6.10,enact,,,",
    "1960-01-01,Ord. 40,6.20,repeal,,$1.00,",
    "1960-01-01,Ord. 40,6.20,enact,,,$100",
  ])

  with_files(files, () => {
    [first, second, third] = run_command(command).stderr.lines() else panic("there are three")
    expect first.contains("Ord. 40 (line 10) may change a number in section 6.20")
    expect second.contains("Ord. 40 repeals section 6.10")
    expect third.contains("Ord. 30 repeals section 6.10")
  })
}
