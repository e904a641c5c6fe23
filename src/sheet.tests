import server/scenarios { CommandResult, read_file_bytes, run_command, write_file }
import ./main { Files, command, sample, with_files, without_map, worklist_header }

data Pet { name: Text, owner: Text, remarks: Text = "" }
Pet is csv.Csv

test "a file is read just if its header has the required columns, with or without rows" {
  columns = ["name", "owner", "remarks", "other"].filter(_ => each(true, false))
  row_count = each(0, 1, 2)
  text = "{columns.join(",")}\n".repeat(1 + row_count)
  if columns.has("name") and columns.has("owner") {
    var rows_read = 0
    each_row<Pet>(text, ["remarks"], (_, _) => { rows_read += 1 })
    expect rows_read == row_count
  } else {
    expect each_row<Pet>(text, ["remarks"], (_, _) => {}) fails Mistake { .. }
  }
}

test "numbers and chapters that differ only in case or zeros are kept apart" with scenarios {
  stdout = """
    Oldest sections in each chapter, as of 2027-01-07

    Fire (2 sections)
      1A  77 years  1950-01-01  7
      undated: 01A

    FIRE (1 section)
      1a  27 years  2000-01-01  8

    """

  files = Files("chapter,section\nFire,1A\nFire,01A\nFIRE,1a\n", [
    "1950-01-01,7,1A,enact,,,",
    "2000-01-01,8,\u{a0}1a ,enact,,,",
  ])

  with_files(files, () => { expect run_command(command) == CommandResult { stdout } })
}

test "a number that was pasted with a zero-width space is the same number" with scenarios {
  files = Files("chapter,section\nA,1\n", [
    "1950-01-01,7,1,enact,,,",
    "2020-01-01,8,1\u{200b},amend,,may,shall",
  ])

  with_files(files, () => {
    run = run_command(command)
    expect run.stdout.ends_with("  1  7 years  2020-01-01  8\n") and run.stderr == ""
  })
}

fn pad_cells(text: Str, padding: Str) -> Text {
  rows = text.lines().map(row => row.split(',').map(cell => "{padding}{cell}{padding}").join(","))
  rows.join("\n")
}

test "nothing invisible around any cell changes the report or the map" with scenarios {
  padding = each(" ", "\u{a0}", "\u{ad}", "\u{200b}", "\u{feff}", "\u{1f}", "\u{200e} \u{2060}")
  sections = "chapter,section,heading\nA,6.10,Dogs\n,,\nA,6.20,Bees\nA,6.30,\nB,8.10,"
  (name, text) = each(("sections.csv", sections), ("history.csv", sample.history[..]))
  with_files(Files { ..sample, sections }, () => {
    usual = run_command(command)
    map = read_file_bytes("map.ppm")
    write_file(name, pad_cells(text, padding))
    expect usual.exit_code == 0 and run_command(command) == usual
    expect read_file_bytes("map.ppm") == map
  })
}

test "a spreadsheet's exports are read with their own headers, columns and line ends"
    with scenarios {
  files = Files {
    sections: "\u{feff}Section,Chapter,Remarks\r\n 6.10 ,6 Animals,check\r\n,,\r\n"
      + "6.1,6 Animals,\r\n",
    history: "\u{feff}Ordinance,Date,Action,Section,Old Text,New Text,Entered By\r\n"
      + "Ord. 12,1931-05-04,ENACT,6.10,,,clerk\r\n"
      + "Ord. 340,1988-01-08, Amend ,6.1,,Fees are due in May.,clerk\r\n",
  }

  stdout = worklist_header
    + "6 Animals,6.10,,95,1931-05-04,Ord. 12,,0,1,1\n"
    + "6 Animals,6.1,,38,1988-01-08,Ord. 340,,0,1,2\n"
  with_files(files, () => {
    expect run_command("{without_map} --worklist 38") == CommandResult { stdout }
  })
}
