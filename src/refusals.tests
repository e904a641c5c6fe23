// Runs that are refused or that fail, and what they leave on the disk.
import server/scenarios {
  CommandResult, check_all_or_nothing, read_file, read_file_bytes, run_command, write_file,
}
import ./main {
  Files, animals, animals_report, command, failure, sample, three_ages, with_files, without_map,
}

test "a refused input leaves the last map as it was" with scenarios {
  with_files(Files(sample.sections, ["soon,1,1,enact,,,"]), () => {
    write_file("map.ppm", "the last map")
    expect run_command(command).exit_code == 1
    expect read_file("map.ppm") == "the last map"
  })
}

test "a repeated header is refused, and leaves the last map as it was" with scenarios {
  sections = """
    chapter,section,heading
    6 Animals,6.10,Dog licenses
    chapter,section,heading
    Streets,6.20,Hitching posts
    """

  with_files(Files { ..animals, sections }, () => {
    write_file("map.ppm", "the last map")
    expect run_command(command) == failure(1, "sections.csv:3: this row repeats the header")
    expect read_file("map.ppm") == "the last map"
  })
}

test "a history with no header is refused, and leaves the last map as it was" with scenarios {
  files = Files { ..sample, history: each("", "<html>Access denied</html>\n") }
  with_files(files, () => {
    write_file("map.ppm", "the last map")
    expect run_command(command) == failure(1, "history.csv:1: the header has no date column")
    expect read_file("map.ppm") == "the last map"
  })
}

test "an amendment with only invisible texts is refused, and one with punctuation isn't"
    with scenarios {
  amendment = "2020-03-02,Ord. 801,6.20,amend,,\u{a0},"
  with_files(three_ages.plus(history: ["{amendment}\u{200b}"]), () => {
    expect run_command(command)
      == failure(1, "history.csv:5: an amendment needs its old_text and new_text")
    expect read_file("map.ppm") is none

    write_file("history.csv", three_ages.plus(history: ["{amendment};"]).history)
    expect run_command(command) == CommandResult {
      stdout: animals_report(3, [
        "6.10  95 years  1931-05-04  Ord. 3    Dog licenses",
        "6.20  78 years  1948-10-11  Ord. 95   Hitching posts",
        "6.30  52 years  1974-07-01  Ord. 260  Strays",
      ]),
    }
  })
}

test "a change to a repealed section is refused at its own row, wherever the repeal's is"
    with scenarios {
  files = Files(three_ages.sections, [
    "1931-05-04,Ord. 12,6.20,enact,,,Posts shall be oak.",
    "1988-01-08,Ord. 340,6.20,correct,,oake,oak",
    "1974-07-01,Ord. 260,6.20,repeal,,Posts shall be oak.,",
  ])

  with_files(files, () => {
    expect run_command("{without_map} --trace 6.20") == failure(
      1,
      "history.csv:3: ordinance Ord. 340 changes section 6.20, which has already been repealed or "
        + "renumbered",
    )
  })
}

test "a damaged file is mapped or refused, and never crashes the program" (
  is_history: Bool,
  position: u16,
  new_byte: u8?,
) with scenarios {
  var bytes = copy (if is_history { sample.history[..] } else { sample.sections[..] }).bytes
  at = Int(position) % bytes.size
  if new_byte is some(byte) { bytes[at] = byte } else { bytes.truncate(at) }
  with_files(sample, () => {
    write_file(if is_history { "history.csv" } else { "sections.csv" }, bytes)
    exit_code = run_command(command).exit_code
    if bytes.utf8() is none { expect exit_code == 2 } else { expect exit_code is 0 | 1 }
    expect (read_file_bytes("map.ppm") is not none) == (exit_code == 0)
  })
}

test "the map can't overwrite an input" with scenarios {
  with_files(sample, () => {
    out = each("sections.csv", "./history.csv")
    expect run_command("sections.csv history.csv -o {out}")
      == failure(2, "--out is one of the inputs")
    expect read_file("sections.csv") == sample.sections
      and read_file("history.csv") == sample.history
  })
}

test "whatever fails, the map is the old one or the whole new one" with scenarios {
  with_files(sample, () => {
    write_file("map.ppm", "the last map")
    check_all_or_nothing(command)
  })
}
