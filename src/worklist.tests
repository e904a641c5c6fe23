import server/scenarios { CommandResult, run_command }
import ./main {
  Files, animals, command, order_warning, swap_warning, swapped, with_files, without_map,
  worklist_header,
}

test "a worklist is oldest first across the code, and ends with the undated" with scenarios {
  rows = """
    8 Noise,8.30,Bells,78,1948-02-02,Ord. 90,,0,2,1
    6 Animals,6.30,"Posts, ""hitching\""",78,1948-10-11,Ord. 95,4-2; 6.25,2,2,1
    8 Noise,8.20,Steam whistles,78,1948-10-11,Ord. 95,,0,1,2
    6 Animals,6.10,Dog licenses,40,1987-01-07,Ord. 340,,0,1,1
    6 Animals,6.20,Strays,,,,,1,1,2

    """

  sections = """
    chapter,section,heading
    6 Animals,6.10,Dog licenses
    6 Animals,6.20,Strays
    6 Animals,6.30,"Posts, ""hitching\"""
    6 Animals,6.40,Hens
    8 Noise,8.10,Quiet hours
    8 Noise,8.20,"Steam
    whistles"
    8 Noise,8.30,Bells
    """

  files = Files(sections, [
    "1987-01-07,Ord. 340,6.10,amend,,$1,$8",
    "1987-01-08,Ord. 341,6.40,amend,,four,six",
    "1948-10-11,Ord. 95,8.20,enact,,,",
    "1948-10-11,Ord. 95,4-2,enact,,,",
    "1948-02-02,Ord. 90,8.30,enact,,,",
    "1994-03-07,Ord. 400,4-2,renumber,6.25,,",
    "2015-09-14,\"Ord. 1,700\",6.25,renumber,6.30,,",
    "2015-09-14,\"Ord. 1,700\",6.25,correct,,hiching,hitching",
    "2020-03-02,\"Ord. 1,801\",6.20,correct,,stary,stray",
    "2025-11-03,\"Ord. 1,950\",8.10,amend,,11 p.m.,10 p.m.",
  ])

  with_files(files, () => {
    expect run_command("{without_map} --worklist 40 --columns 2 --oldest 1")
      == CommandResult { stdout: worklist_header + rows }
  })
}

test "a worklist gives each former number, and counts each later ordinance once" with scenarios {
  rows = """
    6 Animals,6.20,Hitching posts,95,1931-05-04,Ord. 12,6.20; 6.30,4,1,2
    6 Animals,6.10,Dog licenses,0,2027-01-07,"Ord. 1,000",6.10; 6.15,1,1,1

    """

  files = Files(animals.sections, [
    "1931-05-04,Ord. 12,6.20,enact,,,Posts shall be oak.",
    "1950-01-02,Ord. 100,6.20,renumber,6.30,,",
    "1960-01-04,Ord. 200,6.30,renumber,6.30,,",
    "1970-01-05,Ord. 300,6.30,renumber,6.20,,",
    "1980-01-07,Ord. 400,6.20,repeal,,Posts shall be oak.,",
    "1980-01-07,Ord. 400,6.20,enact,,,Posts shall be oak",
    "2027-01-07,Ord. 999,6.10,correct,,lisense,license",
    "2027-01-07,\"Ord. 1,000\",6.10,amend,,$1,$8",
    "2027-01-07,\"Ord. 1,000\",6.10,renumber,6.15,,",
    "2027-01-07,\"Ord. 1,001\",6.15,renumber,6.10,,",
  ])

  with_files(files, () => {
    expect run_command("{command} --worklist 0") == CommandResult {
      stdout: worklist_header + rows,
      stderr: order_warning("2027-01-07", ["Ord. 999", "Ord. 1,000", "Ord. 1,001"], "6.10")
        + order_warning("2027-01-07", ["Ord. 1,000", "Ord. 1,001"], "6.15"),
    }
  })
}

test "a worklist's cells are on one line, and are quoted only for a comma or a quote"
    with scenarios {
  files = Files("chapter,section,heading\n\"A\r\nB\",2\u{7}b,\u{feff}=It's; 1\n", [
    "1001-01-01,\"Ord.\n7\",\"1,\t1\",enact,,,",
    "1960-01-01,\"Ord.\n7\",\"1,\t1\",renumber,2\u{7}b,,",
  ])

  with_files(files, () => {
    expect run_command("{without_map} --worklist 0").stdout
      == "{worklist_header}A B,2\u{fffd}b,=It's; 1,1026,1001-01-01,Ord. 7,\"1, 1\",1,1,1\n"
  })
}

test "a worklist of no sections still has its header" with scenarios {
  with_files(swapped, () => {
    expect run_command("{without_map} --worklist {each(67, Int.max_value())}")
      == CommandResult { stdout: worklist_header, stderr: swap_warning }
  })
}
