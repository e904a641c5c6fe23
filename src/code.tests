import ./helpers { mistake_in }

fn section(number: Text, heading: Text = "") -> Section { Section { number, heading } }

test "sections are grouped by chapter, in the file's order" {
  expect parse("chapter,section,heading\nZoning,9,Uses\nZoning,10,\nAnimals,1,\"Dogs, cats\"\n")
    == [
      Chapter { name: "Zoning", sections: [section("9", "Uses"), section("10")] },
      Chapter { name: "Animals", sections: [section("1", "Dogs, cats")] },
    ]
}

test "a spreadsheet's export is read as it was meant" {
  expect parse("\u{feff}Section, Chapter ,Remarks\r\n 1.10\u{a0},A,check\r\n,,\r\n\r\n1.1,A,\r\n")
    == [Chapter { name: "A", sections: [section("1.10"), section("1.1")] }]
}

test "a mistake is reported with its line" {
  expect mistake_in(() => parse("")) == "1: the header has no chapter column"
  expect mistake_in(() => parse("chapter,section\n")) == "1: there are no sections"
  expect mistake_in(() => parse("chapter,section\nA, \n")) == "2: section is blank"
  expect mistake_in(() => parse("chapter,section\n,1\n")) == "2: chapter is blank"
  expect mistake_in(() => parse("chapter,section\nA,1\n\nB,1\n"))
    == "4: section 1 is already on line 2"
  expect mistake_in(() => parse("chapter,section\nA,1\nB,2\nA,3\n"))
    == "4: chapter A starts again after another chapter"
  expect mistake_in(() => parse("chapter,number\nA,1\n")) == "1: the header has no section column"
  expect mistake_in(() => parse("\n\nchapter,number\nA,1\n"))
    == "3: the header has no section column"
  expect mistake_in(() => parse("chapter,section\nA,1,x\n"))
    == "2: a row has a different number of cells than the header"
}

// The ways that an export may write a column's name, all of which the header accepts.
fn styled(name: Str) -> Text {
  each("{name}", name.upper_ascii(), "\u{feff}{name}", " {name}\u{a0}", "\"{name}\"")
}

test "two lists that are joined are refused at the second header, however it's written" {
  first = each("chapter,section,heading", "Chapter,Section,Remarks")
  second = "{styled("chapter")},{styled("section")},{each("heading", "")}"
  row_count = each(0, 1)
  expect parse("{second}\nB,2,\n").size == 1
  expect mistake_in(() => parse("{first}\n{"A,1,\n".repeat(row_count)}{second}\nB,2,\n"))
    == "{2 + row_count}: this row repeats the header"
}

test "a row that has just one of the header's names is a section" {
  expect mistake_in(() => parse("chapter,section,heading\nchapter,1,heading\nA,section,heading\n"))
    == "none"
}
