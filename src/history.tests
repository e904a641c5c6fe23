import ./helpers { date, entries_of, history_file, mistake_in }

test "each action is read, and a text may take several lines" {
  entries = entries_of([
    "1950-03-01,12,5.1,enact,,,Dogs",
    "1960-03-01,40,5.1, Amend ,,Dogs,\"Dogs,\ncats\"",
    "1970-03-01,71,5.1,correct,,,",
    "1980-03-01,98,5.1,renumber,6.1,,",
    "2027-01-07,99,6.1,repeal,,Cats,",
  ])

  expect entries[0] == Entry {
    line: 2,
    date: date("1950-03-01"),
    ordinance: "12",
    number: "5.1",
    action: :enact("Dogs"),
  }

  expect entries.map(entry => entry.line) == [2, 3, 5, 6, 7]
  expect entries.map(entry => entry.action)
    == [:enact("Dogs"), :amend("Dogs", "Dogs,\ncats"), :correct, :renumber("6.1"), :repeal("Cats")]
}

test "only an enactment or a rewording amendment is substantive" {
  entries = entries_of([
    "1950-03-01,1,5,enact,,,",
    "1950-03-01,1,5,amend,,may,shall",
    "1950-03-01,1,5,amend,,,A new paragraph",
    "1950-03-01,1,5,amend,,A struck paragraph,",
    "1950-03-01,1,5,amend,,city clerk,City-Clerk.",
    "1950-03-01,1,5,correct,,pubic way,public way",
    "1950-03-01,1,5,renumber,6,Section 5,Section 6",
  ])

  expect entries.map(entry => entry.action.is_substantive())
    == [true, true, true, true, false, false, false]
}

test "a mistake is reported with its line" {
  expect mistake_in(() => entries_of(["1987,1,5,enact,,,"]))
    == "2: \"1987\" isn't a whole date, such as 1987-06-15"
  expect mistake_in(() => entries_of(["1987-02-29,1,5,enact,,,"]))
    == "2: \"1987-02-29\" isn't a whole date, such as 1987-06-15"
  expect mistake_in(() => entries_of(["2027-01-08,1,5,enact,,,"])) == "none"
  expect mistake_in(() => entries_of(["1987-06-15,,5,enact,,,"])) == "2: ordinance is blank"
  expect mistake_in(() => entries_of(["1987-06-15,1,,enact,,,"])) == "2: section is blank"
  expect mistake_in(() => entries_of(["1987-06-15,1,5,fix,,,"]))
    == "2: the action \"fix\" isn't enact, amend, correct, renumber or repeal"
  expect mistake_in(() => entries_of(["1987-06-15,1,5,amend,,,"]))
    == "2: an amendment needs its old_text and new_text"
  expect mistake_in(() => entries_of(["1987-06-15,1,5,renumber,,,"])) == "2: new_section is blank"
  expect mistake_in(() => entries_of(["1987-06-15,1,5,amend,6,a,b"]))
    == "2: only a renumber row can have a new_section"
}

test "a repeated header is refused" {
  expect entries_of([history_file([])]) fails Mistake { line: 2, .. }
}

test "a misspelled text column is refused" {
  text = "date,ordinance,section,action,old_txt,new_text\n1987-06-15,1,5,amend,dogs,Dogs\n"
  expect parse(text) fails Mistake { line: 1, .. }
}

const blanks: List<Char> = [
  ' ', '\t', '\n', '\r', '\u{1f}', '\u{85}', '\u{a0}', '\u{ad}', '\u{200b}', '\u{200e}', '\u{2028}',
  '\u{3000}', '\u{fe0f}', '\u{feff}',
]

type Blank = Int where 0 <= it <= 13

test "a cell of whitespace and invisible characters is refused just as an empty one is" (
  fillings: [List<Blank>; 7],
) {
  row = each(
    "1987-06-15,1,5,amend,,,",
    "1987-06-15,1,5,amend,6,,",
    "1987-06-15,1,5,amend,,;,",
    "1987-06-15,1,5,amend,,,shall",
    "1987-06-15,1,5,renumber,,,",
    "1987-06-15,1,5,enact,,,",
    "1987-06-15,1,5,repeal,,,",
    "1987-06-15,1,,correct,,,",
    "1987-06-15,,5,correct,,,",
  )

  var cells = List<Text>()
  for at, cell in row.split(',').list() {
    filling = fillings[at].map(blank => "{blanks[blank]}").join("")
    cells.push(if cell.is_empty() { "\"{filling}\"" } else { cell })
  }

  expect mistake_in(() => entries_of([cells.join(",")])) == mistake_in(() => entries_of([row]))
}
