import ./helpers { date, entries_of }

// Each text is beside a number for its wording, which is 0 if it has none.
const texts: List<(Text, Int)> = [
  ("", 0),
  (" - ", 0),
  ("No hens.", 1),
  ("NO-HENS", 1),
  ("ᾳ\u{301}", 2),
  ("Α\u{38a}", 2),
]

type Choice = Int where 0 <= it <= 5

test "each doubtful enactment gets one warning, which has all of its doubts" (
  repealed: [Choice?; 4],
  enacted: Choice,
) {
  var rows: List<Text> = ["2020-01-01,7,0,enact,,,{texts[enacted].0}"]
  for number, choice in repealed {
    if choice is some(at) { rows.push("2020-01-01,7,{number},repeal,,{texts[at].0},") }
  }

  before = repealed.map(choice => choice.map(at => texts[at].1))
  after = texts[enacted].1
  is_uncompared = before[0] is some(own) and (own == 0 or after == 0)
  twin = if after == 0 or before[0] == after { none } else { before.find(after) }
  warnings = doubtful_enactments(entries_of(rows))
  expect warnings.size == if is_uncompared or twin is not none { 1 } else { 0 }
  for warning in warnings {
    expect warning.contains("without comparing") == is_uncompared
    expect warning.contains("renumbering") == (twin is not none)
    if twin is some(number) { expect warning.contains("wording of section {number} ") }
  }
}

test "a likely renumbering names a section that ends, rather than one that continues" {
  expect doubtful_enactments(entries_of([
    "2020-01-01,7,1,repeal,,Reserved.,",
    "2020-01-01,7,1,enact,,,Reserved.",
    "2020-01-01,7,2,repeal,,Reserved.,",
    "2020-01-01,7,3,enact,,,Reserved.",
  ]))
    == [
      "ordinance 7 enacts section 3 (line 5) with the wording of section 2 (line 4), which it "
        + "repeals, so this may be a renumbering",
    ]
}

test "no warning links the texts of two ordinances" {
  (ordinance, number) = (each("2020-01-01,8", "2020-01-02,7"), each(1, 2))
  text = each("", "No hens.")
  rows = ["2020-01-01,7,1,repeal,,{text},", "{ordinance},{number},enact,,,{text}"]
  expect doubtful_enactments(entries_of(rows)) == []
}

test "pending rows are counted, and the first in the file is named by the line that it starts on" {
  entries = entries_of([
    "1950-01-01,1,1,enact,,,\"No\nhens.\"",
    "2091-01-01,9,1,amend,,hens,\"hens\nor bees\"",
    "2027-01-07,7,1,correct,,,",
    "2027-01-08,8,2,repeal,,No bells.,",
    "2027-01-08,8,2,enact,,,No bells.",
  ])

  expect pending_rows(entries, date("2027-01-07"))
    == ["the history has 3 pending rows, dated after the as-of date, starting at line 4"]
  expect pending_rows(entries, date("2027-01-08"))
    == ["the history has 1 pending row, dated after the as-of date, starting at line 4"]
  expect pending_rows(entries, date("2091-01-01")) == []
}
