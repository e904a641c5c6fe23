import random
import server/scenarios { CommandResult, run_command }
import ./city { Bill, City }
import ./drawn { Row }
import ./helpers { date, entries_of, mistake_in }
import ./history
import ./main { Files, animals, animals_report, command, with_files }

const last_day = "9999-12-31"

fn replay_rows(rows: [Text], as_of: Str = last_day) -> Outcome {
  replay(Timeline(entries_of(rows)), date(as_of))
}

// The year of the last substantive amendment, for each of the numbers 1 to 3.
fn years_after(rows: [Text], as_of: Str = last_day) -> List<Int?> {
  outcome = replay_rows(rows, as_of)
  ["1", "2", "3"].map(number => outcome.last_amendment(number, date(as_of))?.date.year)
}

test "only the latest substantive amendment counts, wherever its row is" {
  expect years_after([
    "2020-01-01,5,1,correct,,teh,the",
    "1980-01-01,3,1,amend,,$5,$10",
    "2010-01-01,4,1,amend,,city clerk,City Clerk.",
    "1960-01-01,2,1,amend,,$1,$5",
    "1950-01-01,1,1,enact,,,",
    "1950-01-01,1,2,enact,,,",
    "2020-01-01,5,3,correct,,teh,the",
  ]) == [1980, 1950, none]
}

test "an amendment or an enactment counts from its date on, and not before" {
  rows: List<Text> = [
    "1950-01-01,1,1,enact,,,",
    "1990-06-15,2,1,amend,,may,shall",
    "1990-06-15,2,2,amend,,may,shall",
    "1990-06-15,2,3,enact,,,",
  ]

  expect years_after(rows, "1949-12-31") == [none, none, none]
  expect years_after(rows, "1990-06-14") == [1950, none, none]
  expect years_after(rows, each("1990-06-15", "1990-06-16")) == [1990, 1990, 1990]
}

test "a repealed section is dated just if no other pending row frees or fills its number" {
  (more_rows, years): (List<Text>, List<Int?>) = each(
    ([], [1950, 1960, none]),
    (["2030-01-01,9,1,amend,,may,shall"], [1950, 1960, none]),
    (["2027-01-07,8,1,renumber,2,,", "2027-01-07,8,2,renumber,1,,"], [1960, 1950, none]),
    (["2027-01-08,8,1,renumber,2,,", "2027-01-08,8,2,renumber,1,,"], [none, 1950, none]),
    (["2028-01-01,8,1,renumber,1,,"], [none, 1960, none]),
    (["2028-01-01,8,1,repeal,,Hens,", "2028-01-01,8,1,enact,,,Hens"], [none, 1960, none]),
    (["2031-01-01,10,1,enact,,,"], [none, 1960, none]),
    (["2031-01-01,10,2,renumber,1,,"], [1960, none, none]),
  )

  rows: List<Text> = [
    "1950-01-01,1,1,enact,,,", "1960-01-01,2,2,enact,,,", "2030-01-01,9,1,repeal,,,",
  ]
  expect years_after(rows + more_rows, "2027-01-07") == years
}

test "an ordinance can amend and move a section, and give its number to a new one" {
  expect years_after([
    "1950-01-01,1,1,enact,,,",
    "1960-01-01,2,2,enact,,,",
    "1990-01-01,3,1,enact,,,",
    "1990-01-01,3,1,renumber,2,,",
    "1990-01-01,3,2,renumber,3,,",
    "1990-01-01,3,2,amend,,may,shall",
  ]) == [1990, 1950, 1990]
}

test "a section that's older than the history inherits nothing from its new number" {
  expect years_after([
    "2000-01-01,1,2,amend,,may,shall",
    "2010-01-01,2,1,renumber,2,,",
    "2010-01-01,2,2,repeal,,,",
  ]) == [none, none, none]
}

test "ordinances of one day take effect in the order of their numbers" {
  (first, second) = each(("87-9", "87-10"), ("009", "Ord. 10"), ("12", "12-A"), ("A", "B"))
  expect years_after([
    "1950-01-01,1,1,enact,,,",
    "1987-01-01,{second},2,renumber,3,,",
    "1987-01-01,{first},1,renumber,2,,",
  ]) == [none, none, 1950]
}

test "ordinance 1,000 takes effect after ordinance 999" {
  expect years_after([
    "1950-01-01,1,1,enact,,,",
    "1950-01-01,1,2,enact,,,",
    "1987-01-01,999,1,renumber,2,,",
    "1987-01-01,999,2,renumber,1,,",
    "1987-01-01,\"1,000\",1,amend,,may,shall",
  ]) == [1987, 1950, none]
}

test "a history that contradicts itself is refused" {
  expect mistake_in(() => replay_rows(["1950-01-01,7,1,enact,,,", "1960-01-01,8,1,enact,,,"]))
    == "3: ordinance 8 assigns the number 1, which is still in use"
  expect mistake_in(() => replay_rows(["1960-01-01,8,1,renumber,2,,", "1950-01-01,7,2,enact,,,"]))
    == "2: ordinance 8 assigns the number 2, which is still in use"
  expect mistake_in(() => replay_rows([
    "1950-01-01,7,1,renumber,2,,", "1950-01-01,7,2,amend,,may,shall",
  ])) == "2: ordinance 7 assigns the number 2, which is still in use"
  expect mistake_in(() => replay_rows([
    "1950-01-01,7,1,renumber,2,,", "1960-01-01,8,1,amend,,may,shall",
  ])) == "3: ordinance 8 changes section 1, which has already been repealed or renumbered"
  expect mistake_in(() => replay_rows([
    "1950-01-01,7,1,renumber,2,,", "1950-01-01,7,1,renumber,3,,",
  ])) == "3: ordinance 7 changes section 1, which has already been repealed or renumbered"
}

test "re-enacting a section excuses no contradiction" {
  in_use = "assigns the number 1, which is still in use"
  given_up = "changes section 1, which has already been repealed or renumbered"
  (extra, line, problem) = each(
    ("1960-01-01,8,1,enact,,,No hens.", 4, in_use),
    ("1960-01-01,8,2,renumber,1,,", 4, in_use),
    ("1960-01-01,8,1,repeal,,No hens.,", 4, given_up),
    ("1960-01-01,8,1,renumber,2,,", 4, given_up),
    ("1950-01-01,7,1,repeal,,No hens.,", 2, given_up),
  )

  expect mistake_in(() => replay_rows([
    "1960-01-01,8,1,repeal,,No hens.,",
    "1960-01-01,8,1,enact,,,No hens.",
    extra,
  ])) == "{line}: ordinance 8 {problem}"
}

test "a record has its own section's rows, by ordinance and then in file order" {
  outcome = replay_rows([
    "1990-01-01,10,2,correct,,teh,the",
    "1990-01-01,9,1,renumber,2,,",
    "1990-01-01,9,1,enact,,,No bees.",
    "1990-01-01,9,1,amend,,by law,By-Law.",
    "1950-01-01,1,1,enact,,,No hens.",
    "2000-01-01,11,2,enact,,,NO HENS",
    "2000-01-01,11,2,amend,,may,shall",
    "2000-01-01,11,2,repeal,,No hens.,",
  ])

  expect outcome.record("1").map(event => (event.line, event.deed)) == [(4, :enacted)]
  expect outcome.record("2").map(event => (event.line, event.deed)) == [
    (6, :enacted),
    (3, :renumbered("2")),
    (5, :restyled),
    (2, :corrected),
    (7, :reenacted),
    (8, :amended),
  ]
  expect outcome.record("3").is_empty()
}

test "of several missing sections, an ordinance is refused first for one that it amends" {
  expect mistake_in(() => replay_rows([
    "1950-01-01,7,1,repeal,,,",
    "1950-01-01,7,2,repeal,,,",
    "1960-01-01,8,1,renumber,3,,",
    "1960-01-01,8,2,amend,,may,shall",
  ])) == "5: ordinance 8 changes section 2, which has already been repealed or renumbered"
}

test "the replay finds what the city knows, in any order of rows" (
  is_older: [Bool; city.numbers],
  bills: List<Bill>,
  seed: u64,
) {
  truth = City(is_older, bills, seed)
  outcome = replay(Timeline(history.parse(truth.history)), date(last_day))
  for number, section in truth.sections {
    known_dates = section?.dates else []
    eves = known_dates.map(day => day.plus_days(-1) else panic("the city starts in 1900"))
    for day in known_dates + eves + [date(last_day)] {
      expect outcome.last_amendment("{number}", day)?.date == section?.date_on(day)
    }

    match section {
      none => expect not outcome.register.has("{number}") and outcome.record("{number}").is_empty()
      some(known) => expect outcome.record("{number}") == known.record
    }
  }
}

test "a section that's repealed and re-enacted in the same words keeps its age" with scenarios {
  files = Files(animals.sections + "6 Animals,6.30,Hens\n6 Animals,6.40,Bees\n", [
    "1931-05-04,Ord. 12,6.10,enact,,,",
    "1931-05-04,Ord. 12,6.15,enact,,,",
    "1931-05-04,Ord. 12,6.40,enact,,,",
    "1960-02-01,Ord. 200,6.15,renumber,6.20,,",
    "2020-03-02,Ord. 900,6.20,enact,,,NO HORSE shall be left un-hitched",
    "2020-03-02,Ord. 900,6.20,repeal,,No horse shall be left unhitched.,",
    "2020-03-02,Ord. 900,6.10,repeal,,The fee is $1.,",
    "2020-03-02,Ord. 900,6.10,enact,,,The fee is $8.",
    "2020-03-02,Ord. 900,6.30,repeal,,No person shall keep a rooster.,",
    "2020-03-02,Ord. 900,6.30,enact,,,No person shall keep a rooster.",
    "2020-03-02,Ord. 900,6.40,repeal,,Two hives are allowed.,",
    "2020-03-02,Ord. 900,6.40,enact,,,Two hives are allowed.",
    "2020-03-02,Ord. 900,6.40,amend,,Two hives,Four hives",
  ])

  with_files(files, () => {
    stdout = animals_report(4, [
      "6.20  95 years  1931-05-04  Ord. 12 (as 6.15)  Hitching posts",
      "6.10   6 years  2020-03-02  Ord. 900           Dog licenses",
      "6.40   6 years  2020-03-02  Ord. 900           Bees",
      "undated: 6.30",
    ])
    expect run_command(command) == CommandResult { stdout }
  })
}

// The first two have the same wording, and the last two have none.
const texts: List<Text> = ["No hens.", "NO-HENS", "No bees.", "", " - "]

test "a repeal and an enactment keep a date just if they have one ordinance, number and wording" {
  (old_choice, new_choice) = (each(0..texts.size), each(0..texts.size))
  (day, ordinance, number) = each((1, 8, 1), (1, 8, 2), (1, 9, 1), (2, 8, 1))
  (origin, first_year) = each(("enact", some(1950)), ("correct", none))
  years = years_after([
    "1950-01-01,7,1,{origin},,,",
    "2020-01-0{day},{ordinance},{number},enact,,,{texts[new_choice]}",
    "2020-01-01,8,1,repeal,,{texts[old_choice]},",
  ])

  has_same_words = (old_choice, new_choice) is (0 | 1, 0 | 1) | (2, 2)
  continues = has_same_words and (day, ordinance, number) == (1, 8, 1)
  expect years[number - 1] == if continues { first_year } else { 2020 }
}

// With so few numbers and ordinances, most of these histories contradict themselves.
type Few = Int where 1 <= it <= 3

// Returns the dates that a history leaves, or the ordinance that it's refused at.
fn verdict_on(rows: [Text]) -> Text {
  outcome = replay_rows(rows) catch e {
    [_, ordinance, number, _, new_number, ..] =
      rows[e.line - 2].split(',').list() else panic("a row has seven cells")
    expect e.message.starts_with("ordinance {ordinance} ")
    expect [number, new_number].any(
      named => not named.is_empty() and e.message.contains(" {named},")
    )
    return "refused at {ordinance}"
  }

  amendments = ["1", "2", "3"].map(number => outcome.last_amendment(number, date(last_day)))
  amendments.map(found => if found is some(last) { "{last.date}" } else { "undated" }).join(", ")
}

test "any rows get one verdict in any order, and a refusal names a row that's at fault" (
  drawn_rows: List<Row<Few, Few>>,
  seed: u64,
) {
  // Ordinance 1 has a day to itself, and 2 and 3 share the next.
  var rows = drawn_rows.map(row => Row { ..row, is_later: row.name > 1 }.text("{row.name}"))
  verdict = verdict_on(rows)
  var rng = random.new(seed)
  rng.shuffle(edit rows)
  expect verdict_on(rows) == verdict
}
