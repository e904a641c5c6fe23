import ./helpers { date }

fn names_in_order(names: [Text]) -> List<Text> {
  entries = names.map(ordinance => Entry {
    line: 2,
    date: date("1987-01-01"),
    ordinance,
    number: "1",
    action: :correct,
  })

  Timeline(entries).rows.map(entry => entry.ordinance)
}

test "one day's ordinances go by their numbers, however those are padded" (
  numbers: List<(u8, u64)>,
) {
  width = each(1, 3, 25)
  names = numbers.map(((year, serial)) => "Ord. {year}-{serial.zero_pad(width)}")
  expect names_in_order(names)
    == numbers.sorted().map(((year, serial)) => "Ord. {year}-{serial.zero_pad(width)}")
}

test "one day's ordinances go by their numbers, with or without thousands commas" (
  serials: List<(u32, Bool)>,
) {
  names = serials.sorted().map(((serial, has_commas)) => {
    if has_commas { "Ord. {Int(serial).with_commas()}" } else { "Ord. {serial}" }
  })

  expect names_in_order(names.reversed()).map(name => name.replace(",", ""))
    == names.map(name => name.replace(",", ""))
}

test "a comma that doesn't mark thousands separates two numbers" {
  names: List<Text> = [",001", "2,30", "2, 300", "2,3000", "3", "No.,004"]
  expect names_in_order(names.reversed()) == names
}

test "a number can be zero, or too large for an integer" {
  names: List<Text> = ["é", "№ 000", "№ 1", "9".repeat(30), "1" + "0".repeat(30)]
  expect names_in_order(names.reversed()) == names
}
