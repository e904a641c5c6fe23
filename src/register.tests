import ./helpers { date }

const today = date("2027-01-07")

// Each section is amended by an ordinance that's named after the section's first number.
fn register_of(numbers: [Text]) -> Register {
  var register = Register.new()
  for number in numbers {
    register.add(number)
    ordinance = "of {number}"
    register.note(Event { date: date("1970-01-01"), ordinance, number, deed: :amended, line: 2 })
  }

  register
}

fn Register.ordinance_at(self, number: Str) -> Text? {
  events.last_amendment(@record(number), today)?.ordinance
}

fn move(from: Text, to: Text) -> Move { Move { from, to } }

test "a section takes its history to its new number, and leaves none behind" {
  var register = register_of(["1"])
  register.renumber([move("1", "2")])
  expect register.ordinance_at("2") == "of 1"
  expect not register.has("1")

  register.add("1")
  expect register.ordinance_at("1") is none
}

test "sections can swap numbers, or shift along by one" {
  var register = register_of(["1", "2", "3", "4"])
  register.renumber([move("1", "2"), move("2", "1"), move("3", "4"), move("4", "5")])
  expect register.ordinance_at("1") == "of 2"
  expect register.ordinance_at("2") == "of 1"
  expect not register.has("3")
  expect register.ordinance_at("4") == "of 3"
  expect register.ordinance_at("5") == "of 4"
}

test "a repeal hands over its section's record, and the number's next section gets none of it" {
  var register = register_of(["1"])
  register.add("2")
  expect register.repeal("1").map(event => event.ordinance) == ["of 1"]
  expect not register.has("1") and register.record("1").is_empty()
  if each(true, false) { register.renumber([move("2", "1")]) } else { register.add("1") }
  expect register.has("1") and register.ordinance_at("1") is none

  register.renumber([move("1", "3")])
  expect register.record("1").is_empty()
}

test "two sections can't have one number, nor one section two" {
  var register = register_of(["1", "2"])
  match each(0..4) {
    0 => expect register.add("2") fails :taken("2")
    1 => expect register.renumber([move("1", "2")]) fails :taken("2")
    2 => expect register.renumber([move("1", "3"), move("2", "3")]) fails :taken("3")
    else => expect register.renumber([move("1", "3"), move("1", "4")]) fails :vacant("1")
  }
}
