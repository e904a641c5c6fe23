test "the ramp runs from cream to dark plum" {
  expect for_age(0, 50) == Color { red: 0xfd, green: 0xf3, blue: 0xbc }
  expect for_age(20, 50) == Color { red: 0xee, green: 0x81, blue: 0x49 }
  expect for_age(50, 50) == Color { red: 0x2e, green: 0x10, blue: 0x35 }
  expect for_age(9999, 50) == for_age(50, 50)
}

test "an older section is never lighter, and on a usual scale it's darker" {
  ancient = each(1, 2, 7, 50, 60, 100, 1000, 9999)
  for age in 0..ancient {
    (younger, older) = (for_age(age, ancient), for_age(age + 1, ancient))
    expect older.red <= younger.red and older.green <= younger.green and older.blue <= younger.blue
    expect older != younger or ancient > 100
  }
}
