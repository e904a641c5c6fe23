test "the ramp runs from cream to dark plum" {
  expect for_age(0, 50) == Color { red: 0xfd, green: 0xf3, blue: 0xbc }
  expect for_age(20, 50) == Color { red: 0xee, green: 0x81, blue: 0x49 }
  expect for_age(50, 50) == Color { red: 0x2e, green: 0x10, blue: 0x35 }
  expect for_age(9999, 50) == for_age(50, 50)
}

test "an older section is never lighter, and on a usual scale it's darker" {
  ancient = each(1, 2, 7, 50, 60, 100, 1000, 9999)
  for age in 0..ancient {
    (younger, older) = (for_age(age, ancient), for_age(age + 1, ancient))
    expect older.red <= younger.red and older.green <= younger.green and older.blue <= younger.blue
    expect older != younger or ancient > 100
  }
}

// The relative luminance of WCAG 2.
fn luminance(color: Color) -> F64 {
  [red, green, blue] = [color.red, color.green, color.blue].map(channel => {
    level = F64(channel) / 255.0
    if level <= 0.04045 { level / 12.92 } else { ((level + 0.055) / 1.055).pow(2.4) }
  }) else panic("a color has three channels")

  0.2126 * red + 0.7152 * green + 0.0722 * blue
}

test "a cell's age stands out from its color, by WCAG's contrast of 3 for large text" {
  for color in List.filled_by(10_000, age => for_age(age, 9999)) + [undated] {
    (cell, caption) = (luminance(color) + 0.05, luminance(ink_on(color)) + 0.05)
    expect max(cell, caption) / min(cell, caption) >= 3.0
  }
}
