test "any character has a whole glyph" {
  for code in 0..0x2100 {
    letter = Char.of(u32(code)) else panic("these are all characters")
    expect glyph(letter).words().map(row => row.size) == List.filled(height, width)
  }
}

test "digits and capitals can be told apart, but for O and 0" {
  distinct = "?123456789ABCDEFGHIJKLMNOPQRSTUVWXYZ".char_list()
  expect Set.of(distinct.map(letter => "{glyph(letter)}")).size == distinct.size
}

test "a name is set in capitals, on one line and without accents" {
  expect letters(" Cafés &\r\n piñatas") == "CAFES & PINATAS".char_list()
}

test "no character leaves a small letter in a name" {
  expect letters("№ 5, 1º") == "NO 5, 1O".char_list()
  for code in 0..0x20000 {
    char = Char.of(u32(code)) else continue
    expect not letters("{char}").any(letter => letter is 'a'..='z')
  }
}

test "a character that the font lacks is a question mark" {
  expect glyph(each('Ж', '@', '犬')) == glyph('?')
  expect glyph('?') == ".###. #...# ....# ...#. ..#.. ..... ..#.."
}

test "only a digit ever adds to the digits beside it" {
  for code in 0..0x20000 {
    char = Char.of(u32(code)) else continue
    [_, after, ..] = letters("7{char}7") else panic("both sevens are drawn")
    [.., before, _] = letters("7{char}7") else panic("both sevens are drawn")
    if after.is_digit() or before.is_digit() {
      expect unicode.is_digit(char) or letters("{char}").is_empty()
    }
  }
}

// Each piece of a name is beside what's drawn for it.
table Piece   | typed: Str | drawn: Str    | is_number: Bool | is_fraction: Bool {
  digit       | "2"        | "2"           | true            | false
  wide_digit  | "２"       | "2"           | true            | false
  half        | "½"        | "1\u{2044}2"  | true            | true
  tenth       | "⅒"        | "1\u{2044}10" | true            | true
  raised      | "¹"        | "?"           | true            | false
  lowered     | "₂"        | "?"           | true            | false
  circled     | "③"        | "?"           | true            | false
  circled_ten | "⑩"        | "?"           | true            | false
  letter      | "é"        | "E"           | false           | false
  slash       | "\u{2044}" | "\u{2044}"    | false           | false
  gap         | ". ("      | ". ("         | false           | false
  invisible   | "\u{200b}" | ""            | false           | false
}

test "a fraction is set off from just the digits and fractions beside it" (pieces: List<Piece>) {
  visible = pieces.filter(piece => piece is not :invisible)
  var expected = ""
  for at, piece in visible {
    if visible.get(at - 1) is some(last) and last.is_number and piece.is_number {
      if last.is_fraction or piece.is_fraction { expected.add(" ") }
    }

    expected.add(piece.drawn)
  }

  expect letters(pieces.map(piece => piece.typed).join("")) == expected.char_list()
}
