test "any character has a whole glyph" {
  for code in 0..0x2100 {
    letter = Char.of(u32(code)) else panic("these are all characters")
    expect glyph(letter).words().map(row => row.size) == List.filled(height, width)
  }
}

test "digits and capitals can be told apart, but for O and 0" {
  distinct = "?123456789ABCDEFGHIJKLMNOPQRSTUVWXYZ".char_list()
  expect Set.of(distinct.map(letter => "{glyph(letter)}")).size == distinct.size
}

test "a name is set in capitals, on one line and without accents" {
  expect letters(" Cafés &\r\n piñatas") == "CAFES & PINATAS".char_list()
}

test "no character leaves a small letter in a name" {
  expect letters("№ 5, 1º") == "NO 5, 1O".char_list()
  for code in 0..0x20000 {
    char = Char.of(u32(code)) else continue
    expect not letters("{char}").any(letter => letter is 'a'..='z')
  }
}

test "a character that the font lacks is a question mark" {
  expect glyph(each('Ж', '@', '犬')) == glyph('?')
  expect glyph('?') == ".###. #...# ....# ...#. ..#.. ..... ..#.."
}
