test "whitespace, letter case and punctuation aren't wording" {
  expect is_same_wording("No dogs allowed.", "No  dogs\r\n\tallowed.")
  expect is_same_wording("right of way", "Right-of-Way")
  expect is_same_wording("side walk", "sidewalk")
  expect is_same_wording("the \"owner's\" lot - (a)", "the “owner’s” lot — [a];")
  expect is_same_wording("``vehicle''", "\"vehicle\"")
  expect is_same_wording("side\u{ad}walk\u{a0}café", "SIDEWALK CAFE\u{301}")
  expect is_same_wording("Straße", "STRASSE")
  expect is_same_wording("", " ... ")
}

test "the control characters that a word processor leaves behind aren't wording" {
  expect is_same_wording("side\u{1f}walk", "sidewalk")
  expect is_same_wording("right\u{1e}of\u{1e}way", "right-of-way")
  expect is_same_wording("the owner\u{92}s lot\u{7}", "the owner's lot")
}

test "words, digits, accents and symbols are wording" {
  expect not is_same_wording("shall", "may")
  expect not is_same_wording("shall park", "shall not park")
  expect not is_same_wording("owner or tenant", "tenant or owner")
  expect not is_same_wording("a fine of $50", "a fine of $500")
  expect not is_same_wording("a fee of $5", "a fee of 5")
  expect not is_same_wording("a fee of 5%", "a fee of 5")
  expect not is_same_wording("< 30 feet", "> 30 feet")
  expect not is_same_wording("10² feet", "102 feet")
  expect not is_same_wording("Pena Street", "Peña Street")
  expect not is_same_wording("", "Parking is free.")
}

test "no character differs from its capital or its small letter" {
  for code in 0..0x20000 {
    char = Char.of(u32(code)) else continue
    if unicode.upper_char(char) == char and unicode.lower_char(char) == char { continue }
    expect is_same_wording("{char}", unicode.upper("{char}"))
    expect is_same_wording("{char}", unicode.lower("{char}"))
  }
}

const fillers = " \t\r\n\u{a0}\u{2003}\u{200b}.,;:!?'\"()[]-/_*§¶–—…‘’“”«»"

test "no text is reworded by adding filler and changing case" (letters: List<(Char, u8?, Bool)>) {
  choices = fillers.char_list()
  var plain = "", restyled = ""
  for (letter, filler, is_capital) in letters {
    plain.push_char(letter)
    restyled.add(if is_capital { unicode.upper("{letter}") } else { unicode.lower("{letter}") })
    if filler is some(choice) { restyled.push_char(choices[Int(choice) % choices.size]) }
  }

  expect is_same_wording(plain, restyled)
}

fn chars_where(keep: fn(Char) -> Bool) -> List<Char> {
  var chars = List<Char>()
  for code in 0..0x20000 {
    if Char.of(u32(code)) is some(char) and keep(char) { chars.push(char) }
  }

  chars
}

const cased = chars_where(char => unicode.is_upper(char) or unicode.is_lower(char))
const accents = chars_where(char => char is '\u{300}'..='\u{36f}')
const all_fillers = chars_where(char => is_spacing(char) or is_punctuation(char))

fn pick(chars: [Char], choice: u16) -> Char { chars[Int(choice) % chars.size] }

data Letter { base: u16, accents: List<u16>, filler: u16?, is_capital: Bool }

test "no script's text is reworded by filler and case, or by how its accents are typed" (
  letters: List<Letter>,
) {
  var plain = "", restyled = ""
  for letter in letters {
    var typed = "{pick(cased, letter.base)}"
    for accent in letter.accents { typed.push_char(pick(accents, accent)) }
    plain.add(typed)
    restyled.add(if letter.is_capital { unicode.upper(typed) } else { unicode.lower(typed) })
    if letter.filler is some(filler) { restyled.push_char(pick(all_fillers, filler)) }
  }

  expect is_same_wording(plain, restyled)
  expect is_same_wording(plain, unicode.nfc(plain)) and is_same_wording(plain, unicode.nfd(plain))
}

test "an accent after an iota subscript doesn't keep a text apart from its capitals" {
  text = each("ᾳ\u{323}", "A\u{345}\u{34f}\u{300}")
  expect is_same_wording(text, unicode.upper(text))
  expect is_same_wording(text, unicode.nfd(text))
  expect not is_same_wording("άι", "αί")
}

test "an accented iota subscript matches capitals whose accent and iota are one character" {
  expect is_same_wording("ᾳ\u{301}", "Α\u{38a}")
}

test "no letter is reworded by changing its case and then how its accents are typed" {
  marks = each("", "\u{301}", "\u{323}\u{308}", "\u{345}\u{301}", "\u{301}\u{345}")
  for char in cased {
    typed = "{char}{marks}"
    for recased in [unicode.upper(typed), unicode.lower(typed)] {
      expect is_same_wording(typed, unicode.nfc(recased))
      expect is_same_wording(typed, unicode.nfd(recased))
    }
  }
}

test "no letter differs from any of its cases, in any language that Unicode has rules for" {
  accent = each("", "\u{301}", "\u{328}")
  for char in cased {
    for other in [unicode.lower_char(char), unicode.upper_char(char), unicode.title_char(char)] {
      expect is_same_wording("{char}{accent}", "{other}{accent}")
    }
  }

  // These are the rules for Turkish, Azeri and Lithuanian in SpecialCasing.txt.
  for (capital, small) in [("İ", "i"), ("I", "ı"), ("Ì", "i\u{307}\u{300}"), ("J", "j\u{307}")] {
    expect is_same_wording("{capital}{accent}", "{small}{accent}")
  }

  expect is_same_wording("Į\u{301}", "į\u{307}\u{301}")
}

test "Turkish is the same in capitals, where an i keeps its dot" {
  expect is_same_wording("şehir içi ulaşım", "ŞEHİR İÇİ ULAŞIM")
  expect is_same_wording("Sister city: İzmir", "SISTER CITY: İZMİR")
  expect not is_same_wording("Zary", "Żary")
}

test "a letter whose capital has an apostrophe is the same however that's typed" {
  expect is_same_wording("\u{149} boom", each("\u{2bc}N BOOM", "'n boom"))
}

test "no script's letters, digits or accents are dropped" {
  wordy = chars_where(char => unicode.category(char).label[0] is 'L' | 'M' | 'N' | 'S')
  lost =
    wordy.filter(char => is_same_wording("{char}", "") and not unicode.is_default_ignorable(char))
  expect lost == ['`', '´', '\u{2bc}', '\u{2044}', '\u{2212}']
}

test "one more letter or digit always rewords a text" (before: Text, after: Text) {
  added = each("a", "Z", "0", "é")
  expect not is_same_wording("{before}{after}", "{before}{added}{after}")
}

test "figures keep the punctuation that changes how they're read" {
  expect figures("Pay $1,000.50, or .5%, by 9:30.") == ["1000.50", ".5", "9:30"]
  expect figures("1/2 inch at -5, days 1-3, lots 1,2") == ["1/2", "-5", "1-3", "1,2"]
  expect figures("No figures.") == []
}

// Each piece of a text, as it's typed plainly and as it may be retyped.
table Piece  | plain: Str | retyped: Str {
  minus      | "-"        | "\u{2212}"
  slash      | "/"        | "\u{2044}"
  apostrophe | "'"        | "\u{2bc}"
  digit      | "5"        | "5"
  thousands  | ",000"     | ",000"
  letter     | "n"        | "n"
  space      | " "        | " "
}

test "a look-alike is its plain mark, anywhere in the wording or the figures" (
  pieces: List<(Piece, Bool)>,
) {
  plain = pieces.map(((piece, _)) => piece.plain).join("")
  mixed = pieces.map(((piece, is_retyped)) => if is_retyped { piece.retyped } else { piece.plain })
  retyped = mixed.join("")
  expect is_same_wording(plain, retyped) and has_wording(plain) == has_wording(retyped)
  expect figures(plain) == figures(retyped)
}
