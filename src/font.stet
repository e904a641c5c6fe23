// A bitmap font of capitals, digits and the punctuation that chapters' names use.
import unicode

pub const width = 5
pub const height = 7

// Returns one character for each that a reader sees, in capitals and without accents.
pub fn letters(text: Str) -> List<Char> {
  var drawn = List<Char>(), previous: Sign? = none
  for char in unicode.words(text).join(" ").chars {
    sign = Sign { typed: char, spelled: spell(char) }
    if sign.spelled.is_empty() { continue }
    if previous is some(left) and needs_gap(left, sign) { drawn.push(' ') }
    drawn.extend(sign.spelled)
    previous = sign
  }

  drawn
}

// One character of a text, and the letters that are drawn for it.
data Sign { typed: Char, spelled: List<Char> }

fn spell(char: Char) -> List<Char> {
  // Capitals come last, since a sign such as № is spelled out with a small letter.
  plain = unicode.upper(unicode.nfkd("{char}")).char_list()

  // A raised, lowered or circled digit would pass for an ordinary one.
  if plain.all(part => part.is_digit()) and not unicode.is_digit(char) { return ['?'] }
  plain.filter(part => unicode.char_width(part) > 0)
}

// Keeps the digits that spell out a sign, such as ½ or ⒈, from joining a number beside it.
fn needs_gap(left: Sign, right: Sign) -> Bool {
  if unicode.is_digit(left.typed) and unicode.is_digit(right.typed) { return false }
  do_digits_meet =
    left.spelled.last() is some('0'..='9') and right.spelled.first() is some('0'..='9')
  do_digits_meet
    or (is_fraction(left.typed) and is_number(right.typed))
    or (is_number(left.typed) and is_fraction(right.typed))
}

fn is_fraction(char: Char) -> Bool { char is '¼'..='¾' | '⅐'..='⅟' | '↉' }

fn is_number(char: Char) -> Bool { unicode.category(char) is :decimal_number | :other_number }

pub fn has_ink(letter: Char, x: Int, y: Int) -> Bool {
  require 0 <= x < width, 0 <= y < height

  glyph(letter)[y * (width + 1) + x] == '#'
}

// Each glyph is its rows from the top, with a space between them.
table glyph(letter: Char) -> Str {
  ' '                => "..... ..... ..... ..... ..... ..... ....."
  '0'                => ".###. #...# #...# #...# #...# #...# .###."
  '1'                => "..#.. .##.. ..#.. ..#.. ..#.. ..#.. .###."
  '2'                => ".###. #...# ....# ...#. ..#.. .#... #####"
  '3'                => ".###. #...# ....# ..##. ....# #...# .###."
  '4'                => "...#. ..##. .#.#. #..#. ##### ...#. ...#."
  '5'                => "##### #.... ####. ....# ....# #...# .###."
  '6'                => "..##. .#... #.... ####. #...# #...# .###."
  '7'                => "##### ....# ...#. ..#.. .#... .#... .#..."
  '8'                => ".###. #...# #...# .###. #...# #...# .###."
  '9'                => ".###. #...# #...# .#### ....# ...#. .##.."
  'A'                => ".###. #...# #...# ##### #...# #...# #...#"
  'B'                => "####. #...# #...# ####. #...# #...# ####."
  'C'                => ".###. #...# #.... #.... #.... #...# .###."
  'D'                => "####. #...# #...# #...# #...# #...# ####."
  'E'                => "##### #.... #.... ####. #.... #.... #####"
  'F'                => "##### #.... #.... ####. #.... #.... #...."
  'G'                => ".###. #...# #.... #.### #...# #...# .####"
  'H'                => "#...# #...# #...# ##### #...# #...# #...#"
  'I'                => ".###. ..#.. ..#.. ..#.. ..#.. ..#.. .###."
  'J'                => "..### ...#. ...#. ...#. ...#. #..#. .##.."
  'K'                => "#...# #..#. #.#.. ##... #.#.. #..#. #...#"
  'L'                => "#.... #.... #.... #.... #.... #.... #####"
  'M'                => "#...# ##.## #.#.# #.#.# #...# #...# #...#"
  'N'                => "#...# #...# ##..# #.#.# #..## #...# #...#"
  'O'                => ".###. #...# #...# #...# #...# #...# .###."
  'P'                => "####. #...# #...# ####. #.... #.... #...."
  'Q'                => ".###. #...# #...# #...# #.#.# #..#. .##.#"
  'R'                => "####. #...# #...# ####. #.#.. #..#. #...#"
  'S'                => ".#### #.... #.... .###. ....# ....# ####."
  'T'                => "##### ..#.. ..#.. ..#.. ..#.. ..#.. ..#.."
  'U'                => "#...# #...# #...# #...# #...# #...# .###."
  'V'                => "#...# #...# #...# #...# #...# .#.#. ..#.."
  'W'                => "#...# #...# #...# #.#.# #.#.# ##.## #...#"
  'X'                => "#...# #...# .#.#. ..#.. .#.#. #...# #...#"
  'Y'                => "#...# #...# .#.#. ..#.. ..#.. ..#.. ..#.."
  'Z'                => "##### ....# ...#. ..#.. .#... #.... #####"
  '.'                => "..... ..... ..... ..... ..... .##.. .##.."
  ','                => "..... ..... ..... ..... .##.. ..#.. .#..."
  ':'                => "..... .##.. .##.. ..... .##.. .##.. ....."
  ';'                => "..... .##.. .##.. ..... .##.. ..#.. .#..."
  '-' or '‐'..='—'   => "..... ..... ..... .###. ..... ..... ....."
  '\'' or '‘' or '’' => "..#.. ..#.. .#... ..... ..... ..... ....."
  '"' or '“' or '”'  => ".#.#. .#.#. ..... ..... ..... ..... ....."
  '(' or '['         => "...#. ..#.. .#... .#... .#... ..#.. ...#."
  ')' or ']'         => ".#... ..#.. ...#. ...#. ...#. ..#.. .#..."
  '/' or '\u{2044}'  => "....# ....# ...#. ..#.. .#... #.... #...."
  '&'                => ".##.. #..#. #.#.. .#... #.#.# #..#. .##.#"
  '+'                => "..... ..#.. ..#.. ##### ..#.. ..#.. ....."
  '§'                => ".#### #.... .###. #...# .###. ....# ####."
  '…'                => "..... ..... ..... ..... ..... ..... #.#.#"
  else               => ".###. #...# ....# ...#. ..#.. ..... ..#.."
}
