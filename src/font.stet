// A bitmap font of capitals, digits and the punctuation that chapters' names use.
import unicode

pub const width = 5
pub const height = 7

// Returns one character for each that a reader sees, in capitals and without accents.
pub fn letters(text: Str) -> List<Char> {
  var drawn = List<Char>(), previous = ' '
  for char in unicode.words(text).join(" ").chars {
    spelled = spell(char)
    first = spelled.first() else continue
    do_digits_meet = first.is_digit() and drawn.last() is some(last) and last.is_digit()
    if needs_gap(previous, char, do_digits_meet) { drawn.push(' ') }
    drawn.extend(spelled)
    previous = char
  }

  drawn
}

fn spell(char: Char) -> List<Char> {
  // Capitals come last, since a sign such as № is spelled out with a small letter.
  plain = unicode.upper(unicode.nfkd("{char}")).char_list()

  // A raised, lowered or circled digit would pass for an ordinary one.
  if plain.all(part => part.is_digit()) and not unicode.is_digit(char) { return ['?'] }
  plain.filter(part => unicode.char_width(part) > 0)
}

// Keeps the digits that spell out a sign, such as ½ or ⒈, from joining a number beside it.
fn needs_gap(left: Char, right: Char, do_digits_meet: Bool) -> Bool {
  if unicode.is_digit(left) and unicode.is_digit(right) { return false }
  do_digits_meet
    or (is_fraction(left) and is_number(right))
    or (is_number(left) and is_fraction(right))
}

fn is_fraction(char: Char) -> Bool { char is '¼'..='¾' | '⅐'..='⅟' | '↉' }

fn is_number(char: Char) -> Bool { unicode.category(char) is :decimal_number | :other_number }

pub fn has_ink(letter: Char, x: Int, y: Int) -> Bool {
  require 0 <= x < width, 0 <= y < height

  glyph(letter)[y * (width + 1) + x] == '#'
}

// Each glyph is its rows from the top, with a space between them.
table glyph(letter: Char) -> Str {
  ' '                => "..... ..... ..... ..... ..... ..... ....."
  '0'                => ".###. #...# #...# #...# #...# #...# .###."
  '1'                => "..#.. .##.. ..#.. ..#.. ..#.. ..#.. .###."
  '2'                => ".###. #...# ....# ...#. ..#.. .#... #####"
  '3'                => ".###. #...# ....# ..##. ....# #...# .###."
  '4'                => "...#. ..##. .#.#. #..#. ##### ...#. ...#."
  '5'                => "##### #.... ####. ....# ....# #...# .###."
  '6'                => "..##. .#... #.... ####. #...# #...# .###."
  '7'                => "##### ....# ...#. ..#.. .#... .#... .#..."
  '8'                => ".###. #...# #...# .###. #...# #...# .###."
  '9'                => ".###. #...# #...# .#### ....# ...#. .##.."
  'A'                => ".###. #...# #...# ##### #...# #...# #...#"
  'B'                => "####. #...# #...# ####. #...# #...# ####."
  'C'                => ".###. #...# #.... #.... #.... #...# .###."
  'D'                => "####. #...# #...# #...# #...# #...# ####."
  'E'                => "##### #.... #.... ####. #.... #.... #####"
  'F'                => "##### #.... #.... ####. #.... #.... #...."
  'G'                => ".###. #...# #.... #.### #...# #...# .####"
  'H'                => "#...# #...# #...# ##### #...# #...# #...#"
  'I'                => ".###. ..#.. ..#.. ..#.. ..#.. ..#.. .###."
  'J'                => "..### ...#. ...#. ...#. ...#. #..#. .##.."
  'K'                => "#...# #..#. #.#.. ##... #.#.. #..#. #...#"
  'L'                => "#.... #.... #.... #.... #.... #.... #####"
  'M'                => "#...# ##.## #.#.# #.#.# #...# #...# #...#"
  'N'                => "#...# #...# ##..# #.#.# #..## #...# #...#"
  'O'                => ".###. #...# #...# #...# #...# #...# .###."
  'P'                => "####. #...# #...# ####. #.... #.... #...."
  'Q'                => ".###. #...# #...# #...# #.#.# #..#. .##.#"
  'R'                => "####. #...# #...# ####. #.#.. #..#. #...#"
  'S'                => ".#### #.... #.... .###. ....# ....# ####."
  'T'                => "##### ..#.. ..#.. ..#.. ..#.. ..#.. ..#.."
  'U'                => "#...# #...# #...# #...# #...# #...# .###."
  'V'                => "#...# #...# #...# #...# #...# .#.#. ..#.."
  'W'                => "#...# #...# #...# #.#.# #.#.# ##.## #...#"
  'X'                => "#...# #...# .#.#. ..#.. .#.#. #...# #...#"
  'Y'                => "#...# #...# .#.#. ..#.. ..#.. ..#.. ..#.."
  'Z'                => "##### ....# ...#. ..#.. .#... #.... #####"
  '.'                => "..... ..... ..... ..... ..... .##.. .##.."
  ','                => "..... ..... ..... ..... .##.. ..#.. .#..."
  ':'                => "..... .##.. .##.. ..... .##.. .##.. ....."
  ';'                => "..... .##.. .##.. ..... .##.. ..#.. .#..."
  '-' or '‐'..='—'   => "..... ..... ..... .###. ..... ..... ....."
  '\'' or '‘' or '’' => "..#.. ..#.. .#... ..... ..... ..... ....."
  '"' or '“' or '”'  => ".#.#. .#.#. ..... ..... ..... ..... ....."
  '(' or '['         => "...#. ..#.. .#... .#... .#... ..#.. ...#."
  ')' or ']'         => ".#... ..#.. ...#. ...#. ...#. ..#.. .#..."
  '/' or '\u{2044}'  => "....# ....# ...#. ..#.. .#... #.... #...."
  '&'                => ".##.. #..#. #.#.. .#... #.#.# #..#. .##.#"
  '+'                => "..... ..#.. ..#.. ##### ..#.. ..#.. ....."
  '§'                => ".#### #.... .###. #...# .###. ....# ####."
  '…'                => "..... ..... ..... ..... ..... ..... #.#.#"
  else               => ".###. #...# ....# ...#. ..#.. ..... ..#.."
}
