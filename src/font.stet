// A bitmap font of capitals, digits and the punctuation that chapters' names use.
import unicode

pub const width = 5
pub const height = 7

// Returns one character for each that a reader sees, in capitals and without accents.
pub fn letters(text: Str) -> List<Char> {
  // Capitals come last, since a sign such as № is spelled out with a small letter.
  plain = unicode.upper(unicode.nfkd(unicode.words(text).join(" ")))
  plain.char_list().filter(char => unicode.char_width(char) > 0)
}

pub fn has_ink(letter: Char, x: Int, y: Int) -> Bool {
  require 0 <= x < width, 0 <= y < height

  glyph(letter)[y * (width + 1) + x] == '#'
}

// Each glyph is its rows from the top, with a space between them.
table glyph(letter: Char) -> Str {
  ' '                => "..... ..... ..... ..... ..... ..... ....."
  '0'                => ".###. #...# #...# #...# #...# #...# .###."
  '1'                => "..#.. .##.. ..#.. ..#.. ..#.. ..#.. .###."
  '2'                => ".###. #...# ....# ...#. ..#.. .#... #####"
  '3'                => ".###. #...# ....# ..##. ....# #...# .###."
  '4'                => "...#. ..##. .#.#. #..#. ##### ...#. ...#."
  '5'                => "##### #.... ####. ....# ....# #...# .###."
  '6'                => "..##. .#... #.... ####. #...# #...# .###."
  '7'                => "##### ....# ...#. ..#.. .#... .#... .#..."
  '8'                => ".###. #...# #...# .###. #...# #...# .###."
  '9'                => ".###. #...# #...# .#### ....# ...#. .##.."
  'A'                => ".###. #...# #...# ##### #...# #...# #...#"
  'B'                => "####. #...# #...# ####. #...# #...# ####."
  'C'                => ".###. #...# #.... #.... #.... #...# .###."
  'D'                => "####. #...# #...# #...# #...# #...# ####."
  'E'                => "##### #.... #.... ####. #.... #.... #####"
  'F'                => "##### #.... #.... ####. #.... #.... #...."
  'G'                => ".###. #...# #.... #.### #...# #...# .####"
  'H'                => "#...# #...# #...# ##### #...# #...# #...#"
  'I'                => ".###. ..#.. ..#.. ..#.. ..#.. ..#.. .###."
  'J'                => "..### ...#. ...#. ...#. ...#. #..#. .##.."
  'K'                => "#...# #..#. #.#.. ##... #.#.. #..#. #...#"
  'L'                => "#.... #.... #.... #.... #.... #.... #####"
  'M'                => "#...# ##.## #.#.# #.#.# #...# #...# #...#"
  'N'                => "#...# #...# ##..# #.#.# #..## #...# #...#"
  'O'                => ".###. #...# #...# #...# #...# #...# .###."
  'P'                => "####. #...# #...# ####. #.... #.... #...."
  'Q'                => ".###. #...# #...# #...# #.#.# #..#. .##.#"
  'R'                => "####. #...# #...# ####. #.#.. #..#. #...#"
  'S'                => ".#### #.... #.... .###. ....# ....# ####."
  'T'                => "##### ..#.. ..#.. ..#.. ..#.. ..#.. ..#.."
  'U'                => "#...# #...# #...# #...# #...# #...# .###."
  'V'                => "#...# #...# #...# #...# #...# .#.#. ..#.."
  'W'                => "#...# #...# #...# #.#.# #.#.# ##.## #...#"
  'X'                => "#...# #...# .#.#. ..#.. .#.#. #...# #...#"
  'Y'                => "#...# #...# .#.#. ..#.. ..#.. ..#.. ..#.."
  'Z'                => "##### ....# ...#. ..#.. .#... #.... #####"
  '.'                => "..... ..... ..... ..... ..... .##.. .##.."
  ','                => "..... ..... ..... ..... .##.. ..#.. .#..."
  ':'                => "..... .##.. .##.. ..... .##.. .##.. ....."
  ';'                => "..... .##.. .##.. ..... .##.. ..#.. .#..."
  '-' or '‐'..='—'   => "..... ..... ..... .###. ..... ..... ....."
  '\'' or '‘' or '’' => "..#.. ..#.. .#... ..... ..... ..... ....."
  '"' or '“' or '”'  => ".#.#. .#.#. ..... ..... ..... ..... ....."
  '(' or '['         => "...#. ..#.. .#... .#... .#... ..#.. ...#."
  ')' or ']'         => ".#... ..#.. ...#. ...#. ...#. ..#.. .#..."
  '/' or '\u{2044}'  => "....# ....# ...#. ..#.. .#... #.... #...."
  '&'                => ".##.. #..#. #.#.. .#... #.#.# #..#. .##.#"
  '+'                => "..... ..#.. ..#.. ##### ..#.. ..#.. ....."
  '§'                => ".#### #.... .###. #...# .###. ....# ####."
  '…'                => "..... ..... ..... ..... ..... ..... #.#.#"
  else               => ".###. #...# ....# ...#. ..#.. ..... ..#.."
}
