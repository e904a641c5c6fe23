// Tells a change of wording from a change of whitespace, letter case or punctuation.
import unicode

pub fn is_same_wording(old_text: Str, new_text: Str) -> Bool {
  wording(old_text) == wording(new_text)
}

// Returns what's left of a text without its whitespace, letter case and punctuation.
fn wording(text: Str) -> Text {
  var kept = ""
  for char in text.chars {
    if not is_spacing(char) and not is_punctuation(char) { kept.push_char(char) }
  }

  // Folding alone would keep the dotless i apart from its capital. The normal form makes an
  // accented letter the same whether it was typed as one character or two.
  unicode.nfd(unicode.fold_full(unicode.upper(unicode.nfd(kept))))
}

// Includes the invisible characters that word processors leave behind, such as soft hyphens.
fn is_spacing(char: Char) -> Bool { char.is_space() or unicode.is_default_ignorable(char) }

fn is_punctuation(char: Char) -> Bool {
  match char {
    '%' | '‰' => false  // Unicode calls these punctuation, but they're part of an amount.
    '`' | '´' => true   // Unicode calls these symbols, but old typescripts quote with them.
    else => unicode.category(char).label.starts_with("P")
  }
}

// Returns the numbers in a text as they'd be read, such as 1.00, -5 and 1/2. A change of
// punctuation or whitespace can change these, while the wording stays the same.
pub fn figures(text: Str) -> List<Text> {
  chars = text.char_list()
  var kept = ""
  for at, char in chars {
    digits_ahead = leading_digits(chars[at + 1..])
    if char == ',' and digits_ahead == 3 { continue }  // 1,000 is 1000.
    is_in_figure = char.is_digit() or (digits_ahead > 0 and char is '.' | ',' | '/' | ':' | '-')
    kept.push_char(if is_in_figure { char } else { ' ' })
  }

  kept.words().map(figure => "{figure}")
}

// Counts no further than 4, which is enough to tell a group of thousands.
fn leading_digits(chars: [Char]) -> Int {
  ahead = chars.first_items(4)
  ahead.find_where(char => not char.is_digit()) else ahead.size
}
