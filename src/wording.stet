// Tells a change of wording from a change of whitespace, letter case or punctuation.
import unicode

pub fn is_same_wording(old_text: Str, new_text: Str) -> Bool {
  wording(old_text) == wording(new_text)
}

// Returns what's left of a text without its whitespace, letter case and punctuation.
fn wording(text: Str) -> Text {
  var kept = ""
  for char in text.chars {
    if not is_spacing(char) and not is_punctuation(char) { kept.push_char(char) }
  }

  // Folding alone would keep the dotless i apart from its capital. The normal form makes an
  // accented letter the same whether it was typed as one character or two.
  unicode.nfd(unicode.fold_full(unicode.upper(unicode.nfd(kept))))
}

// Includes the invisible characters that word processors leave behind, such as soft hyphens.
fn is_spacing(char: Char) -> Bool { char.is_space() or unicode.is_default_ignorable(char) }

fn is_punctuation(char: Char) -> Bool {
  match char {
    '%' | '‰' => false  // Unicode calls these punctuation, but they're part of an amount.
    '`' | '´' => true   // Unicode calls these symbols, but old typescripts quote with them.
    else => unicode.category(char).label.starts_with("P")
  }
}
