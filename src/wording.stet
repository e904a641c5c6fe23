// Tells a change of wording from a change of whitespace, letter case or punctuation.
import unicode

pub fn is_same_wording(old_text: Str, new_text: Str) -> Bool {
  spec before = without_filler(old_text)
  spec after = without_filler(new_text)

  // Whitespace and punctuation never count, and nor does a change that vanishes in capitals.
  claim if before == after { result }
  claim if unicode.upper(strip_filler(old_text)) == unicode.upper(strip_filler(new_text)) { result }

  // If the rest is ASCII, any change but one of letter case counts.
  claim if is_ascii(before) and is_ascii(after) { result == differ_only_in_case(before, after) }

  (old_rest, new_rest) = (strip_filler(old_text), strip_filler(new_text))

  // Decomposing moves an accent past a Greek iota subscript, but not past the capital iota that the
  // subscript becomes. So the texts are compared both as they were typed and decomposed.
  normalize(old_rest) == normalize(new_rest)
    or normalize(unicode.nfd(old_rest)) == normalize(unicode.nfd(new_rest))
}

// For finding a wording among many: two texts have the same wording just if they share a key.
pub type Key = as_typed(Text) | decomposed(Text)

pub fn keys(text: Str) -> [Key; 2] {
  rest = strip_filler(text)
  [:as_typed(normalize(rest)), :decomposed(normalize(unicode.nfd(rest)))]
}

pub proof fn keys_match_the_same_wording(a: Str, b: Str) {
  claim is_same_wording(a, b) == (keys(a)[0] == keys(b)[0] or keys(a)[1] == keys(b)[1])
}

// Whether an enacted text is a repealed one in the same words. Texts with no wording match nothing.
pub fn is_restatement(old_text: Str, new_text: Str) -> Bool {
  claim if without_filler(old_text).size == 0 or without_filler(new_text).size == 0 {
    not result
  } else {
    result == is_same_wording(old_text, new_text)
  }

  has_wording(old_text) and has_wording(new_text) and is_same_wording(old_text, new_text)
}

// Whether the text has anything but whitespace and punctuation.
pub fn has_wording(text: Str) -> Bool {
  claim result == (without_filler(text).size > 0)

  not strip_filler(text).is_empty()
}

// The UTF-8 of a text's characters, apart from its whitespace and punctuation.
spec fn without_filler(text: Str) -> [u8] { kept_bytes(text.chars.remaining()) }

spec fn kept_bytes(chars: [Char]) -> [u8] {
  chars.flat_map(char => if is_filler(char) { [] } else { "{char}".bytes })
}

// Whitespace or punctuation, as NOTES.md defines them.
spec fn is_filler(char: Char) -> Bool {
  char.is_space()
    or unicode.is_default_ignorable(char)
    or unicode.category(char) is :control
    or char is '`' | '´' | '\u{2212}' | '\u{2044}' | '\u{2bc}'
    or (char is not '%' | '‰'
      and unicode.category(char) is :connector_punctuation | :dash_punctuation | :open_punctuation
        | :close_punctuation | :initial_punctuation | :final_punctuation | :other_punctuation)
}

// Of ASCII, just these are dropped. So a letter, a digit or a sign such as $ or < never is.
pub proof fn ascii_filler_is_exactly(char: Char) {
  require Int(char) < 128

  claim is_filler(char)
    == (char is '\u{0}'..=' ' | '\u{7f}' | '!' | '"' | '#' | '&' | '\'' | '(' | ')' | '*' | ','
      | '-' | '.' | '/' | ':' | ';' | '?' | '@' | '[' | '\\' | ']' | '_' | '`' | '{' | '}')
}

spec fn is_ascii(text: [u8]) -> Bool {
  every byte in text { byte < 128 }
}

spec fn differ_only_in_case(a: [u8], b: [u8]) -> Bool {
  a.size == b.size and every i in 0..a.size { a[i].lower_ascii() == b[i].lower_ascii() }
}

fn strip_filler(text: Str) -> Text {
  claim result.bytes == without_filler(text)

  var kept = ""
  for char in text.chars {
    invariant kept.bytes + kept_bytes(_rest.chars.remaining()) == without_filler(text)

    if not is_spacing(char) and not is_punctuation(char) { kept.push_char(char) }
  }

  kept
}

// Folding alone would keep the dotless i apart from its capital.
fn fold_case(text: Str) -> Text {
  claim if is_ascii(text) { is_lower_case_of(result, text) }

  unicode.fold_full(unicode.upper(text))
}

// Also makes an accented letter the same whether it was typed as one character or two.
fn normalize(text: Str) -> Text {
  claim if is_ascii(text) { is_lower_case_of(result, text) }

  drop_case_marks(unicode.nfd(fold_case(text)))
}

// In Turkish the capital of i is İ, and Lithuanian adds a dot to a small i or j that has an accent.
// The capital of ŉ is ʼN, whose apostrophe is punctuation.
// `text` is in small letters, with each accent as a character of its own.
fn drop_case_marks(text: Str) -> Text {
  claim if is_ascii(text) { result == text }

  if text.is_ascii() { return text }
  var kept = "", has_own_dot = false
  for char in text.chars {
    if unicode.category(char) is not :nonspacing_mark { has_own_dot = char is 'i' | 'j' }
    if not (has_own_dot and char == '\u{307}') and char != '\u{2bc}' { kept.push_char(char) }
  }

  kept
}

spec fn is_lower_case_of(lower: [u8], text: [u8]) -> Bool {
  lower.size == text.size and every i in 0..text.size { lower[i] == text[i].lower_ascii() }
}

// Includes the invisible characters that word processors leave behind, such as soft hyphens.
pub fn is_spacing(char: Char) -> Bool {
  char.is_space() or unicode.is_default_ignorable(char) or unicode.category(char) is :control
}

fn is_punctuation(char: Char) -> Bool {
  claim is_spacing(char) or result == is_filler(char)

  match plain_form(char) {
    '%' | '‰' => false  // Unicode calls these punctuation, but they're part of an amount.
    '`' | '´' => true   // Unicode calls these symbols, but old typescripts quote with them.
    other => unicode.category(other).label.starts_with("P")
  }
}

// Unicode calls these two symbols and a letter, but typesetters use them for plain marks.
table plain_form(char: Char) -> Char {
  '\u{2212}' => '-'   // minus sign
  '\u{2044}' => '/'   // fraction slash
  '\u{2bc}'  => '\''  // modifier letter apostrophe
  else       => char
}

// Returns the numbers in a text as they'd be read, such as 1.00, -5 and 1/2. A change of
// punctuation or whitespace can change these, while the wording stays the same.
pub fn figures(text: Str) -> List<Text> {
  chars = text.char_list()
  var kept = ""
  for at, typed in chars {
    char = plain_form(typed)
    digits_ahead = leading_digits(chars[at + 1..])
    if char == ',' and digits_ahead == 3 { continue }  // 1,000 is 1000.
    is_in_figure = char.is_digit() or (digits_ahead > 0 and char is '.' | ',' | '/' | ':' | '-')
    kept.push_char(if is_in_figure { char } else { ' ' })
  }

  kept.words().map(figure => "{figure}")
}

// Counts no further than 4, which is enough to tell a group of thousands.
fn leading_digits(chars: [Char]) -> Int {
  ahead = chars.first_items(4)
  ahead.find_where(char => not char.is_digit()) else ahead.size
}
