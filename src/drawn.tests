// A history row for generated tests. Each test chooses how many ordinances and numbers to draw
// from, and has few of them so that rows often meet.
pub type Act<Number> =
  | enact(has_text: Bool)
  | amend
  | correct
  | renumber(to: Number)
  | repeal(has_text: Bool)

// `name` stands for the ordinance's name, which the test spells as it likes.
pub data Row<Name, Number: Plain + Shown> {
  is_later: Bool,
  name: Name,
  number: Number,
  act: Act<Number>,
}

pub fn Row.day(self) -> Str {
  if @is_later { "2020-01-02" } else { "2020-01-01" }
}

// The row's `section`, and then its `new_section` if it has one.
pub fn Row.numbers(self) -> List<Number> {
  if @act is :renumber(to) { [@number, to] } else { [@number] }
}

pub fn Row.text(self, ordinance: Str) -> Text {
  cells = match @act {
    :enact(has_text) => if has_text { "enact,,,No hens." } else { "enact,,," }
    :amend => "amend,,may,shall"
    :correct => "correct,,,"
    :renumber(to) => "renumber,{to},,"
    :repeal(has_text) => if has_text { "repeal,,No hens.," } else { "repeal,,," }
  }

  "{@day()},{ordinance},{@number},{cells}"
}
