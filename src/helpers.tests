// Helpers that several modules' tests share.
import time { Date }

pub fn date(text: Str) -> Date { Date.parse(text) else panic("the test's date is valid") }

pub fn history_file(rows: [Str]) -> Text {
  var text = "date,ordinance,section,action,new_section,old_text,new_text\n"
  for row in rows { text.add("{row}\n") }
  text
}
