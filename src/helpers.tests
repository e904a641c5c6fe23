// Helpers that several modules' tests share.
import time { Date }
import ./age { Years }
import ./events { Amendment }
import ./history { Entry }
import ./sheet { Mistake }
import ./survey { Age, Chapter, Section }

pub fn date(text: Str) -> Date { Date.parse(text) else panic("the test's date is valid") }

pub fn history_file(rows: [Text]) -> Text {
  var text = "date,ordinance,section,action,new_section,old_text,new_text\n"
  for row in rows { text.add("{row}\n") }
  text
}

pub fn entries_of(rows: [Text]) -> List<Entry> { history.parse(history_file(rows)) }

// Gives the line and the message that an input is refused with, or "none".
pub fn mistake_in<T: Owned>(attempt: fn() -> T fails Mistake) -> Text {
  _ = attempt() catch e { return "{e.line}: {e.message}" }
  "none"
}

// A chapter with just what the map shows: its name and its sections' ages.
pub fn chapter_of(name: Text, ages: [Years?]) -> Chapter {
  since = Amendment { date: date("1900-01-01"), ordinance: "1", number: "1" }
  sections = ages.map(age => Section {
    number: "1",
    heading: "",
    age: age.map(years => Age { years, since }),
  })

  Chapter { name, sections }
}
