// The printed record of one section.
import time { Date }
import unicode
import ./display { one_line }
import ./events { Deed, Event }
import ./outcome { Outcome }
import ./pending { is_pending }
import ./survey { Chapter, Section }

pub fn text(section: Section, record: [Event], as_of: Date) -> Text {
  name = one_line("{section.number} {section.heading}")
  age = if section.age is some(known) { known.years.with_noun("year") } else { "undated" }
  "{name}: {age} as of {as_of}\n{lines_of(record, as_of)}"
}

fn lines_of(record: [Event], as_of: Date) -> Text {
  if record.is_empty() { return "  no history\n" }

  starred = events.find_dating(record, as_of)
  var rows = List<List<Text>>()
  for at, event in record {
    rows.push([
      "{if at == starred { "*" } else { " " }} {event.date}",
      one_line(event.ordinance),
      one_line(event.number),
      describe(event.deed) + if is_pending(event.date, as_of) { " (pending)" } else { "" },
      "line {event.line}",
    ])
  }

  unicode.format_table(rows, [])
}

fn describe(deed: Deed) -> Text {
  match deed {
    :enacted => "enacted"
    :amended => "amended"
    :restyled => "restyled"
    :corrected => "corrected"
    :renumbered(to) => "renumbered to {one_line(to)}"
    :reenacted => "re-enacted"
    :repealed => "repealed"
  }
}

// Says that no section has the number, and which had it before, since readers hold old citations.
pub fn unlisted(number: Str, chapters: [Chapter], outcome: Outcome) -> Text {
  holders = chapters
    .flat_map(chapter => chapter.sections.map(section => section.number))
    .filter(listed => outcome.record(listed).any(event => event.number == number))
  message = "section {number} isn't listed"
  one_line(match holders {
    [] => message
    [holder] => "{message}, but section {holder} formerly had that number"
    else => "{message}, but sections {holders.join(", ")} formerly had that number"
  })
}
