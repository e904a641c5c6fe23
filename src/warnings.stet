// Things in the input that are allowed, but may mean that an age is wrong.
import time { Date }
import ./chronology { Timeline }
import ./code { Chapter }
import ./history { Entry }
import ./outcome { Outcome }
import ./pending { is_pending }
import ./steps
import ./wording

// Gives one warning for all the rows that are pending, since a year may be mistyped.
pub fn pending_rows(entries: [Entry], as_of: Date) -> List<Text> {
  first = entries.first_where(entry => is_pending(entry.date, as_of)) else return []
  count = entries.count(entry => is_pending(entry.date, as_of))
  rows = if count == 1 { "row" } else { "rows" }
  [
    "the history has {count} pending {rows}, dated after the as-of date, starting at line {first.line}",
  ]
}

// Finds the amendments that don't count, although their punctuation changes a number.
pub fn changed_figures(entries: [Entry]) -> List<Text> {
  var warnings = List<Text>()
  for entry in entries {
    :amend(old_text, new_text) = entry.action else continue
    if entry.action.is_substantive() { continue }
    if changed_figure(entry, old_text, new_text) is some(warning) { warnings.push(warning) }
  }

  warnings
}

fn changed_figure(entry: Entry, old_text: Str, new_text: Str) -> Text? {
  if wording.figures(old_text) == wording.figures(new_text) { return none }
  "ordinance {entry.ordinance} (line {entry.line}) may change a number in section "
    + "{entry.number}, but only by punctuation or spacing, so it isn't counted"
}

// A `repeal` or an `enact` row, and its text.
data Passage { row: read Entry, text: Str }

// Finds the enactments that may be wrong to reset an age, or to keep one. Each gets one warning.
// The ordinances go by their first repeal or enactment in the file.
pub fn doubtful_enactments(timeline: Timeline) -> List<Text> {
  var found = List<(Int, List<Text>)>()
  for ordinance in timeline.ordinances() {
    first = ordinance.first_where(row => row.action is :enact(_) | :repeal(_)) else continue
    warnings = doubts_about(ordinance)
    if not warnings.is_empty() { found.push((first.line, warnings)) }
  }

  found.sort_by(((line, _)) => line)
  found.flat_map(((_, warnings)) => warnings)
}

// The warnings about sections that are re-enacted come before those about new ones.
fn doubts_about(ordinance: [Entry]) -> List<Text> {
  var repealed = Map<Text, Passage>(), enacted = List<Passage>()
  for row in ordinance {
    if row.action is :repeal(text) { repealed[row.number] = Passage { row, text } }
    if row.action is :enact(text) { enacted.push(Passage { row, text }) }
  }

  if repealed.is_empty() or enacted.is_empty() { return [] }

  reenacted = steps.reenacted_numbers(ordinance)
  var warnings = List<Text>(), new_sections = List<Passage>()
  for section in enacted {
    if reenacted.has(section.row.number) {
      earlier = repealed.get(section.row.number) else panic("a re-enacted section is repealed")
      if changed_figure(section.row, earlier.text, section.text) is some(warning) {
        warnings.push(warning)
      }
    } else {
      new_sections.push(section)
    }
  }

  if new_sections.is_empty() { return warnings }

  by_wording = index_by_wording(repealed.values(), reenacted)
  for section in new_sections {
    var doubts = List<Text>()
    if repealed.get(section.row.number) is some(earlier) {
      if uncompared(earlier, section) is some(doubt) { doubts.push(doubt) }
    }

    if renumbered(by_wording, section) is some(doubt) { doubts.push(doubt) }
    if not doubts.is_empty() { warnings.push(doubts.join("; ")) }
  }

  warnings
}

// Of several with one wording, a section that ends is likelier to have moved than one that stays.
fn index_by_wording(repealed: [Passage], reenacted: Set<Text>) -> Map<wording.Key, Passage> {
  var by_wording = Map<wording.Key, Passage>()
  for earlier in repealed.sorted_by(earlier => reenacted.has(earlier.row.number)) {
    if not wording.has_wording(earlier.text) { continue }
    for key in wording.keys(earlier.text) { _ = by_wording.get_or_insert(key, earlier) }
  }

  by_wording
}

fn renumbered(by_wording: Map<wording.Key, Passage>, section: Passage) -> Text? {
  [twin, ..] = wording.keys(section.text).filter_map(key => by_wording.get(key)) else return none
  "ordinance {section.row.ordinance} enacts section {section.row.number} (line "
    + "{section.row.line}) with the wording of section {twin.row.number} (line {twin.row.line}), "
    + "which it repeals, so this may be a renumbering"
}

fn uncompared(earlier: Passage, section: Passage) -> Text? {
  if wording.has_wording(earlier.text) and wording.has_wording(section.text) { return none }
  "ordinance {section.row.ordinance} repeals section {section.row.number} (line "
    + "{earlier.row.line}) and enacts it again (line {section.row.line}), but a text is missing, "
    + "so its age was reset without comparing them"
}

// Finds where the two files disagree, as they do after a mistyped number or a missing renumbering.
pub fn unmatched_numbers(chapters: [Chapter], outcome: Outcome) -> List<Text> {
  listed = Set.of(chapters.flat_map(chapter => chapter.sections.map(section => section.number)))
  var warnings = List<Text>()
  for number in outcome.numbers_used {
    if outcome.awaiting_repeal.has(number) { continue }  // It can be listed or left out.
    is_in_force = outcome.register.has(number)
    if is_in_force and not listed.has(number) {
      warnings.push("section {number} is in the history, but not in the list of sections")
    } else if listed.has(number) and not is_in_force {
      warnings.push("section {number} is listed, but the history repeals or renumbers it")
    }
  }

  warnings
}
