// Checks and replays the history. The order here is the order that a user sees: only the first
// refusal is reported, and the warnings are printed as they're listed.
import time { Date }
import ./chronology { Timeline }
import ./code { Chapter }
import ./history { Entry }
import ./ordinances
import ./outcome { Outcome }
import ./same_day
import ./warnings

pub data Checked { outcome: Outcome, warnings: List<Text> }

// Refuses a name that's spelled in two ways, and then a history that contradicts itself. The
// spelling goes first, since splitting an ordinance in two can be what makes a contradiction.
pub fn check_and_replay(take entries: List<Entry>, listed: [Chapter], as_of: Date) -> Checked {
  like_names = same_day.find_like_names(entries)
  for group in like_names { group.refuse_two_spellings() }

  // These go through the rows in file order, so they're found before the rows are sorted.
  about_rows = warnings.pending_rows(entries, as_of) + warnings.changed_figures(entries)
  about_days = like_names.flat_map(group => group.warnings()) + same_day.guessed_orders(entries)

  timeline = Timeline(entries)
  about_enactments = warnings.doubtful_enactments(timeline)
  outcome = ordinances.replay(timeline, as_of)
  about_list = warnings.unmatched_numbers(listed, outcome)

  Checked { outcome, warnings: about_rows + about_enactments + about_days + about_list }
}
