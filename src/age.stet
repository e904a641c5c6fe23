// Ages in whole years, from calendar dates.
import time { Date }

pub type Years = Int where 0 <= it <= 9999

// Whether `day` is on or after the date that's `years` years after `start`. In a year with no
// February 29, that date's anniversary is reached on March 1.
pub spec fn has_reached_anniversary(start: Date, years: Int, day: Date) -> Bool {
  (day.year, day.month, day.day) >= (start.year + years, start.month, start.day)
}

pub fn whole_years(since: Date, until: Date) -> Years {
  require since <= until

  claim has_reached_anniversary(since, result, until)
  claim not has_reached_anniversary(since, result + 1, until)

  since.months_until(until) / 12
}

// Of two sections, the one that was amended earlier is never the younger.
pub proof fn earlier_is_never_younger(earlier: Date, later: Date, today: Date) {
  require earlier <= later <= today

  claim whole_years(earlier, today) >= whole_years(later, today)
}
