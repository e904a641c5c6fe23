import ./helpers { date }

test "a year is complete on its anniversary, and not the day before" {
  expect whole_years(date("1987-06-15"), date("1987-06-15")) == 0
  expect whole_years(date("1987-06-15"), date("2027-06-14")) == 39
  expect whole_years(date("1987-06-15"), date("2027-06-15")) == 40
  expect whole_years(date("2026-12-31"), date("2027-01-01")) == 0
}

test "February 29 has its anniversary on March 1 in a common year" {
  expect whole_years(date("2000-02-29"), date("2001-02-28")) == 0
  expect whole_years(date("2000-02-29"), date("2001-03-01")) == 1
  expect whole_years(date("2000-02-29"), date("2004-02-29")) == 4
}

test "the whole calendar fits" {
  expect whole_years(date("0000-01-01"), date("9999-12-31")) == 9999
}
