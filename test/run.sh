#!/bin/sh
# Tests the output and exit codes of the built program, $PROGRAM. It runs in an empty folder.
set -eu

# Runs a command, saves what it prints in the files out and err, and checks its exit code.
expect_exit() {
  expected_code=$1
  shift
  code=0
  "$@" > out 2> err || code=$?
  if [ "$code" != "$expected_code" ]; then
    echo "$*: expected exit code $expected_code, but got $code: $(cat err)"
    exit 1
  fi
}

expect_text() {
  grep -qF -- "$2" "$1" || { echo "expected '$2' in $1, but got: $(cat "$1")"; exit 1; }
}

printf 'chapter,section\nAnimals,1\n' > sections.csv
cat > history.csv <<END
date,ordinance,section,action,old_text,new_text
1950-06-01,12,1,enact,,
END

expect_exit 0 "$PROGRAM" sections.csv history.csv -o map.ppm --as-of 2027-01-07
expect_text out '1  76 years  1950-06-01  12'

# With no --as-of, it's today in the user's time zone. These two zones never share a date.
for zone in EAST-14 WEST+12; do
  before=$(TZ=$zone date +%F)
  expect_exit 0 env TZ=$zone "$PROGRAM" sections.csv history.csv -o map.ppm
  grep -qF "as of $before" out || expect_text out "as of $(TZ=$zone date +%F)"
done

expect_exit 2 "$PROGRAM" sections.csv missing.csv -o map.ppm
expect_text err 'no such file or folder'

expect_exit 0 "$PROGRAM" --help
expect_text out usage
