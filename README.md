# Code Staleness Map

Shows which parts of a municipal code have gone untouched for decades. It saves a PPM picture with
one cell for each section, in code order, colored by the years since the section's last substantive
amendment. It also prints the oldest sections of each chapter, or else a worklist for the whole code
or the record of one section.

    stet build -o tmp/staleness
    tmp/staleness example/sections.csv example/history.csv -o tmp/map.ppm --as-of 2027-01-07

```text
Oldest sections in each chapter, as of 2027-01-07

6 Animals (5 sections)
  6.30  95 years  1931-05-04  Ord. 12 (as 6.20)  Hitching posts
  6.10  38 years  1988-01-08  Ord. 340           Dog licenses
  6.20  11 years  2015-09-14  Ord. 700           Beekeeping
  undated: 6.40

8 Noise (4 sections)
  8.20  78 years  1948-10-11  Ord. 95   Steam whistles
  8.40  52 years  1974-07-01  Ord. 260  Sound trucks
  8.30  23 years  2003-04-07  Ord. 540  Leaf blowers
```

On the map, each chapter starts a row, and each cell shows its age, from cream for fresh to dark
plum for ancient. A section with no enactment or substantive amendment by the as-of date is gray.

| Option | Sets | Default |
|-|-|-|
| `-o`, `--out PATH` | where the map is saved | required for the report |
| `--as-of DATE` | the day that ages are measured on | today |
| `--oldest N` | how many sections are listed for each chapter | 3 |
| `--columns N` | the most cells in a row | 30 |
| `--ancient YEARS` | the age that gets the darkest color | 60 |
| `--trace NUMBER` | prints a section's record in place of the report | |
| `--worklist YEARS` | prints the sections that are at least this old in place of the report | |

It exits with 1 for a mistake in a file, which it names by line, with 2 for a wrong option or a
file that can't be read, and with 3 if it can't write. Warnings go to standard error.

`--trace` and `--worklist` can't be given together. With either, `-o` is optional and saves the same
map, and `--oldest` has no effect.

## The record behind an age
    tmp/staleness example/sections.csv example/history.csv --as-of 2027-01-07 --trace 6.30

```text
6.30 Hitching posts: 95 years as of 2027-01-07
* 1931-05-04  Ord. 12   6.20  enacted             line 3
  2001-02-05  Ord. 512  6.20  restyled            line 10
  2015-09-14  Ord. 700  6.20  renumbered to 6.30  line 12
```

Each of the section's history rows has a line, with the number that it had then and where the row
starts in the file. Ordinances go in the order that they took effect, and one ordinance's rows in
file order. The star marks the last `enacted` or `amended` line that isn't pending, which the age is
measured from.
- `restyled` is an `amend` that isn't substantive, and `corrected` is a `correct`.
- `re-enacted` is a repeal and an enactment that continue the section. They share the `enact` row's
  line.
- `repealed` is always pending, since only a section that awaits its repeal still has a record.
- A new section's record starts at its enactment. That ordinance's other rows for the number belong
  to the section that had it before.
- A section has `no history` if it has no rows, or if it's listed although the history gave its
  number up, unless it only awaits its repeal.

A number that isn't listed exits with 2, and nothing is printed or saved. The message names the
listed sections that formerly had that number.

## The worklist
    tmp/staleness example/sections.csv example/history.csv --as-of 2027-01-07 --worklist 40

```text
chapter,section,heading,years,date,ordinance,formerly,later_ordinances,row,column
6 Animals,6.30,Hitching posts,95,1931-05-04,Ord. 12,6.20,2,1,3
8 Noise,8.20,Steam whistles,78,1948-10-11,Ord. 95,,1,1,2
8 Noise,8.40,Sound trucks,52,1974-07-01,Ord. 260,,0,1,4
6 Animals,6.40,Strays,,,,,0,1,4
```

This CSV has every section that's at least that old, oldest first across the whole code, with ties
in code order. All the undated sections follow. `--worklist 0` has the whole code.
- `years`, `date` and `ordinance` are the report's, and are empty for an undated section.
- `formerly` has the number that each renumbering took the section from, earliest first. A
  renumbering to the same number adds none.
- `later_ordinances` counts the ordinances in its trace after the one that dates it, or all of them
  if it's undated. Pending ordinances aren't counted.
- `row` and `column` locate its cell among its own chapter's cells on the map, counting from 1 and
  following `--columns`.

In a spreadsheet, import the columns as text, or section `6.10` may become `6.1`.

## Pending rows
An ordinance can be entered as soon as it's adopted, with the date that it will take effect. A row
that's dated after the as-of date is *pending*, and one that's dated on it isn't. A pending row
counts toward no age: in the report, the map, the worklist and a trace, each section is dated by its
latest enactment or substantive amendment on or before the as-of date, and is undated if it has
none.

    tmp/staleness example/sections.csv example/history.csv --as-of 2025-01-01 --trace 8.10

```text
staleness: warning: the history has 1 pending row, dated after the as-of date, starting at line 16
8.10 Quiet hours: 76 years as of 2025-01-01
* 1948-10-11  Ord. 95   8.10  enacted            line 4
  2025-11-03  Ord. 950  8.10  amended (pending)  line 16
```

- One warning counts the pending rows, and gives the line of the first in the file. The exit code is
  still 0. If there are more than you expect, a year may be mistyped, such as 2091 for 1991. To find
  it, set `--as-of` to the last date that you do expect.
- A mistake in a pending row is refused as in any other.
- A section that *only awaits its repeal* can be listed or left out, with no warning. That's when a
  pending `repeal` is the only pending row that frees or fills its number. It keeps its age and its
  record until the repeal's date.
- **Otherwise, the list of sections has to follow pending ordinances too.** Any other listed number
  means the section that has it after the last ordinance. So a section that one renumbers is listed
  and traced under its new number, and keeps its age. A new section is undated until its day, even
  if it replaces an older one of the same number, whose age then can't be shown.

## The two files
Both are UTF-8 CSV with a header row. Other columns are ignored, but no two can have the same name.

**Sections** has `chapter`, `section` and optionally `heading`. It lists the code in order, as it
stands after the last ordinance in the history, even a pending one, though a section that only
awaits its repeal can stay. Lists that are joined into one file need the same column order, and just
the first one's header. A second header with its columns in another order may not be noticed, and
then it and its rows are read as the wrong sections.

**History** has `date` (as 1987-06-15), `ordinance`, `section`, `action`, `new_section`, `old_text`
and `new_text`. It has a row for each thing that an ordinance did to a section, in any order.

| `action` | Means | Resets the age |
|-|-|-|
| `enact` | a new section, whose text is `new_text` | unless it re-enacts the same words, as below |
| `amend` | a substantive change from `old_text` to `new_text`, which may be excerpts | unless they differ only in whitespace, letter case or punctuation |
| `correct` | a typo correction, or any other change that isn't substantive | no |
| `renumber` | the section moves to `new_section` | no |
| `repeal` | the section, whose text was `old_text`, ends, and its number is free | |

`section` is the number from **before** the ordinance, except in an `enact` row. Rows with the same
date and ordinance take effect together, so sections can swap numbers. Spell the ordinance's name
the same way in each of them: `Ord. 7` and `Ord.7` are refused if they affect one section on one
day. A section that's both amended and renumbered takes two rows.

**Ordinances of one day.** Their order is a guess from their names. They go by the numbers in them,
from left to right, so `87-9` is taken before `87-10`, but `00-3` before `99-45`, and `3-2000`
before `45-1999`. To get it right, give the four-digit year first and then the serial number,
as in `Ord. 1999-45` and `Ord. 2000-3`. Give all of an ordinance's rows one name, with no `part 2`.

The order can change an age if two or more of them name one number, as `section` or `new_section`,
and any of those rows is a `repeal` or a `renumber`. Then a warning gives the date, the number and
the order that they're taken in, even if that's the right one or they're pending. Numbers that
exactly the same ordinances share get one warning, which gives the first in the file.

**Repealed and re-enacted.** When one ordinance repeals a number and enacts it again, the `repeal`
row's `old_text` is compared with the `enact` row's `new_text`. These rows need the section's whole
text, and not an excerpt.
- If they differ only in whitespace, letter case or punctuation, the section continues with the age
  that it had. A substantive `amend` of it in that ordinance still counts.
- If their wording differs, the section is new.
- If either is empty, or only whitespace and punctuation, the section is new, with a warning.

Text never links different numbers or different ordinances. A section that's repealed, and enacted
under another number or by another ordinance, is new, whatever its wording. If one ordinance does
both, there's a warning that it may be a renumbering. Enter it as `renumber` to keep its age.

**Two limits of the warnings.** The one about a possible renumbering misses texts that differ in
their own section numbers, such as `Sec. 1. No hitching.` and `Sec. 2. No hitching.` The one about a
figure that's changed by punctuation, as from `$1.00` to `$100`, knows only the ASCII digits 0 to 9.

## What's proved and what's tested
The proofs start from the rows as they were read, and end at the ages, the records and the lists,
before those are drawn or printed. They cover every input, in any run that doesn't crash. They share
two limits:
- Unless its section only awaits its repeal, a listed number means the section that has it after the
  last ordinance, even a pending one. So a pending replacement or renumbering can leave that number
  undated today, and a pending swap exchanges two numbers' ages.
- Ordinances are proved to take effect in date order, but their order within one day is only tested.
  If one of them renumbers or repeals a section, that order can decide which section another one
  amends, or whether the history is refused.

Proved:
- **Dates.** Each section is dated by its own latest enactment or substantive amendment on or before
  the as-of date, under whichever number it had then. It's undated only if it has none. So an
  `amend` row never changes an age before its date, and a substantive one counts from that day on.
  No date comes from a correction, a renumbering, a repeal or another section.
- **Pending repeals.** A section that only awaits its repeal has its record, and is exactly as old
  as if no pending row were there. Any other number that the history gives up has no date and no
  record.
- **Ages.** A section's age is exactly the whole years from its date to the as-of date. Each section
  keeps its chapter, its place and its heading.
- **Wording.** An `amend` isn't substantive if its two texts are the same in capitals, once
  whitespace and punctuation are taken out. That's so even if the meaning changes, as from `$1.00`
  to `$100`. If what's left is plain ASCII, every other `amend` is substantive. NOTES.md says what
  counts as whitespace and punctuation. Unicode's own tables are taken as given.
- **Re-enactment.** If one ordinance repeals a section and enacts it again, under the same number
  and in the same words, those two rows leave its age as it was. Any other enactment starts a new
  age, as when either text is missing.
- **Ordinances.** Every row is applied once, together with the other rows that have the same date
  and exactly the same ordinance name.
- **Contradictions.** A history is refused if it changes a number that an earlier repeal or
  renumbering left vacant, gives two sections one number, or frees one number twice in an ordinance.
  Nothing else counts as a contradiction. In any other history, the tool finds exactly which of its
  numbers are still in force.
- **Lists.** A chapter's list has as many of its dated sections as were asked for, or all of them.
  It's oldest first, with ties in code order and no section twice. No dated section that's left out
  is older than one that's on it.
- **Records.** The record that a trace prints has each of its section's rows once, as the right kind
  of event, and nothing else. A re-enactment's two rows are one event. No two sections share an
  event. A section's date is that of the last enactment or substantive amendment in its record that
  isn't pending.
- **Worklist.** It has each section that's old enough or undated exactly once, and no other. It's
  oldest first, with ties in code order, and then the undated in code order.

Only tested:
- Reading the two files, and passing the options and the results from one step to the next. A
  history that's been cut short can look like a whole one, and isn't noticed.
- Every refusal but a contradiction, such as a bad date, an `amend` with no text, or an ordinance
  that's spelled in two ways.
- Wording beyond ASCII: that a real change counts, and that a change of case doesn't where the
  capitals still differ, as with `ẞ` and `ß` or `İ` and `i`, or where an accent is typed in another
  way. Some retyping still counts, such as `1/2` to `½`, and NOTES.md has more examples.
- The picture. It's read back to check that each section has one cell with its age and its color,
  that each label is beside its own chapter's cells, and that the key agrees with the cells and with
  `--ancient`. That older is never lighter is tried for every age up to every `--ancient`.
- That a fraction or a raised digit in a chapter's name doesn't join the digits beside it.
- The report's text, which of several tied sections fit on a list, the warnings, including the one
  about pending rows, the refusals' messages and the exit codes.
- That there's a warning or a refusal whenever another order of one day's ordinances would give a
  section another age.
- The text of a trace, with its `(pending)` marks and the order of one ordinance's lines, and the
  message for a number that isn't listed.
- The text of a worklist, with its `formerly`, `later_ordinances`, `row` and `column`.
- That the starred line, the worklist, the report and the map show the same age, on generated
  histories with and without pending rows.
- That a failed run leaves the old map or the whole new one, and that damaged files cause no crash.
- A code of 50,000 sections with 400,000 rows of history, in which one ordinance repeals and
  re-enacts every section. Its report, its worklist or a trace takes about 5 seconds and 450 MB.

Checked as it runs: nothing is drawn outside the picture. A bug there would stop the program.
