# Code Staleness Map

This command shows law librarians and drafting staff which parts of a municipal code have gone
untouched for decades. You give it a list of the code's sections and the history of the ordinances
that changed them. It saves a map with one cell for each section, colored by the years since that
section's last substantive amendment, and it prints the oldest sections of each chapter. A
renumbering or a typo correction never resets a section's age.

## The two files
Both files are UTF-8 CSV with a header row. Their columns can be in any order, and any others are
ignored. The rows below are from the files in example/.

**The list of sections** has a row for each section, in code order. The `heading` is optional.

```csv
chapter,section,heading
6 Animals,6.10,Dog licenses
6 Animals,6.20,Beekeeping
6 Animals,6.30,Hitching posts
```

**The history** has a row for each thing that an ordinance did to a section, in any order.

```csv
date,ordinance,section,action,new_section,old_text,new_text
1931-05-04,Ord. 12,6.20,enact,,,
1988-01-08,Ord. 340,6.10,amend,,The fee is $1.,The fee is $8.
2001-02-05,Ord. 512,6.20,amend,,hitching post,Hitching-Post
2015-09-14,Ord. 700,6.20,renumber,6.30,,
2015-09-14,Ord. 700,6.20,enact,,,
```

In these rows, the section on hitching posts is enacted as 6.20 in 1931, restyled in 2001 and moved
to 6.30 in 2015, so it still dates from 1931. The new 6.20 dates from 2015.

| `action` | What it means | Does it reset the age? |
|-|-|-|
| `enact` | A new section starts, whose text is `new_text`. | Yes, unless it re-enacts the same words. |
| `amend` | The substance changes from `old_text` to `new_text`, which may be excerpts. | Yes, unless they differ only in whitespace, letter case or punctuation. |
| `correct` | A typo is corrected, or some other change isn't substantive. | No, whatever its texts say. |
| `renumber` | The section moves to `new_section`. | No. |
| `repeal` | The section, whose text was `old_text`, ends. | No, but its number is free. |

`section` is the number from **before** the ordinance, except in an `enact` row. Rows with the same
date and ordinance take effect together, so sections can swap numbers. A section that's both amended
and renumbered takes two rows.

## Making the map and the report
Build the command and run it from the top of this project:

    stet build -o tmp/staleness
    tmp/staleness example/sections.csv example/history.csv -o tmp/map.ppm --as-of 2027-01-07

```text
Oldest sections in each chapter, as of 2027-01-07

6 Animals (5 sections)
  6.30  95 years  1931-05-04  Ord. 12 (as 6.20)  Hitching posts
  6.10  38 years  1988-01-08  Ord. 340           Dog licenses
  6.20  11 years  2015-09-14  Ord. 700           Beekeeping
  undated: 6.40

8 Noise (4 sections)
  8.20  78 years  1948-10-11  Ord. 95   Steam whistles
  8.40  52 years  1974-07-01  Ord. 260  Sound trucks
  8.30  23 years  2003-04-07  Ord. 540  Leaf blowers
```

The report ranks each chapter's sections by date, and ties stay in code order. It counts any tied
sections that don't fit. A section with no enactment or substantive amendment by the as-of date is
*undated*, and no age is guessed for it.

The map is a PPM picture. Each chapter starts a row, and each cell shows its section's age, from
cream for fresh to dark plum for ancient. An undated section is gray.

| Option | Sets | Default |
|-|-|-|
| `-o`, `--out PATH` | where the map is saved | required for the report |
| `--as-of DATE` | the day that ages are measured on | today |
| `--oldest N` | how many sections are listed for each chapter | 3 |
| `--columns N` | the most cells in a row | 30 |
| `--ancient YEARS` | the age that gets the darkest color | 60 |
| `--trace NUMBER` | prints a section's record in place of the report | |
| `--worklist YEARS` | prints the sections that are at least this old in place of the report | |

`--trace` and `--worklist` can't be given together. With either, `-o` is optional and saves the same
map, and `--oldest` has no effect.

The command exits with 1 for a mistake in a file, which it names by line, with 2 for a wrong option
or a file that can't be read, and with 3 if it can't write. Warnings go to standard error, and don't
change the exit code.

## The record behind an age
`--trace` shows why a section has the age that it has.

    tmp/staleness example/sections.csv example/history.csv --as-of 2027-01-07 --trace 6.30

```text
6.30 Hitching posts: 95 years as of 2027-01-07
* 1931-05-04  Ord. 12   6.20  enacted             line 3
  2001-02-05  Ord. 512  6.20  restyled            line 10
  2015-09-14  Ord. 700  6.20  renumbered to 6.30  line 12
```

Each of the section's history rows has a line, with the number that it had then and where the row
starts in the file. Ordinances go in the order that they took effect, and one ordinance's rows in
file order. The star marks the last `enacted` or `amended` line that isn't pending, which the age is
measured from.
- `restyled` is an `amend` that isn't substantive, and `corrected` is a `correct`.
- `re-enacted` is a repeal and an enactment that continue the section. They share the `enact` row's
  line.
- `repealed` is always pending, since only a section that awaits its repeal still has a record.
- A new section's record starts at its enactment. That ordinance's other rows for the number belong
  to the section that had it before.
- A section has `no history` if it has no rows, or if it's listed although the history gave its
  number up, unless it only awaits its repeal.

A number that isn't listed exits with 2, and nothing is printed or saved. The message names the
listed sections that formerly had that number.

## The worklist
`--worklist` gives a review committee one list for the whole code.

    tmp/staleness example/sections.csv example/history.csv --as-of 2027-01-07 --worklist 40

```text
chapter,section,heading,years,date,ordinance,formerly,later_ordinances,row,column
6 Animals,6.30,Hitching posts,95,1931-05-04,Ord. 12,6.20,2,1,3
8 Noise,8.20,Steam whistles,78,1948-10-11,Ord. 95,,1,1,2
8 Noise,8.40,Sound trucks,52,1974-07-01,Ord. 260,,0,1,4
6 Animals,6.40,Strays,,,,,0,1,4
```

This CSV has every section that's at least that old, oldest first, with ties in code order. All the
undated sections follow. `--worklist 0` has the whole code.
- `years`, `date` and `ordinance` are the report's, and are empty for an undated section.
- `formerly` has the number that each renumbering took the section from, earliest first. A
  renumbering to the same number adds none.
- `later_ordinances` counts the ordinances in its trace after the one that dates it, or all of them
  if it's undated. Pending ordinances aren't counted.
- `row` and `column` locate its cell among its own chapter's cells on the map, counting from 1 and
  following `--columns`.

In a spreadsheet, import the columns as text, or section `6.10` may become `6.1`.

## Keeping the history
### Sections that are repealed and re-enacted
When one ordinance repeals a number and enacts it again, the `repeal` row's `old_text` is compared
with the `enact` row's `new_text`. These rows need the section's whole text, and not an excerpt.
- If they differ only in whitespace, letter case or punctuation, the section continues with the age
  that it had. A substantive `amend` of it in that ordinance still counts.
- If their wording differs, the section is new.
- If either is empty, or only whitespace and punctuation, the section is new, with a warning.

Text never links different numbers or different ordinances. A section that's repealed, and enacted
under another number or by another ordinance, is new, whatever its wording. If one ordinance does
both, there's a warning that it may be a renumbering. Enter it as `renumber` to keep its age.

### Ordinances of one day
Spell an ordinance's name the same way in all of its rows, with no `part 2`. Two names of one day
that have the same numbers, and affect the same section, may be one ordinance:
- If they differ only in whitespace, letter case or punctuation, as `Ord. 7` and `Ord.7` do, the
  history is refused.
- Otherwise, as with `12` and `12-A`, there's a warning. They're taken as two ordinances, in the
  order of their spelling.

The order of one day's ordinances is a guess from the numbers in their names, read from left to
right, where `1,000` is one number. So `87-9` is taken before `87-10`, but `00-3` before `99-45`,
and `3-2000` before `45-1999`. To get it right, give the four-digit year first and then the serial
number, as in `Ord. 1999-45` and `Ord. 2000-3`.

The order can change an age if two or more of them name one number, as `section` or `new_section`,
and any of those rows is a `repeal` or a `renumber`. Then a warning gives the date, the number and
the order that they're taken in, even if that's the right one.

### Pending rows
You can enter an ordinance as soon as it's adopted, with the date that it will take effect. A row
that's dated after the as-of date is *pending*, and one that's dated on it isn't. A pending row
counts toward no age, but it's refused and warned of for the same things as any other row.

    tmp/staleness example/sections.csv example/history.csv --as-of 2025-01-01 --trace 8.10

```text
staleness: warning: the history has 1 pending row, dated after the as-of date, starting at line 16
8.10 Quiet hours: 76 years as of 2025-01-01
* 1948-10-11  Ord. 95   8.10  enacted            line 4
  2025-11-03  Ord. 950  8.10  amended (pending)  line 16
```

One warning counts the pending rows, and gives the line of the first in the file. If there are more
than you expect, a year may be mistyped, such as 2091 for 1991. To find it, set `--as-of` to the
last date that you do expect.

**The list of sections has to follow pending ordinances too.** A listed number means the section
that has it after the last ordinance in the history. So a section that a pending ordinance renumbers
is listed and traced under its new number, and keeps its age.

The exception is a section that *only awaits its repeal*, which is when a pending `repeal` is the
only pending row that frees or fills its number. It can be listed or left out, with no warning, and
it keeps its age and its record until the repeal's date.

## Limits
Some changes of text are misjudged:
- Placeholder texts such as `see file` are compared as wording. With the same one on both sides, an
  `amend` doesn't count, and a repeal and an enactment keep the old age, with no warning.
- A change of punctuation or case doesn't count even if it changes the meaning. There's a warning
  for `$1.00` to `$100`, but only in the ASCII digits 0 to 9. There's none for `5'` to `5"`, `–5`
  (with a dash) to `5`, `-$5` to `$5`, `§ 4` to `¶ 4`, `A & B` to `A / B`, or `mW` to `MW`.
- Some retyping counts unless it's entered as `correct`: `1/2` to `½`, `(c)` to `©`, `•` to a symbol
  font's bullet, and capitals that drop their accents, as Greek ones do. So can Greek with iota
  subscripts, if its accents are reordered and only some of its letters are recased.
- The warning about a possible renumbering misses texts that are empty, or that differ in their own
  section numbers, such as `Sec. 1. No hitching.` and `Sec. 2. No hitching.`

Dates and order have these limits:
- The guessed order of one day's ordinances can get a sound history refused, as when `99-45` amends
  what `00-3` repeals. The refusal doesn't mention the order.
- A list that doesn't follow a pending ordinance gets the wrong sections. A pending renumbering can
  leave the old number undated, and a pending swap exchanges two numbers' ages.
- A section that a pending ordinance replaces can't be shown, since its number means the new
  section, which is undated until its day.

Some damage to a file isn't noticed:
- A stray quote can swallow the rows after it. If it opens a row's last cell and the next quote ends
  a later row, as in `6"`, everything between is read as that cell's text.
- A history that's been cut short can look like a whole one.
- Lists that are joined into one file need the same column order, and just the first one's header. A
  second header with its columns in another order may be read as a section, and its rows misread.

Some text isn't shown as it was typed:
- The map's O looks like its 0, so `Chapter 1º` reads as `CHAPTER 10`.
- The map's labels are cut at 32 characters, and a character that its font lacks is drawn as `?`. So
  two chapters can get the same label. The report has the names in full.
- A no-break space inside a number is printed as a plain one, but `--trace` needs the one that's in
  the file. A left-to-right mark inside a heading is printed as `�`.

## What's proved and what's tested
The proofs start from the rows as they were read, and end at the ages, the records and the lists,
before those are drawn or printed. They cover every input, in any run that doesn't crash. In them, a
listed number means the section that's described under "Pending rows".

These rules are proved:
- **Dates.** Each section is dated by its own latest enactment or substantive amendment on or before
  the as-of date, under whichever number it had then. It's undated only if it has none. So an
  `amend` row never changes an age before its date, and a substantive one counts from that day on.
  No date comes from a correction, a renumbering, a repeal or another section.
- **Pending repeals.** A section that only awaits its repeal has its record, and is exactly as old
  as if no pending row were there. Any other number that the history gives up has no date and no
  record.
- **Ages.** A section's age is exactly the whole years from its date to the as-of date. Each section
  keeps its chapter, its place and its heading.
- **Wording.** An `amend` isn't substantive if its two texts are the same in capitals, once
  whitespace and punctuation are taken out. If what's left is plain ASCII, every other `amend` is
  substantive. NOTES.md says what counts as whitespace and punctuation. Unicode's own tables are
  taken as given.
- **Re-enactment.** If one ordinance repeals a section and enacts it again, under the same number
  and in the same words, those two rows leave its age as it was. Any other enactment starts a new
  age, as when either text is missing.
- **Ordinances.** Every row is applied once, together with the other rows that have the same date
  and exactly the same ordinance name. Ordinances take effect in date order.
- **Contradictions.** A history is refused if it changes a number that an earlier repeal or
  renumbering left vacant, gives two sections one number, or frees one number twice in an ordinance.
  Nothing else counts as a contradiction. In any other history, the tool finds exactly which of its
  numbers are still in force.
- **Lists.** A chapter's list has as many of its dated sections as were asked for, or all of them.
  It's oldest first, with ties in code order and no section twice. No dated section that's left out
  is older than one that's on it.
- **Records.** The record that a trace prints has each of its section's rows once, as the right kind
  of event, and nothing else. A re-enactment's two rows are one event. No two sections share an
  event. A section's date is that of the last enactment or substantive amendment in its record that
  isn't pending.
- **Worklist.** It has each section that's old enough or undated exactly once, and no other. It's
  oldest first, with ties in code order, and then the undated in code order.

These are only tested:
- The two files are read rightly, and the options and the results are passed from step to step.
- Every mistake but a contradiction is refused, such as a bad date, an `amend` with no text, or an
  ordinance that's spelled in two ways.
- One day's ordinances go in the order of their numbers, and there's a warning or a refusal whenever
  another order would give a section another age.
- Beyond ASCII, a real change of wording counts. A change of case doesn't where the capitals still
  differ, as with `ẞ` and `ß` or `İ` and `i`, and nor does an accent that's typed in another way.
- On the map, each section has one cell with its age and its color, each label is beside its own
  chapter's cells, and the key agrees with the cells and with `--ancient`. An older section is never
  lighter, which is tried for every age up to every `--ancient`.
- A fraction or a raised digit in a chapter's name doesn't join the digits beside it.
- The report's text is right, including which of several tied sections fit on a list. So are the
  warnings and their order, the refusals' messages and the exit codes.
- A trace's text is right, with its `(pending)` marks and the order of one ordinance's lines. So is
  the message for a number that isn't listed.
- A worklist's text is right, with its `formerly`, `later_ordinances`, `row` and `column`.
- The starred line, the worklist, the report and the map show the same age, on generated histories
  with and without pending rows.
- A failed run leaves the old map or the whole new one, and damaged files cause no crash.
- The answers are right for a code of 50,000 sections with 400,000 rows of history, in which one
  ordinance repeals and re-enacts every section. A run on it takes about 5 seconds and 460 MB.

One rule is checked on every run: nothing is drawn outside the picture. A bug there would stop the
program.
