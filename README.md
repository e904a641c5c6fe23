# Code Staleness Map

Shows which parts of a municipal code have gone untouched for decades. It saves a PPM picture with
one cell for each section, in code order, colored by the years since the section's last substantive
amendment. It also prints the oldest sections of each chapter.

    stet build -o tmp/staleness
    tmp/staleness example/sections.csv example/history.csv -o tmp/map.ppm --as-of 2027-01-07

```text
Oldest sections in each chapter, as of 2027-01-07

6 Animals (5 sections)
  6.30  95 years  1931-05-04  Ord. 12 (as 6.20)  Hitching posts
  6.10  38 years  1988-01-08  Ord. 340           Dog licenses
  6.20  11 years  2015-09-14  Ord. 700           Beekeeping
  undated: 6.40

8 Noise (4 sections)
  8.20  78 years  1948-10-11  Ord. 95   Steam whistles
  8.40  52 years  1974-07-01  Ord. 260  Sound trucks
  8.30  23 years  2003-04-07  Ord. 540  Leaf blowers
```

On the map, each chapter starts a row, and each cell shows its age, from cream for fresh to dark
plum for ancient. A section with no enactment or substantive amendment on record is gray.

| Option | Sets | Default |
|-|-|-|
| `-o`, `--out PATH` | where the map is saved | required |
| `--as-of DATE` | the day that ages are measured on | today |
| `--oldest N` | how many sections are listed for each chapter | 3 |
| `--columns N` | the most cells in a row | 30 |
| `--ancient YEARS` | the age that gets the darkest color | 60 |

It exits with 1 for a mistake in a file, which it names by line, with 2 for a wrong option or a
file that can't be read, and with 3 if it can't write. Warnings go to standard error.

## The two files
Both are UTF-8 CSV with a header row. Other columns are ignored.

**Sections** has `chapter`, `section` and optionally `heading`. It lists the code in order, as it
stands after the last ordinance in the history.

**History** has `date` (as 1987-06-15), `ordinance`, `section`, `action`, `new_section`, `old_text`
and `new_text`. It has a row for each thing that an ordinance did to a section, in any order.

| `action` | Means | Resets the age |
|-|-|-|
| `enact` | a new section | yes |
| `amend` | a substantive change from `old_text` to `new_text`, which may be excerpts | unless they differ only in whitespace, letter case or punctuation |
| `correct` | a typo correction, or any other change that isn't substantive | no |
| `renumber` | the section moves to `new_section` | no |
| `repeal` | the section ends, and its number is free | |

`section` is the number from **before** the ordinance, except in an `enact` row. Rows with the same
date and ordinance take effect together, so sections can swap numbers. A section that's both
amended and renumbered takes two rows.

## What's proved and what's tested
Proved, for every input:
- Recording a correction, a renumbering, or an amendment whose wording is found to be the same
  changes no section's date. Recording a substantive amendment gives the section that date.
- A renumbering takes each section's date to its new number, and changes no other section's. It's
  refused only if it moves a section twice or one that isn't there, or gives two sections one
  number. A newly added section starts with no date, whoever had its number before.
- Each section's age is exactly the whole years since the date recorded under its number.
- No section that's left out of a chapter's oldest is older than one that's chosen.

Only tested:
- Finding that two texts differ only in whitespace, letter case or punctuation.
- Reading the files, and replaying the ordinances in order, so that the date that's recorded last is
  the most recent. The replay is compared with a model, on generated histories in shuffled order.
- The picture, its colors, the report's text and the warnings.
- That a failed run leaves the old map or the whole new one.
- A code of 50,000 sections with 300,000 rows of history, which takes about 2 seconds and 320 MB.
