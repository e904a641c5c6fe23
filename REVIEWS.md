# Reviews

## 2027-01-07, at d3bcf15
Two small bugs, both a refusal or a warning that's missed. No crash, lost map or slow run.

Tried on the built program:
- 4,000 random histories against a separate model, with swaps, re-enactments, leap days, pending
  rows and cells of several lines. The traces, worklists, reports' ages and pending warnings agreed.
- About 40 kinds of retyping, and files that are cut short, doubled, swapped or in another encoding.
- Links and pipes, an input as `-o`, a full disk, time zones, years 0 and 9999, and the largest
  option values. One map was checked by eye.
- 400,000 rows in one ordinance, on one day, for one section, or with long names: 3.2 s at most.

The histories below have the header `date,ordinance,section,action,new_section,old_text,new_text`,
and were run with `--as-of 2027-01-07`. Their sections are listed in one chapter.

### Bugs
**1. An `amend` with neither text isn't refused if a blank cell holds a no-break space.** An empty
cell that's pasted from a web page's table often does. Each `<NBSP>` here is U+00A0:

    1950-01-01,Ord. 1,1,enact,,,
    2020-01-01,Ord. 2,1,amend,,<NBSP>,<NBSP>

- Right: exit 1, with "an amendment needs its old_text and new_text", as when the cells are empty
  or hold a space or a tab. NOTES.md refuses an `amend` with neither text, and other cells that
  hold only such characters are blank.
- Seen: exit 0 and no warning. `--trace 1` calls the row `restyled`, and gives 77 years, where the
  amendment would make it 7. A zero-width space or a line break does the same.

**2. Of one day's names that have the same numbers, only the first pair gets its warning.**

    1950-01-01,Ord. 1,1,enact,,,
    1990-01-01,Ord. 2,2,enact,,,
    2020-01-01,Ord. 12-A,3,correct,,,
    2020-01-01,Ord. 12-B,3,correct,,,
    2020-01-01,Ord. 12,1,renumber,2,,
    2020-01-01,Ord. 12,2,renumber,1,,
    2020-01-01,Ordinance 12,1,amend,,a,b

- Right: a warning that `Ord. 12` and `Ordinance 12` both affect section 1. NOTES.md promises one
  for any two such names, and it's given if the `12-A` and `12-B` rows are left out.
- Seen: just the warning about `12-A` and `12-B`, which really are two ordinances, so it will never
  go away. The amendment goes to the wrong section: `--worklist 0` has section 1 at 7 years and 2 at
  77, where one spelling would give 37 and 7.

### For the owner to decide
Each of these follows README.md or NOTES.md, but could hurt a user. The worst is first.

1. **A pending repeal takes away the age of a section that's still in force.** Enact section 1 in
   1950, and add a repeal dated 2030. If it's still listed, it's undated, and its trace says
   `no history`, with a warning that the history repeals it. If the 2030 ordinance also enacts it in
   other words, no warning names the section, and no list of sections can show its 77 years. It
   drops out of its chapter's oldest, and turns gray. The ticket says that a pending row counts
   toward no age. An `--as-of` in the past does the same to each section replaced since then.
2. **After a pending swap, today's list of sections gets each other's ages.** With 1 from 1950, 2
   from 1990 and a swap in 2030, the report has 2 at 77 years and 1 at 37, beside the headings that
   they have today. The only signs are the general pending warning and `(as 1)`.
3. **Citing an ordinance's parts splits it, with no warning.** A repeal by `Ord. 7, § 1` and an
   enactment of the same words by `Ord. 7, § 2`, on one day, reset the age. A recodification that's
   entered this way would make the whole code fresh. Likewise, an amendment by `Ord. 2000-7` goes
   to the wrong section if its swap is entered as `Ord. 00-7`.
4. **Some retyping resets an age, with no warning:** `1/2` to `½` and `(c)` to `©`, which word
   processors do unasked, `•` to `●` or to a symbol font's bullet, `Hawai'i` to `Hawaiʻi`, and
   `οδός` to `ΟΔΟΣ`.
5. **Some real changes don't count, with no warning:** `5'` to `5"`, `–5` to `5`, `-$5` to `$5`,
   `§ 4` to `¶ 4`, and `mW` to `MW`. Nor does an `amend` with one placeholder for both texts, such
   as `see ordinance` or `-`.
6. **A damaged history can pass in silence.** If the file ends inside its last cell, `Hitching post`
   to `Hitching-P` resets an age. A quote that opens a last cell by mistake swallows the rows after
   it, if the next quote ends a row, as in `6"`.
7. **A second header with its columns swapped is read as a section.** After `chapter,section`, the
   rows `section,chapter` and `2,B` make two chapters, named `section` and `2`. There's a warning
   only for those of the lost sections that the history names.

## 2027-01-07, at bfa97c3
Two more small bugs: a wrong label on the map, and a missed warning. No crash, lost map or slow run.
The code hasn't changed since the review above, so its findings still stand.

Tried on the built program, where that review didn't look:
- The warnings about repeals, enactments and unmatched numbers, on 3,000 random histories against a
  separate model. All agreed. Of 50,000 warnings sent to a slow reader, none was lost.
- About 164,000 one-character changes from all of Unicode 14: each change of case, and dropping each
  letter, digit, symbol or punctuation mark. They follow NOTES.md, but for two lone Greek accents.
- Spreadsheets' quirks, such as blank columns, short rows, line endings, stray quotes and other
  forms of date. Each was read rightly or refused by line.
- The map's labels, with fractions, long names and other scripts.
- Four runs that save one map at once, and runs that are killed while saving. The map stayed whole.
- Whole texts: 10,000 sections that are repealed and enacted again, in a history of 210 to 280 MB.
  It took 5 s in English, 10 s in French and 19 s in Greek.

The histories below have the same header and as-of date as those above.

### Bugs
**1. The map gives a chapter the wrong number if it has a fraction or a raised digit.** Codes use
such numbers for a chapter that's put between two others. With any history, and `-o map.ppm`:

    chapter,section
    Chapter 2½,1

- Right: a label that reads as two and a half, or `CHAPTER 2?`, since NOTES.md says that a character
  that the font lacks is drawn as `?`.
- Seen: `CHAPTER 21/2`. The map is byte for byte that of a chapter named `Chapter 21/2`. Likewise,
  `Chapter 6¹` is drawn as `CHAPTER 61`, which may be another chapter of the same code. The report
  has the right names.

**2. There's no warning about a changed figure unless its digits are ASCII.** These are full-width:

    1950-01-01,Ord. 1,1,enact,,,
    2020-01-01,Ord. 2,1,amend,,$１.００,$１００

- Right: the warning that `Ord. 2` may change a number, as for `$1.00` to `$100`. NOTES.md promises
  it when a change of punctuation "splits or joins digits", and its exceptions don't include these.
- Seen: exit 0 and no warning. The row is `restyled`, and the section stays at 77 years. Arabic
  `١.٥` to `١٥` and Devanagari `१.००` to `१००` do the same.

### For the owner to decide
None of these breaks a rule in README.md or NOTES.md, but each could hurt a user. The worst is
first.

1. **A renumbering that's entered as a repeal and an enactment often gets no warning.** The rows
   need the section's whole text, which usually starts with its own number. So one ordinance repeals
   1, `Sec. 1. No hitching.`, and enacts 2, `Sec. 2. No hitching.`, and the age goes from 77 years
   to 7 in silence. It's also silent if both texts are empty, or if they match but the rows say
   `Ord. 7` and `Ord.7`.
2. **Common ways of numbering ordinances put one day's in the wrong order, with no warning.** With 1
   from 1950 and 2 from 1990, let `Ord. 99-45` amend 1 and `Ord. 00-3` swap the two, both effective
   2000-07-01. The swap goes first, so the wrong section is amended: 1 is 26 years old and 2 is 77,
   where `1999-45` and `2000-3` give 37 and 26. `45-1999` and `3-2000` go wrong in the same way.
3. **One placeholder for both texts makes a replacement a re-enactment.** A repeal and an enactment
   of section 1 that both say `see file` keep its 77 years, with no warning. With empty cells, the
   section is new and there's a warning.
4. **A number with a no-break space inside can't be traced as it's printed.** The report and the
   worklist show `§<NBSP>1` with a plain space, and `--trace "§ 1"` says that it isn't listed.
5. **An invisible left-to-right mark (U+200E) inside a heading is printed as `�`,** in the report and
   the worklist. Text that's pasted from a web page can have one, as in `§ <U+200E>10.99`.
6. **Long chapter names can all get one label.** `Title 17 Zoning and Land Use, Chapter 17.04` and
   `…17.08` are both cut before their numbers. A name in Cyrillic or Chinese is all `?`.
7. **A line with just a space on it refuses the file,** as a row with "a different number of cells
   than the header", though it looks like the empty lines that are skipped.
