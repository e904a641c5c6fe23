# Notes

## Open questions
None.

## Rules that must always hold
1. A section's age is the whole years since its latest enactment or substantive amendment on or
   before the as-of date: never fewer, and never more. A row that's dated after that is pending. It
   counts toward no age, is never starred, and never passes without a warning.
2. A typo correction is never substantive. Nor is an amendment that changes only whitespace, letter
   case or punctuation, however it was classed.
3. A renumbered section keeps its own history, and no number inherits another section's dates.
4. A section that one ordinance repeals and re-enacts, under its number and in the same words, is
   exactly as old as if neither row were there.
5. A listed section that only awaits its repeal keeps its age.
6. If another order of one day's ordinances would give a section another age, there's a warning or a
   refusal.
7. The map has one cell for each section, in code order, and an older section never looks fresher.
8. No section that a chapter's list leaves out is older than one that it shows.
9. A worklist has each section that's old enough or undated exactly once, and no other.
10. A trace shows everything that was done to its section, once, and nothing that was done to
    another.
11. The starred line, the worklist, the report and the map always agree on a section's age.
12. A refused run leaves the last map as it was.

## Other rules
### Wording
- Punctuation is what Unicode calls so, with `` ` `` and `´`, and without `%` and `‰`. Accents and
  symbols such as `$` and `<` are part of the wording. Invisible characters, such as soft hyphens
  and control characters, count as whitespace.
- The minus sign `−`, the fraction slash `⁄` and the letter `ʼ` are `-`, `/` and `'`, both in the
  wording and in the warning about figures. So `ŉ`, whose capital is `ʼN`, is `'n`.
- An accented letter is the same whether it's typed as one character or as two. The dot on an `i` or
  a `j` isn't an accent, so `i`, `ı`, `I` and `İ` are one letter.

### Dates and numbers
- An amendment of February 29 has its anniversary on March 1 in a common year.
- Section numbers and the names of chapters and ordinances are compared exactly, apart from
  whitespace at either end. So is the number that's given to `--trace`.
- A number that first appears in any row but `enact` is taken for a section older than the history.
- A re-enactment, and a renumbering to the same number, both free and fill that number. So while one
  is pending, a section whose repeal comes after it is undated, with the usual warning.

### Refusals
- A file is refused if its header lacks a column or names one twice, even one that's ignored. A
  history can have a header and no rows, but can't be an empty file.
- A row is refused if it has more or fewer cells than the header, even if it's just one space. Empty
  lines and rows of blank cells are skipped.
- A list of sections is refused if it's empty, repeats a number, or splits a chapter in two. So is
  one with a row whose `chapter` and `section` cells repeat those names, in any letter case.
- A history row is refused if its date isn't a whole one, if it's an `amend` with neither text, or
  if it has a `new_section` and isn't a `renumber`. An `amend` with one text adds or strikes it.
  Whitespace alone is no text, but punctuation is.
- Only the first mistake is reported, with no warnings. One in the list of sections comes first,
  then one in a history row, then two spellings of a name, and then a contradiction. An unlisted
  `--trace` number is reported after all of those, and after the warnings.
- `--oldest` has to be at least 1, even where it has no effect.

### Warnings
- Warnings go by kind: pending rows, figures in amendments, enactments, like names, the order of one
  day's ordinances, and then numbers that the two files disagree on.
- The warning about pending rows counts every one in the file, even one of an unlisted section, and
  a re-enactment as two.
- The warning about a figure is for a change that isn't substantive, but splits or joins digits, or
  alters a `.`, `,`, `/`, `:` or `-` just before one. Adding or dropping a thousands comma gets
  none. For a re-enactment, it's reported at the `enact` row.
- An enacted section gets at most one warning about its text, which gives both doubts if it has two.
  If several repealed sections have its wording, the first is named, and one that's also re-enacted
  only if there's no other.
- Each like name is paired with the first in the file that affects that section, as `section` or
  `new_section`, and a pair gets one warning.
- Numbers that exactly the same ordinances share get one warning about their order. It gives the
  first that the day's rows name, with a row's `section` before its `new_section`.
- A number that's in force in only one of the two files gets a warning, unless the history never
  mentions it. Then it's just undated.

### What's printed and drawn
- A pending renumbering is in `formerly`, in the report's `(as 6.20)` and in the message for an
  unlisted `--trace` number, as any other is. That message names sections in code order.
- A renumbering to the same number has a line in a trace, and its ordinance counts in
  `later_ordinances`. Two ordinances of one name and different dates count as two.
- The worklist's `years` has no thousands comma, as the report has from 1,000 years on. Its cells
  aren't guarded against spreadsheets, and are quoted only for a comma or a quote.
- The map's labels are in capitals without accents. A raised, lowered or circled digit or number is
  drawn as `?`. A one-character fraction is set off by a space from any digit or fraction beside it,
  even a raised one. So is any other sign that's spelled out with digits, such as `⒈`, where those
  would join another's.
