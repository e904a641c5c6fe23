# Notes

## Open questions
None.

## Rules that must always hold
1. Only a substantive amendment changes a section's age. A typo correction never does.
2. An amendment that changes only whitespace, letter case or punctuation is never substantive,
   however it was classed.
3. A renumbered section keeps its own history, and no number inherits another section's dates.
4. A section's age is the whole years since its most recent substantive amendment on or before the
   as-of date: never fewer, and never more.
5. The map has one cell for each section, in code order, and an older section never looks fresher.
6. No section that a chapter's list leaves out is older than one that it shows.
7. A section that one ordinance repeals and re-enacts, under its number and in the same words, is
   exactly as old as if neither row were there.
8. A refused run leaves the last map as it was.
9. A trace shows everything that was done to its section, once, and nothing that was done to
   another.
10. The starred line, the worklist, the report and the map always agree on a section's age.
11. A worklist has each section that's old enough or undated exactly once, and no other.
12. An amendment never changes an age before its date, and counts from that day on.
13. A row that's dated after the as-of date is pending. It counts toward no age, is never starred,
    and never passes without a warning.
14. A listed section that only awaits its repeal keeps its age.
15. If another order of one day's ordinances would give a section another age, there's a warning or
    a refusal.

## Other rules
- The history's author classes an amendment, as `amend` or `correct`. The tool only ever overrules
  `amend`.
- Enactment starts an age. A section with no enactment or substantive amendment is undated, and no
  age is guessed.
- `$1.00` to `$100` isn't substantive, since only punctuation changes. There's a warning when such a
  change splits or joins digits, or alters a `.`, `,`, `/`, `:` or `-` just before one. Adding or
  dropping a thousands comma gets none. Nor do `5'` to `5"`, `–5` (with a dash) to `5`, `A & B` to
  `A / B`, or `mW` to `MW`, which aren't substantive either.
- Some retyping is substantive, unless it's entered as `correct`: `•` to a symbol font's bullet, and
  capitals that drop their accents, as Greek ones do. So can Greek with iota subscripts be, if its
  accents are reordered and only some of its letters are recased.
- An amendment of February 29 has its anniversary on March 1 in a common year.
- Punctuation is what Unicode calls so, with `` ` `` and `´`, and without `%` and `‰`. Accents and
  symbols such as `$` and `<` are part of the wording.
- The minus sign `−`, the fraction slash `⁄` and the letter `ʼ` are `-`, `/` and `'`, both in the
  wording and in the warning about figures. So `ŉ`, whose capital is `ʼN`, is `'n`.
- Invisible characters, such as soft hyphens and control characters, count as whitespace.
- An accented letter is the same whether it's typed as one character or as two. The dot on an `i` or
  a `j` isn't an accent, so `i`, `ı`, `I` and `İ` are one letter.
- Section numbers and the names of chapters and ordinances are compared exactly, apart from
  whitespace at either end. So is the number that's given to `--trace`.
- A file is refused if its header lacks a column or names one twice, even one that's ignored. A
  history can have a header and no rows, but can't be an empty file.
- A list of sections is refused if it's empty, repeats a number, or splits a chapter in two. So
  is one with a row whose `chapter` and `section` cells repeat those names, in any letter case.
- A history row is refused if its date isn't a whole one, if it's an `amend` with neither text, or
  if it has a `new_section` and isn't a `renumber`. An `amend` with one text adds or strikes it.
  Whitespace alone is no text, but punctuation is.
- A pending row is refused for the same mistakes as any other, and gets the same warnings about its
  text. A trace marks it `(pending)`, and `later_ordinances` leaves its ordinance out.
- The one warning about pending rows comes before the others, and a refused history gets none. It
  counts every pending row in the file, even one of an unlisted section, and a re-enactment as two.
- A pending renumbering is in `formerly`, in the report's `(as 6.20)` and in the message for an
  unlisted `--trace` number, as any other is.
- A re-enactment, and a renumbering to the same number, both free and fill that number. So while one
  is pending, a section whose repeal comes after it is undated, with the usual warning.
- Ordinances of one day take effect in the order of the numbers in their names, where `1,000` is
  one number.
- The number in a warning about that order is the first that the day's rows name, of those that need
  the warning, with a row's `section` before its `new_section`. A history that contradicts itself in
  the guessed order is refused, with no such warning.
- A history is refused if two names of one date have the same numbers, differ only in whitespace,
  letter case or punctuation, and affect the same section number, as `section` or `new_section`.
- Any other two names are two ordinances, such as `12` and `12-A`. If they have the same date and
  numbers, they go in the order of their spelling, with a warning if they affect the same section.
  Each is paired with the first in the file that affects that section, and a pair gets one warning.
- A number that first appears in any row but `enact` is taken for a section older than the history.
- An enacted section gets at most one warning about its text, which gives both doubts if it has two.
  If several repealed sections have its wording, the first is named, and one that's also re-enacted
  only if there's no other. A figure that a re-enactment changes is reported at the `enact` row.
- A history is refused if it gives two sections one number, changes a number that's been given up,
  or gives one up twice in an ordinance.
- Sections are ranked by date, and ties stay in code order. A tie that doesn't fit is counted.
- A number that's in force in only one of the two files gets a warning, unless the history never
  mentions it. Then it's just undated. Warnings don't change the exit code.
- The map's labels are in capitals without accents, and are cut at 32 characters. A character that
  the font lacks is drawn as `?`. The report has the names in full.
- A raised, lowered or circled digit or number is drawn as `?` too. A one-character fraction is set
  off by a space from any digit or fraction beside it, even a raised one. So is any other sign
  that's spelled out with digits, such as `⒈`, where those would join another's.
- A mistake in a file is reported before an unlisted `--trace` number is, and so are the warnings.
  The sections that formerly had that number are named in code order.
- A renumbering to the same number has a line in a trace, and its ordinance counts in
  `later_ordinances`. Two ordinances of one name and different dates count as two.
- The worklist's `years` has no thousands comma, as the report has from 1,000 years on.
- The worklist's cells aren't guarded against spreadsheets, and are quoted only for a comma or a
  quote.
- `--oldest` has to be at least 1, even where it has no effect.
