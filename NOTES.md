# Notes

## Open questions
None.

## Rules that must always hold
1. A task passes exactly when, for every permit type that its phrases require, some permit of that
   type is in force, names its crew and includes its shift.
2. No task is ever covered by a withdrawn permit, or by a row whose dates leave out the day,
   whatever the rows' order.
3. One permit never counts as two different types. Even a row that isn't in force can't give it a
   second one, and no name in the table stands for two.
4. No verdict depends on which of its type's names a permit was typed with, whichever row of the
   table gives that name, or on whether a Greek name or id is in capitals.
5. Every hazard phrase that's in a description as whole words is found, whatever its case, even
   where it overlaps another. Part of a word is never a match.
6. Every task is in the report, which names every permit type that it lacks, and calls no other
   missing. The command succeeds only if every task passes.
7. A row that can't be understood is never skipped, and two stray quotes in the same column never
   join complete rows into one. Either stops the check, which says where it is.
8. A phrase with a mark of a list or a pattern, or a required type with a mark of a list, is never
   taken as one item. It stops the check. README.md gives the marks for each.
9. A permits file is never checked without the statuses or dates that its headings suggest, by the
   rule in README.md. The day comes only from `--date`, and never from the clock. A date column
   needs a day, and a day needs both date columns.

## Other rules
These are the ones that neither SPEC.md nor README.md gives.

**Words**
- A word is a run of letters and digits, so "11 kV" doesn't match "11kV". An apostrophe separates
  words, even U+02BC, which Unicode calls a letter. Stretching an Arabic word doesn't change it.
- The search would rather raise a false alarm than miss a hazard. So "hot work" is found in "no hot
  work", and in "It's hot. Work indoors."
- In a script that's written without spaces, each letter counts as a word, with the vowel signs and
  other marks that are on it. Bopomofo's spacing tone marks are punctuation.
- Ligatures, full-width letters, subscript digits and Roman numerals match their plain forms, and
  Turkish İ and ı match i. Superscript digits and symbols, such as ², ™ and ㎸, are punctuation.

**Spelling**
- Invisible characters are ignored in a phrase, a description, a name, an id or a heading, and a
  cell with nothing else is blank. But a zero-width space separates the words of a phrase or a
  description.
- Punctuation counts in names and ids, so `P-1` with a hyphen and `P–1` with a dash are two permits.
- A Greek accent is any mark on a Greek letter, except that a subscript iota counts as ι. A `΄`
  that's typed by itself is punctuation, so `Α΄` and `Α` are two crews.
- Headings are compared without regard to case or extra spaces, but Greek accents count in them.

**Permits**
- A shift is only a name, so a permit for `06:00-18:00` doesn't cover `08:00-12:00`. A night shift
  is covered by a permit that ends on the day on which it begins.
- A comma doesn't make a status a list, so `Active, extended` is one, which withdraws the permit.
- A date is in the years 0000 to 9999. Spaces and invisible characters may pad it in a cell, but not
  in `--date`. If `--date` is given twice, the last counts.
- A permit that no task needs is ignored, and a day with no tasks passes.

**Refusals**
- A list's commas and semicolons are any punctuation that Unicode calls one. A sign such as `/` or
  `+` is refused even at the start or end of a phrase, but a tab there is only padding. A raised
  `⁺`, as in "Cr⁶⁺", isn't such a sign.
- A phrase with a mark of a pattern is refused as one, even if it also looks like a list or has no
  words.
- A name for two types is refused at the row that gives it the second, even if no permit has that
  name. Repeating a name for the same type is fine, even its own.
- A heading that's slightly off is refused even in a file with no rows, and the leftmost is named. A
  missing column, or a date column without `--date`, is reported first.
- For the rule on a cell that may be several rows, lines end at LF or CR, and columns with no
  heading count too.

**The report**
- Tasks are in the file's order, and phrases in the table's. A description is shown on one line, and
  control characters are shown as U+FFFD.
- A "not in force" line lists each permit once, by its nearest row, and ties go by the file's order.
  A withdrawn one shows the status of its first withdrawing row.
