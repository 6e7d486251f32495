# Notes

## Open questions
None.

## Rules that must always hold
1. A task passes exactly when, for every permit type that its phrases require, some permit of that
   type is in force, names its crew and includes its shift.
2. One permit never counts as two different types. Even a row that isn't in force can't give it a
   second one, and no name in the table stands for two.
3. A failing task's report names every missing permit type, and none that's covered.
4. Every hazard phrase that's in a description as whole words is found, whatever its case, even
   where it overlaps another. Part of a word is never a match.
5. Every task is in the report, and the command succeeds only if all of them pass.
6. A row that can't be understood is never skipped. It stops the check, which says where it is.
7. A phrase or a required type that has one of the marks of a list, which README.md gives for each,
   stops the check. It's never taken as one item.
8. Two stray quotes in the same column never join complete rows into one, in any of the files.
9. No task is ever covered by a withdrawn permit, or by a row whose dates leave out the day,
   whatever the rows' order.
10. The day comes only from `--date`, and never from the clock. A file with a date column is never
    checked without a day, nor a day against a file that lacks one of the two.
11. Without `--date`, and with no `status`, `valid from` or `valid until` column, every permit
    counts, unless rule 13 refuses the file. The report says nothing about days or what's in force.
12. A permit typed with one of a type's other names is judged as it would be with the type's own
    name, whichever row of the table gives that name.
13. A permits file gets no report if it has no `status` column but a heading contains `status` or is
    `state`, or if there's no `--date` but a heading contains `valid` or `expir`.
14. A table gets no report if a phrase has `*`, `?`, `=`, `(` or `)`, plain or full-width.
15. Writing a Greek name or id in capitals changes no verdict.

## Other rules
- A shift is a name, and a permit lists the shifts that it includes. So a permit for `06:00-18:00`
  doesn't cover `08:00-12:00`.
- `active` and `issued` mean that a permit stands. Any other status, in any of its rows, withdraws
  all of them, whatever that row's own crews, shifts and dates.
- Rule 13 refuses even a file with no rows, and names the leftmost such heading. A missing column,
  or a date column without `--date`, is reported first.
- Only `;` makes a status a list. So `Active, extended` is one status, which withdraws the permit.
- A row covers from its first day to its last, both included. Only the day on which a shift begins
  counts, so a night shift is covered by a permit that ends that day.
- A date is a real day written as YYYY-MM-DD, in the years 0000 to 9999. Spaces and invisible
  characters may pad it in a cell, but not in `--date`. If `--date` is given twice, the last counts.
- Under a MISSING line, a `not in force` line lists the permits that would have covered the type but
  for their status or dates. Each is listed once, by its nearest row, and ties go by the file's
  order. A withdrawn one shows the status of its first withdrawing row. Three are shown at most.
- Punctuation counts in names and ids, so `P-1` with a hyphen and `P–1` with a dash are two permits,
  and may have two types, and withdrawing one leaves the other. Turkish `Işık` and `IŞIK` are two
  crews, since pairing them would also give crew `Kır` the permits of crew `Kir`.
- Punctuation in a description doesn't break a phrase, since a missed hazard is worse than a false
  alarm. "hot work" is found in "hot-work", and also in "It's hot. Work indoors."
- A word is a run of letters and digits, so "11 kV" doesn't match "11kV".
- Accents count, since ignoring them would raise false alarms in languages such as Vietnamese. Greek
  ones don't, in a phrase, a name or an id, since capitals drop them. That's any mark on a Greek
  letter, except that a subscript iota counts as ι. A `΄` that's typed by itself is punctuation, so
  `Α΄` and `Α` are two crews. Two headings that differ by a Greek accent aren't repeats.
- An apostrophe separates words, even U+02BC, which Unicode calls a letter. Stretching an Arabic
  word doesn't change it.
- In the scripts that README.md lists as written without spaces, each letter counts as a word, with
  the vowel signs and other marks that are on it. Bopomofo's spacing tone marks are punctuation.
- Invisible characters in a phrase or a description are ignored, except that a zero-width space
  separates words. Ligatures, full-width letters, subscript digits and Roman numerals match their
  plain forms, and Turkish İ and ı match i. Superscript digits and symbols, such as ², ™ and ㎸,
  count as punctuation.
- Invisible characters don't count in a name, an id or a heading, and a cell with nothing else is
  blank.
- Negation isn't understood: "no hot work" requires a hot work permit.
- A phrase that's listed more than once requires all the types that it's listed with.
- In `requires`, a type's own name is its first, and the report shows no other. A full-width `＝` is
  part of a name, and so is an `=` in the other two files.
- An `=` is part of a type's name only straight after a plain `<` or `>`. So `> =`, `=>` and `＞=`
  separate names, and so does the second `=` of `>==`.
- A table that gives one name to two types is refused at the row that gives the name its second
  type, even if no permit has that name.
- A type's names may be repeated, even its own. A blank one is refused, and so is a line break beside
  an `=`, though not one beside a `;`.
- All scripts' commas count in a phrase, as in a required type: any punctuation that Unicode calls a
  comma or a semicolon.
- A sign such as `/` or `+` is refused even at the start or end of a phrase, but a tab there is only
  padding. A raised `⁺`, as in "Cr⁶⁺", isn't such a sign.
- A phrase with a mark of a pattern is refused as one, even if it also looks like a list or has no
  words.
- A phrase with no words is refused, and so is a hazard table with no phrases.
- A blank cell in a needed column is refused, and never means "all". A wholly blank row is ignored.
- Text in a column with no heading is refused, unless it's to the left of all the headings, as row
  numbers are.
- A heading is refused like any other cell if it may be joined rows. For that rule a cell's lines
  end at LF or CR, and columns with no heading count too.
- A row that has all the needed headings again is refused, so two files can't simply be joined. So
  are two columns with the same heading, even extra ones.
- A task has one crew and one shift. For more, repeat its row, and each is judged and counted alone.
- A permit covers each of its crews on each of its shifts, for any number of tasks. It may have
  several rows, each with its own crews, shifts and dates, but it's refused if they give it
  different types, or even two names of one type.
- A day with no tasks passes, and a permit that no task needs is ignored.
- The first problem in a file stops the check, and no report is printed.
- Tasks are reported in the file's order, and phrases in the table's. A description is shown on one
  line, and control characters are shown as U+FFFD.
