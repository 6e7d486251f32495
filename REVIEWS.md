# Reviews

## 2027-01-07, of f07e7c5
One bug was found, and it needs Greek names or ids. None was found in a type's other names.

**Tried,** on the built program:
- 3,000 generated days against a separate model, with overlapping phrases, other names, statuses and
  dates. The verdicts, the covering permits, the missing types and the exit codes all agreed.
- Blank, repeated and clashing names around `=`, and the edges of dates.
- Stray quotes and commas, line endings, byte-order marks, other encodings, control characters, and
  words and names in a dozen scripts.
- Files that were empty, cut short, doubled, swapped, linked or piped, the report fed back in, and
  a full or closed output.
- A 20 MB description, 100,000 names for one type, 16,000 columns and a million blank rows, each
  under a second. The slowest was 1,000 tasks against 200,000 permits, with 1,000 permits covering
  each task: 8 s and 930 MB.

### Bug: a Greek name or id in capitals is another name, so a revoked permit can cover a task

    hazards.csv   phrase,requires
                  welding,Hot Work
    tasks.csv     id,crew,shift,description
                  T1,Steel,day,Welding
    permits.csv   id,type,crews,shifts,status
                  Άδεια-1,Hot Work,Steel,day,Active
                  ΑΔΕΙΑ-1,Hot Work,Steel,day,Revoked

**The right answer** is FAIL and exit 1, with `not in force: Άδεια-1 (Revoked)`. `ΑΔΕΙΑ` is how
`Άδεια` is written in capitals. README.md says that names are alike apart from case, with Turkish as
the only exception. NOTES.md says that Greek accents don't count, since capitals drop them, and its
rule 9 says that a withdrawn permit never covers a task.

**The program** printed PASS and `covered: Hot Work, by Άδεια-1`, and exited with 0. With
`ΆΔΕΙΑ-1`, which keeps the accent, it gave the right answer.

Three more cases of it:
- `Άδεια-1` as Confined Space and `ΑΔΕΙΑ-1` as Gas Test should be refused as one permit with two
  types. They covered both types of one task, with exit 0.
- A task of crew `Ομάδα Α` should be covered by a permit for `ΟΜΑΔΑ Α`. It got MISSING.
- The type `Θερμή Εργασία` should be covered by a permit typed `ΘΕΡΜΗ ΕΡΓΑΣΙΑ`. It got MISSING.

### For the owner to decide
These follow README.md or NOTES.md, so they aren't counted as bugs. But each was seen to end in
exit 0 with no warning, where work could start without its permit. The likeliest come first.

1. **Other headings for status or dates are ignored.** A revoked or expired permit covers its task
   if the heading is `permit status`, `Status:` or `expiry`. So it does with `valid_from` and
   `valid_until`, when there's no `--date`. Should a near miss be refused?
2. **Only the listed forms of a word are found.** With `hot work` and `manhole` in the table, "Hot
   works in manholes" needs no permit. Nor does Korean "용접작업" with `용접`, or Arabic "اللحام"
   with `لحام`.
3. **An unquoted comma can move text into an extra column,** when the row leaves off its last cell.
   Under `phrase,requires,notes`, the row `welding,Hot Work, Gas Test` never requires Gas Test. The
   same loses "manhole" from `Sweep, then manhole`, and "revoked" from `Issued, then revoked`.
4. **A withdrawal under a slightly different id withdraws nothing.** `HW-17` still covers after
   `HW–17` or `HW 17` is revoked, and so does `007` after `7`, or `İzin-1` after `izin-1`.
5. **Some lists are taken as one item.** The phrases `cutting and welding` and `cutting • welding`
   miss "Welding". One permit covers the type `Entry & Gas`. With a `;` forgotten, as in
   `Confined Space = CS Gas Test = GT`, a `GT` permit alone passes the task, as Confined Space.
6. **A type with `>=` in it becomes two names.** With `Voltage >= 1 kV` and `Voltage >= 11 kV` in
   the table, a permit typed `1 kV` covers the 11 kV task, and one typed `Voltage >= 11 kV` doesn't.
7. **Two stray quotes can still swallow tasks if a row is short.** Under
   `id,crew,shift,description,notes`, the lines `T1,Steel,day,Sweep,"x` and `T2,A,day,manhole 6"`
   give "1 task: 1 passed", and T2 is never judged.
8. **Text to the left of all the headings is dropped.** Under `,phrase,requires`, the row
   `welding,grinding,Hot Work` doesn't make welding a hazard.
9. **Unicode's idea of a letter can hide a phrase.** "ℹ️Welding" isn't found, since that emoji is a
   letter, though "⚠️Welding" is. `动火` isn't found in "动⽕作业", whose look-alike U+2F55 is a
   symbol. Text that's copied from a PDF can have such characters.
10. **A file may lose its rows unnoticed.** A tasks file that's cut short at "Pipe weld" passes. So
    does one with an extra last column whose lines end in U+0085 or U+2028, as "0 tasks".
