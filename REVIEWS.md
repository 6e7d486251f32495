# Reviews

## 2027-01-07, of f07e7c5
One bug was found, and it needs Greek names or ids. None was found in a type's other names.

**Tried,** on the built program:
- 3,000 generated days against a separate model, with overlapping phrases, other names, statuses and
  dates. The verdicts, the covering permits, the missing types and the exit codes all agreed.
- Blank, repeated and clashing names around `=`, and the edges of dates.
- Stray quotes and commas, line endings, byte-order marks, other encodings, control characters, and
  words and names in a dozen scripts.
- Files that were empty, cut short, doubled, swapped, linked or piped, the report fed back in, and
  a full or closed output.
- A 20 MB description, 100,000 names for one type, 16,000 columns and a million blank rows, each
  under a second. The slowest was 1,000 tasks against 200,000 permits, with 1,000 permits covering
  each task: 8 s and 930 MB.

### Bug: a Greek name or id in capitals is another name, so a revoked permit can cover a task

    hazards.csv   phrase,requires
                  welding,Hot Work
    tasks.csv     id,crew,shift,description
                  T1,Steel,day,Welding
    permits.csv   id,type,crews,shifts,status
                  Άδεια-1,Hot Work,Steel,day,Active
                  ΑΔΕΙΑ-1,Hot Work,Steel,day,Revoked

**The right answer** is FAIL and exit 1, with `not in force: Άδεια-1 (Revoked)`. `ΑΔΕΙΑ` is how
`Άδεια` is written in capitals. README.md says that names are alike apart from case, with Turkish as
the only exception. NOTES.md says that Greek accents don't count, since capitals drop them, and its
rule 9 says that a withdrawn permit never covers a task.

**The program** printed PASS and `covered: Hot Work, by Άδεια-1`, and exited with 0. With
`ΆΔΕΙΑ-1`, which keeps the accent, it gave the right answer.

Three more cases of it:
- `Άδεια-1` as Confined Space and `ΑΔΕΙΑ-1` as Gas Test should be refused as one permit with two
  types. They covered both types of one task, with exit 0.
- A task of crew `Ομάδα Α` should be covered by a permit for `ΟΜΑΔΑ Α`. It got MISSING.
- The type `Θερμή Εργασία` should be covered by a permit typed `ΘΕΡΜΗ ΕΡΓΑΣΙΑ`. It got MISSING.

### For the owner to decide
These follow README.md or NOTES.md, so they aren't counted as bugs. But each was seen to end in
exit 0 with no warning, where work could start without its permit. The likeliest come first.

1. **Other headings for status or dates are ignored.** A revoked or expired permit covers its task
   if the heading is `permit status`, `Status:` or `expiry`. So it does with `valid_from` and
   `valid_until`, when there's no `--date`. Should a near miss be refused?
2. **Only the listed forms of a word are found.** With `hot work` and `manhole` in the table, "Hot
   works in manholes" needs no permit. Nor does Korean "용접작업" with `용접`, or Arabic "اللحام"
   with `لحام`.
3. **An unquoted comma can move text into an extra column,** when the row leaves off its last cell.
   Under `phrase,requires,notes`, the row `welding,Hot Work, Gas Test` never requires Gas Test. The
   same loses "manhole" from `Sweep, then manhole`, and "revoked" from `Issued, then revoked`.
4. **A withdrawal under a slightly different id withdraws nothing.** `HW-17` still covers after
   `HW–17` or `HW 17` is revoked, and so does `007` after `7`, or `İzin-1` after `izin-1`.
5. **Some lists are taken as one item.** The phrases `cutting and welding` and `cutting • welding`
   miss "Welding". One permit covers the type `Entry & Gas`. With a `;` forgotten, as in
   `Confined Space = CS Gas Test = GT`, a `GT` permit alone passes the task, as Confined Space.
6. **A type with `>=` in it becomes two names.** With `Voltage >= 1 kV` and `Voltage >= 11 kV` in
   the table, a permit typed `1 kV` covers the 11 kV task, and one typed `Voltage >= 11 kV` doesn't.
7. **Two stray quotes can still swallow tasks if a row is short.** Under
   `id,crew,shift,description,notes`, the lines `T1,Steel,day,Sweep,"x` and `T2,A,day,manhole 6"`
   give "1 task: 1 passed", and T2 is never judged.
8. **Text to the left of all the headings is dropped.** Under `,phrase,requires`, the row
   `welding,grinding,Hot Work` doesn't make welding a hazard.
9. **Unicode's idea of a letter can hide a phrase.** "ℹ️Welding" isn't found, since that emoji is a
   letter, though "⚠️Welding" is. `动火` isn't found in "动⽕作业", whose look-alike U+2F55 is a
   symbol. Text that's copied from a PDF can have such characters.
10. **A file may lose its rows unnoticed.** A tasks file that's cut short at "Pipe weld" passes. So
    does one with an extra last column whose lines end in U+0085 or U+2028, as "0 tasks".

## 2027-01-07, of fee560a
A second look at the same code, where the review above didn't look. One more bug was found, which
few sites could meet. The Greek bug above is still there, and matters more.

**Tried,** on the built program:
- 4,000 generated days against a separate model, comparing the whole report byte for byte. They had
  shuffled columns, other names, leap days, and 13,000 "not in force" lines with many ties. With one
  or two cells blanked, 3,400 of them were refused at the right line. The release build agreed too.
- About 9,800 signs, spaces and controls on each side of a phrase, and 4,700 letters in a crew's name
  against their other case or decomposed form. All followed NOTES.md and README.md.
- Missing, extra and misspelled arguments, direction marks in the report, and the habits of people
  who fill in tables, such as wildcards, ditto marks and corrections.
- 100,000 phrases, phrases nested 100 deep and 600,000 accents on one letter, each in about a second
  or less. A year's register of 20,000 rows, with 200 tasks, took 0.2 s. Larger ones are in gap 19.

### Bug: a phrase is missed in some scripts that are written without spaces

    hazards.csv   phrase,requires
                  ꦭꦱ꧀,Hot Work
    tasks.csv     id,crew,shift,description
                  T1,Steel,day,ꦭꦱ꧀ꦮꦼꦱꦶ
    permits.csv   id,type,crews,shifts

**The right answer** is FAIL and exit 1, with Hot Work missing. The description is "las wesi" (iron
welding) in Javanese script, which has no spaces between words, and the phrase is "las". NOTES.md
says that in a script that's written without spaces, a phrase is found anywhere in a sentence.

**The program** printed PASS and `phrases: none`, and exited with 0. With a space between the two
words, it gave the right answer. Balinese (`ᬮᬲ᭄` in `ᬮᬲ᭄ᬩᭂᬲᬶ`) and Yi (`ꀀꀁ` in `ꀀꀁꀃ`) are missed
too. The Chinese, Japanese and Thai sentences that were tried were right.

### For the owner to decide
These go on from the ten above, and aren't counted as bugs either. Gaps 11 to 17 were each seen to
end in exit 0 with no warning. The likeliest come first.

11. **A phrase that's written as a pattern is accepted, and misses what was meant.** `weld*` misses
    "Welding", and `scaffold(s)` misses both "scaffold" and "scaffolds". `hot work (grinding)` misses
    "hot work". Now that `=` gives a type other names, someone may also write the phrase
    `cutting = brazing`, which misses "Brazing". Should these be refused, as `/` is?
12. **A description that says nothing passes.** Under a welding task, another crew's "as above" or
    ditto mark needs no permit. Nor does a spreadsheet's `#REF!`, though a blank cell is refused.
13. **A later row can't shorten a permit.** If one row runs to 2027-01-31, and a correction with the
    same id ends on 2027-01-05, the permit still covers 2027-01-07.
14. **Extra columns that look needed are ignored in the other two files too** (see gap 1). A type
    under `requires 2` isn't required, and a phrase under `description 2` isn't found. A task whose
    `date` column says 2027-01-08 passes with `--date 2027-01-07`, on a permit that ends on the 7th.
15. **A row that withdraws several permits withdraws none** (see gap 4). `HW-1` still covers after a
    Revoked row with the id `"HW-1, HW-2"`. So does `HW-17` after `HW-１７`, with full-width digits.
16. **Two usual ways to type one word don't match.** Romanian `înălțime` (height) misses "înălţime",
    with a cedilla. Persian `جوشکاری` (welding) misses "جوشكاري", from an Arabic keyboard. So it is
    with Vietnamese `hóa chất` and "hoá chất", Russian `подъём` and "ПОДЪЕМ", and `60°C` and "60℃".
17. **Stray quotes in different columns can swallow a task, even when the rows are complete.** With
    ditto marks typed by hand, `T2,",","` and `T3,Drainage,",Sweep` become one task, which passes as
    `T2 (crew ,, shift T3,Drainage,)`.
18. **A file that isn't UTF-8 is refused with no line.** With a "90°" in Windows-1252 on line 302,
    the message is only "it isn't UTF-8 text".
19. **Memory grows with the tasks times the rows that name their crews.** Five years of closed
    permits, in 100,000 rows, took 6 s and 925 MB for 500 tasks in 20 crews. For 1,000 tasks in 5
    crews, they took 33 s and 7.4 GB. Just 200 permits that each name 200 crews took 6.3 GB for 1,000
    tasks. All of these are far beyond a usual site's day.
