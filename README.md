# Permit to work cross-check

Finds hazard phrases in the day's task descriptions, and checks that each task has a permit of every
type that they require, in force for its crew and its shift.

    stet release -o out/permit-check
    out/permit-check example/hazards.csv example/tasks.csv example/permits.csv

It prints every task and then a summary. This task is one of the example's three:

    FAIL  T-102 (crew Drainage, shift night)
          task:    HOT WORK on the pump in manhole 4
          phrases: "hot work", "manhole"
          covered: Confined Space, by CS-03
          MISSING: Hot Work, for "hot work"
          MISSING: Gas Test, for "manhole"

It exits with 0 if every task passes, 1 if any lacks a permit, 2 if an argument or a file is wrong,
and 3 if the report couldn't be written.

## The files

Each is CSV in UTF-8, with headings in its first row. Columns may be in any order, and extra ones
are ignored if they have a heading, unless it looks like a permit's status or dates. A column in
**bold** may hold a list, with `;` between its items. Put quotes around a cell that has a comma.
Otherwise, what follows the comma may land in an extra column and be ignored.

| File | Columns | Example row |
|-|-|-|
| Hazards | **phrase**, **requires** | `confined space; manhole,Confined Space; Gas Test` |
| Tasks | id, crew, shift, description | `T-103,Finishing,day,Paint the site office` |
| Permits | id, type, **crews**, **shifts** | `HW-17,Hot Work,Steel; Drainage,day` |

Phrases match whole words in any case, whatever spaces or punctuation are between the words. So
"hot work" is found in "HOT-WORK" but not in "hot works". **List each form that people write,** as
in `weld; welds; welding`. Accents count, apart from Greek ones, so list both "échafaudage" and
"echafaudage". Crews, shifts and permit types are names, which have to be spelled alike in each
file, apart from case, Greek accents and extra spaces, unless the table gives a type other names.
Ids are compared in the same way, so `ΑΔΕΙΑ-1` is `Άδεια-1`. A name with Turkish İ or ı has to keep
that letter's case too.

In these scripts, which are written without spaces, a phrase is found anywhere in a sentence, even
inside a longer word: Chinese (Han), Bopomofo, Japanese (Hiragana and Katakana), Thai, Lao, Khmer,
Myanmar, Javanese, Balinese, Buginese, Yi, Tai Le, New Tai Lue, Tai Tham, Tai Viet, Ahom, Tangut,
Nüshu and Khitan Small Script. In any other, it needs a space or punctuation on each side.

## Other names for a permit type

If the register doesn't name a type as the hazard table does, list its other names in `requires`,
each after a plain `=`:

    phrase,requires
    welding,Hot Work = HW = Hot Works
    manhole,Confined Space = CS; Gas Test

A permit typed `HW` or `hot works` then counts as a Hot Work permit, with its own crews, shifts,
status and dates. The report shows only the type's own name, which is its first.

Names given in any row hold for the whole table, and other rows may add to them or repeat them.
Every row has to begin the type with its own name. `=` means nothing in the other two files.

An `=` straight after a plain `<` or `>` is part of the name, so `Voltage >= 11 kV = HV` is one type
with one other name. Every other `=` in `requires` separates names, even in `=>` or `> =`.

**What's refused.** These stop the check with exit code 2, and the message gives the file and line:
- A blank name beside an `=` that separates names, or a comma or a line break among the names.
- One name for two types, since one permit would then count as both. So after `Hot Work = HW`,
  neither `Height Work = HW` nor a plain `HW` can be in `requires`.
- A permit whose rows use different names for its type, such as `HW` and `Hot Work`.

## Which permits are in force

The permits file may also have a `status` column, the two columns `valid from` and `valid until`, or
all three. With none of them, every permit counts, unless a heading suggests one.

**A heading that's slightly off** stops the check with exit code 2, whatever its case:
- With no `status` column, one that contains `status` or is just `state`, such as `Permit Status`.
- With no `--date`, one that contains `valid` or `expir`, such as `valid_until` or `expiry`.

Give the column its exact heading, or reword it if it holds something else, as `validated by` does.

**Any other heading goes unnoticed,** such as `end date` or `permit state`. So does a second status
column beside `status`, or `expiry` beside the two date columns. A permit that's marked expired or
revoked only in such a column still covers its tasks, so rename the heading.

**Status.** `active` and `issued`, in any case, mean that the permit stands. Any other status
withdraws it, even `approved` or `extended`. If any row of a permit withdraws it, none of its rows
covers anything, so give a new permit a new id.

**Dates.** Give the day on which the tasks' shifts begin with `--date`. The clock is never read.

    out/permit-check --date 2027-01-07 hazards.csv tasks.csv register.csv

The report then begins with `Permits checked for 2027-01-07`. A row covers from its first day to its
last, both included. Its dates go with its own crews and shifts, so an extension can be a second
row.

**Why a type is missing.** If any permits would have covered it but for their status or dates, the
next line lists them, nearest to the day first. It shows three at most, and counts the rest.

    MISSING: Hot Work, for "welding"
             not in force: HW-2 (Suspended), HW-1 (ended 2027-01-06), HW-3 (starts 2027-01-09) and 2 more

**What's refused.** These stop the check with exit code 2, even in a row that isn't in force:
- `--date` without both date columns, or either column without `--date`.
- A date that isn't a real day written as YYYY-MM-DD, such as `07/01/2027`, `2027-1-7`,
  `2027-02-29` or one with a time. Padding in a cell is fine.
- A row that ends before it starts.
- A blank date or status, or several statuses with `;` between them.

## What's refused because it may be several things

These stop the check with exit code 2, and a message that gives the file and the row's first line.

**A phrase that looks like a list.** That's one with a comma, a line break, another script's comma
or semicolon, a tab, or any of `/`, `\`, `&`, `+` and `|`, plain or full-width. Write
`welding; grinding`, and not `welding/grinding`. A description may have these marks, so the phrase
`lock-out tag-out` finds "Lock-out/tag-out". A list in words isn't noticed: `cutting and welding` is
one phrase, which a task with only "welding" doesn't have.

**A phrase that looks like a pattern.** That's one with any of `*`, `?`, `=`, `(` and `)`, plain or
full-width. Write `scaffold; scaffolds`, and not `scaffold(s)` or `scaffold*`. Descriptions, types,
names and ids may have these marks. No other pattern is noticed, such as `weld%` or `scaffold[s]`.

**A required type that looks like a list.** That's one in the `requires` column with a comma, a line
break, or another script's comma or semicolon inside it. Write `Confined Space; Gas Test`. A line
break next to a `;` is fine. No other mark is noticed: `Lockout/Tagout` and `Entry & Gas` are each
one type, which one permit covers.

**A cell that may be several rows.** Two stray quotes in one column, such as these, would make all
that's between them one cell, and T2 would never be judged:

    T1,Steel,day,"Sweep yard
    T2,Drainage,night,Welding pipe 6"

So in any file and any column, even an extra one, a cell of several lines is refused if both hold:
- Its first line has at least as many plain commas as there are columns to its right.
- Its last line has at least as many plain commas as there are columns to its left.

This can refuse an honest cell, such as a description in the fourth and last column whose last line
has three commas. Put such a cell on one line.

## What's proved, and what's only tested

The proofs run from the text of the three files to the printed report and the exit code:
- **Reading.** Unless a file is refused, it's valid CSV, and every row of it that isn't blank is
  read, with each value taken from its own column. Nothing else is read in. Text in a column with no
  heading is refused, unless it's to the left of all the headings.
- **Stray quotes.** A file is refused if any cell, even a heading, fits the rule under "A cell that
  may be several rows".
- **The table.** A phrase keeps all the types that it's listed with, and gets no others. A table
  is refused if any phrase has one of the marks of a pattern.
- **Other names.** Every name in `requires` stands for the type that it's listed with, and for no
  other. A permit is of a type exactly when it's typed with one of that type's names, from any row.
  Which of them it has changes no verdict.
- **The search.** A phrase is found exactly when its words are among the description's, side by side
  and in order, even where it overlaps another.
- **The verdict.** Every task gets one. It passes exactly when each type that its phrases require
  has a permit in force that names its crew and includes its shift. The order of the permits' rows
  changes no verdict.
- **The permits.** One that's counted for a task has a row for that type, crew and shift, which
  includes the day. No row with the same id withdraws it, and no id counts as two types.
- **The day.** It's the one that `--date` gives. With `--date`, a permits file is refused unless it
  has both date columns. Without it, one that has either is refused.
- **Headings that are slightly off.** A permits file is refused if any heading fits the rule under
  "A heading that's slightly off". Ignoring the heading's case is only tested.
- **The report.** Each task is printed once, in order, under its own verdict. Each required type has
  a line, which says MISSING exactly when no permit covers it. The summary's counts are right.
- **The exit code.** Once the arguments are accepted, it's 2 with no report if a file or the date is
  refused, and 3 if the report couldn't be written. Otherwise it's 0 if every task passes, and 1 if
  not.

The proofs take these as given, so they're only tested:
- How a text is cut into words, and how case, accents and invisible characters are treated. Case,
  and where a word ends, are tried for every letter in Unicode.
- Which ids, names, statuses and headings count as the same, and how a name is shown. Rows whose ids
  don't count as the same, such as `HW-17` and `HW 17`, are two permits, and withdrawing one leaves
  the other in force. Every Greek letter is tried against its capital, and generated days with Greek
  names in either case are compared with the same days in English.
- Which cells are blank, what only pads a date, how a list is split at `;`, and which `=` separates
  a type's names.

These are only tested too:
- That a valid file is accepted, and which problem and line are reported for one that isn't. So is
  refusing a repeated heading, a second row of headings, or a phrase or a type that looks like a
  list.
- That two stray quotes in one column are caught when the rows have all their cells. If a row has
  too few, the quotes may go unnoticed, and the rows that they join to the first are never checked.
- The rest of the report: the line with the day, the description, the phrases and their order, the
  phrases after "for", the permits after "by", all of the "not in force" line, and the failed tasks
  in the summary.
- Reading the arguments, speed, and that the program ends without a panic. The proofs say nothing
  about a run that doesn't.

The search, the three readers and the whole command's output are each compared with a simple model
on generated input, and so is the report on a register with statuses and dates. Both reports are
compared with and without other names. One script runs 10,000 phrases, tasks and permits, and a
register of 20,000 rows, with and without 10,000 other names.

The proofs rely on the claims of Stet's libraries. The search library checks its own tables on every
run, as it builds them.
