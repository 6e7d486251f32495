# Permit to work cross-check

On a construction site, some work may not start without a permit, such as hot work or entering a
confined space. This command tells the site's safety coordinator, before the morning briefing, which
of the day's tasks still lack one.

It reads three files: the coordinator's table of hazard phrases, the day's tasks, and the permits
that have been issued. It looks for the phrases in each task's description. A task passes if it has
a permit of every type that its phrases require, in force for its crew and its shift.

## Running the morning's check

Build the program once, from this folder:

    stet release -o out/permit-check

Then give it the hazard table, the tasks and the permits, in that order:

    out/permit-check example/hazards.csv example/tasks.csv example/permits.csv

It prints every task and then a summary:

    PASS  T-101 (crew Steel, shift day)
          task:    Welding stair rails, from the scaffold
          phrases: "welding", "scaffold"
          covered: Hot Work, by HW-17
          covered: Work at Height, by WH-08

    FAIL  T-102 (crew Drainage, shift night)
          task:    HOT WORK on the pump in manhole 4
          phrases: "hot work", "manhole"
          covered: Confined Space, by CS-03
          MISSING: Hot Work, for "hot work"
          MISSING: Gas Test, for "manhole"

    PASS  T-103 (crew Finishing, shift day)
          task:    Paint the site office
          phrases: none

    3 tasks: 2 passed, 1 failed (T-102)

If the permits have dates, add `--date` with the day on which the tasks' shifts begin. The program
never reads the clock.

    out/permit-check --date 2027-01-07 example/hazards.csv example/tasks.csv example/register.csv

The report then begins with `Permits checked for 2027-01-07`, and the second task reads:

    FAIL  T-102 (crew Drainage, shift night)
          task:    HOT WORK on the pump in manhole 4
          phrases: "hot work", "manhole"
          covered: Confined Space, by CS-03
          covered: Gas Test, by GT-05
          MISSING: Hot Work, for "hot work"
                   not in force: HW-19 (Suspended), HW-18 (ended 2027-01-06)

The "not in force" line lists the permits that would have covered the type but for their status or
dates, nearest to the day first. It shows three at most, and counts the rest.

| Exit code | What it means |
|-|-|
| 0 | Every task passes. |
| 1 | At least one task lacks a permit. |
| 2 | An argument or a file is wrong, so there's no report. See [What's refused](#whats-refused). |
| 3 | The report couldn't be written. |

A pass is only as good as the files, so read
[How a task can still pass unnoticed](#how-a-task-can-still-pass-unnoticed) before you rely on one.

## Writing the files

Each file is CSV in UTF-8, with headings in its first row. Columns may be in any order, and blank
rows are ignored. So are extra columns, as long as each has a heading of its own that doesn't look
like a permit's status or dates. Put quotes around a cell that has a comma. A column in **bold** may
hold a list, with `;` between its items.

| File | Columns | Example row |
|-|-|-|
| Hazards | **phrase**, **requires** | `confined space; manhole,Confined Space; Gas Test` |
| Tasks | id, crew, shift, description | `T-103,Finishing,day,Paint the site office` |
| Permits | id, type, **crews**, **shifts** | `HW-17,Hot Work,Steel; Drainage,day` |

A task has one crew and one shift, so repeat its row if it has more, and each row is judged and
counted alone. A permit covers each of its crews on each of its shifts, for any number of tasks. It
may have several rows with the same id, each with its own crews, shifts and dates.

### Phrases

Phrases match whole words in any case, whatever spaces or punctuation are between the words. So
"hot work" is found in "HOT-WORK" but not in "hot works". **List each form that people write,** as
in `weld; welds; welding`. Accents count, apart from Greek ones, so list both "échafaudage" and
"echafaudage".

In these scripts, which are written without spaces, a phrase is found anywhere in a sentence, even
inside a longer word: Chinese (Han), Bopomofo, Japanese (Hiragana and Katakana), Thai, Lao, Khmer,
Myanmar, Javanese, Balinese, Buginese, Yi, Tai Le, New Tai Lue, Tai Tham, Tai Viet, Ahom, Tangut,
Nüshu and Khitan Small Script. In any other, it needs a space or punctuation on each side.

### Names and ids

Crews, shifts and permit types are names, which have to be spelled alike in each file, apart from
case, Greek accents and extra spaces. Ids are compared in the same way, so `ΑΔΕΙΑ-1` is `Άδεια-1`. A
name with Turkish İ or ı has to keep that letter's case too.

### Other names for a permit type

If the permits file doesn't name a type as the hazard table does, list its other names in
`requires`, each after a plain `=`:

    phrase,requires
    welding,Hot Work = HW = Hot Works
    manhole,Confined Space = CS; Gas Test

A permit typed `HW` or `hot works` then counts as a Hot Work permit, with its own crews, shifts,
status and dates. The report shows only the type's own name, which is its first.

Names given in any row hold for the whole table, and other rows may add to them or repeat them.
Every row has to begin the type with its own name. `=` means nothing in the other two files.

An `=` straight after a plain `<` or `>` is part of the name, so `Voltage >= 11 kV = HV` is one type
with one other name. Every other `=` in `requires` separates names, even in `=>` or `> =`.

### Which permits are in force

The permits file may also have a `status` column, the two columns `valid from` and `valid until`, or
all three. With none of them, every permit counts.

The statuses `active` and `issued`, in any case, mean that the permit stands. Any other status
withdraws it, even `approved` or `extended`. If any row of a permit withdraws it, none of its rows
covers anything, so give a new permit a new id.

A row covers from its first day to its last, both included. Its dates go with its own crews and
shifts, so an extension can be a second row.

## What's refused

Each of these stops the check with exit code 2 and no report, even in a row that isn't in force. The
message is about the first problem. It names the file, and the line on which any bad row starts.

### In any file

- The file can't be read, isn't UTF-8 or isn't valid CSV.
- A needed column is missing, or two columns have the same heading, even extra ones.
- A row has more or fewer cells than the headings do.
- A row repeats the needed headings, as it does when two files are joined.
- There's text in a column with no heading, unless it's to the left of all the headings, as row
  numbers are.
- A cell is blank in a column that's read, including a status or a date. A blank never means "all".
- An id, a task's crew or shift, or a permit's type or status is a list, with `;` between its items.

**A cell that may be several rows** is refused too. Two stray quotes in one column, such as these,
would make all that's between them one cell, and T2 would never be judged:

    T1,Steel,day,"Sweep yard
    T2,Drainage,night,Welding pipe 6"

So in any column, even an extra one, a cell of several lines is refused if both of these hold:
- Its first line has at least as many plain commas as there are columns to its right.
- Its last line has at least as many plain commas as there are columns to its left.

This can refuse an honest cell, such as a description in the fourth and last column whose last line
has three commas. Put such a cell on one line.

### In the hazard table

- The table has no phrases, or a phrase has no words.
- **A phrase looks like a list.** It has a comma, a line break, another script's comma or semicolon,
  a tab, or any of `/`, `\`, `&`, `+` and `|`, plain or full-width. Write `welding; grinding`, and
  not `welding/grinding`. A description may have these marks, so the phrase `lock-out tag-out` finds
  "Lock-out/tag-out".
- **A phrase looks like a pattern.** It has any of `*`, `?`, `=`, `(` and `)`, plain or full-width.
  Write `scaffold; scaffolds`, and not `scaffold(s)` or `scaffold*`. Descriptions, types, names and
  ids may have these marks.
- **A required type looks like a list.** It has a comma, a line break, or another script's comma or
  semicolon, in one of its names or between them. Write `Confined Space; Gas Test`. A line break
  next to a `;` is fine.
- A name is blank beside an `=` that separates names.
- One name is given to two types, since one permit would then count as both. So after
  `Hot Work = HW`, neither `Height Work = HW` nor a plain `HW` can be in `requires`.

### In the permits and `--date`

- A permit's rows give it different types, or even two names of one type, such as `HW` and
  `Hot Work`.
- There's a `--date` without both date columns, or either column without `--date`.
- A date isn't a real day written as YYYY-MM-DD, such as `07/01/2027`, `2027-1-7`, `2027-02-29` or
  one with a time. Padding in a cell is fine.
- A row ends before it starts.

**A heading that's slightly off** is refused too, whatever its case:
- With no `status` column, a heading may not contain `status`, as `Permit Status` does, or be just
  `state`.
- With no `--date`, a heading may not contain `valid` or `expir`, as `valid_until` and `expiry` do.

Give the column its exact heading, or reword it if it holds something else, as `validated by` does.

## How a task can still pass unnoticed

In each of these cases, the check can succeed with no warning although work lacks its permit.

**A hazard isn't found.**
- Only the listed forms of a word are found, so `manhole` misses "manholes".
- Two ways of typing a word don't match, so `подъём` misses "подъем".
- A phrase is missed inside a sentence that has no spaces, unless its script is listed above.
- A description such as "as above", a ditto mark or `#REF!` needs no permit.
- A list in words is one phrase, so `cutting and welding` misses a task with only "welding".
- A pattern with other marks, such as `weld%` or `scaffold[s]`, isn't refused, and misses what was
  meant.

**Two types are taken for one.**
- `Entry & Gas` is one type, as `Lockout/Tagout` is, and one permit covers it.
- A forgotten `;` makes two types one. After `Confined Space = CS Gas Test = GT`, a `GT` permit is
  enough.

**A permit counts when it shouldn't.**
- A status or a date under any other heading, such as `permit state` or `end date`, isn't read. Nor
  is a second status column beside `status`, or `expiry` beside the two date columns.
- A later row with an earlier end doesn't shorten a permit, so correct the first row instead.
- Ids that are spelled differently are two permits, so withdrawing `HW 17` leaves `HW-17` in force.
- A withdrawal under the id `HW-1, HW-2` withdraws neither permit.

**Part of a file isn't read.**
- Columns such as `requires 2` or `description 2` are ignored, like any other extra column. So is a
  column with no heading that's to the left of all the others.
- If a cell has a comma but no quotes, what follows the comma may land in an extra column.
- Stray quotes can lose a task if they're in different columns, or if a row has too few cells.
- A file that was cut short can lose a task, or the end of its description.

## What's proved, and what's only tested

The proofs run from the text of the three files to the printed report and the exit code:
- **Reading.** Unless a file is refused, it's valid CSV, and every row of it that isn't blank is
  read, with each value taken from its own column. Nothing else is read in. Text in a column with no
  heading is refused, unless it's to the left of all the headings.
- **Stray quotes.** A file is refused if any cell, even a heading, fits the rule under "A cell that
  may be several rows".
- **The table.** A phrase keeps all the types that it's listed with, and gets no others. A table
  is refused if any phrase has one of the marks of a pattern.
- **Other names.** Every name in `requires` stands for the type that it's listed with, and for no
  other. A permit is of a type exactly when it's typed with one of that type's names, from any row.
  Which of them it has changes no verdict.
- **The search.** A phrase is found exactly when its words are among the description's, side by side
  and in order, even where it overlaps another.
- **The verdict.** Every task gets one. It passes exactly when each type that its phrases require
  has a permit in force that names its crew and includes its shift. The order of the permits' rows
  changes no verdict.
- **The permits.** One that's counted for a task has a row for that type, crew and shift, which
  includes the day. No row with the same id withdraws it, and no id counts as two types.
- **The day.** It's the one that `--date` gives. With `--date`, a permits file is refused unless it
  has both date columns. Without it, one that has either is refused.
- **Headings that are slightly off.** A permits file is refused if any heading fits the rule under
  "A heading that's slightly off". Ignoring the heading's case is only tested.
- **The report.** Each task is printed once, in order, under its own verdict. Each required type has
  a line, which says MISSING exactly when no permit covers it. The summary's counts are right.
- **The exit code.** Once the arguments are accepted, it's 2 with no report if a file or the date is
  refused, and 3 if the report couldn't be written. Otherwise it's 0 if every task passes, and 1 if
  not.

The proofs take these as given, so they're only tested:
- How a text is cut into words, and how case, accents and invisible characters are treated. Case,
  and where a word ends, are tried for every letter in Unicode.
- Which ids, names, statuses and headings count as the same, and how a name is shown. Every Greek
  letter is tried against its capital, and generated days with Greek names in either case are
  compared with the same days in English.
- Which cells are blank, what only pads a date, how a list is split at `;`, and which `=` separates
  a type's names.

These are only tested too:
- That a valid file is accepted, and which problem and line are reported for one that isn't. So is
  refusing a repeated heading, a second row of headings, or a phrase or a type that looks like a
  list.
- That two stray quotes in one column are caught when the rows have all their cells.
- The rest of the report: the line with the day, the description, the phrases and their order, the
  phrases after "for", the permits after "by", all of the "not in force" line, and the failed tasks
  in the summary.
- Reading the arguments, speed, and that the program ends without a panic. The proofs say nothing
  about a run that doesn't.

The search, the three readers and the whole command's output are each compared with a simple model
on generated input, and so is the report on a register with statuses and dates. Both reports are
compared with and without other names. One script runs 10,000 phrases, tasks and permits, and a
register of 20,000 rows, with and without 10,000 other names.

The proofs rely on the claims of Stet's libraries. The search library checks its own tables on every
run, as it builds them.

## Where things are

- `src/main.stet` is the command, and `src/input/` has a reader for each of the three files.
- `src/hazards.stet` finds the phrases, `src/permits.stet` says what's in force,
  `src/cross_check.stet` gives the verdicts, and `src/report.stet` writes them out.
- A module's tests are beside it. `src/command/` tests the whole command by its rules, `src/models/`
  compares the program with simple models, and the scripts in `test/` run the built program.
- NOTES.md has the rules that must always hold, and the finer ones that this page leaves out.

To check a change, run `stet prove --thorough` and then `stet test --thorough --scripts`.
