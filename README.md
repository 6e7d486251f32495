# Permit to work cross-check

Finds hazard phrases in the day's task descriptions, and checks that each task has a permit of every
type that they require, for its crew and its shift.

    stet release -o out/permit-check
    out/permit-check example/hazards.csv example/tasks.csv example/permits.csv

It prints every task and then a summary. This task is one of the example's three:

    FAIL  T-102 (crew Drainage, shift night)
          task:    HOT WORK on the pump in manhole 4
          phrases: "hot work", "manhole"
          covered: Confined Space, by CS-03
          MISSING: Hot Work, for "hot work"
          MISSING: Gas Test, for "manhole"

It exits with 0 if every task passes, 1 if any lacks a permit, 2 if an argument or a file is wrong,
and 3 if the report couldn't be written.

## The files

Each is CSV in UTF-8, with headings in its first row. Columns may be in any order, and extra ones
are ignored. A column in **bold** may hold a list, with `;` between its items.

| File | Columns | Example row |
|-|-|-|
| Hazards | **phrase**, **requires** | `confined space; manhole,Confined Space; Gas Test` |
| Tasks | id, crew, shift, description | `T-103,Finishing,day,Paint the site office` |
| Permits | id, type, **crews**, **shifts** | `HW-17,Hot Work,Steel; Drainage,day` |

Phrases match whole words in any case, whatever spaces or punctuation are between the words. So
"hot work" is found in "HOT-WORK" but not in "hot works". **List each form that people write,** as
in `weld; welds; welding`. Crews, shifts and permit types are names, which have to be spelled alike
in each file, apart from case and extra spaces.

## What's proved, and what's only tested

Proved, for the phrases that were found and the rows that were read:
- A task passes exactly when each required type has a permit that names its crew and includes its
  shift.
- Every required type is worked out, and is marked missing exactly when no such permit exists.
- A permit that's counted for a task was issued, for that type, crew and shift. No permit counts as
  two types.
- Every task that's handed to the check gets a verdict, and it ends with exit code 0 only if every
  verdict is a pass.

Only tested: reading the files and handing their rows to the check, ignoring case and spacing in
names, finding the phrases and the types that the table gives them, the text of the report, and the
other exit codes. The search and the whole command are each compared with a simple model on
generated input, and one test runs 10,000 phrases, tasks and permits.
