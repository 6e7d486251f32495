// These tests run the real main on a simulated machine.
import server/scenarios { CommandResult, run_command, start_command, write_file }
import ./helpers { hazard_headings, permit_headings, task_headings }

const all_files = "hazards.csv tasks.csv permits.csv"

const welding_task = "T1,Steel,day,Welding rails\n"

// The files and options of one morning's check. A test gives just those that it's about. Otherwise
// there's one task, which needs a Hot Work permit, and no permit.
pub data Day {
  hazards: Text = "{hazard_headings}welding,Hot Work\nmanhole,Confined Space; Gas Test\n",
  tasks: Text = "{task_headings}{welding_task}",
  permits: Text = permit_headings,
  options: Text = "",
}

// Runs the command on a machine of its own.
pub fn Day.check(self) -> CommandResult {
  var outcome = CommandResult {}
  @play(() => { outcome = run_command("{@options} {all_files}".trim()) })
  outcome
}

// Runs `scene` on a machine that has the day's files, for a test that starts the command itself.
fn Day.play(self, scene: fn()) {
  scenarios.run(
    main,
    autostart: false,
    files: [("hazards.csv", @hazards), ("tasks.csv", @tasks), ("permits.csv", @permits)],
    scene,
  )
}

fn passing_day() -> Day {
  Day {
    hazards: "{hazard_headings}hot work,Hot\nconfined space,Entry;Gas\n",
    tasks: "{task_headings}T1,Alpha,day,HOT WORK on the stairs\n",
    permits: "{permit_headings}P1,Hot,Alpha;Bravo,day\n",
  }
}

test "the command succeeds when every task has its permits" with scenarios {
  stdout = """
    PASS  T1 (crew Alpha, shift day)
          task:    HOT WORK on the stairs
          phrases: "hot work"
          covered: Hot, by P1

    1 task: 1 passed, 0 failed

    """
  expect passing_day().check() == CommandResult { stdout }
}

test "it fails when any task lacks one, and still reports the rest" with scenarios {
  tasks = "{task_headings}T1,Bravo,night,Confined-space hot work\nT1,Bravo,day,Sweep"
  stdout = """
    FAIL  T1 (crew Bravo, shift night)
          task:    Confined-space hot work
          phrases: "hot work", "confined space"
          MISSING: Hot, for "hot work"
          MISSING: Entry, for "confined space"
          MISSING: Gas, for "confined space"

    PASS  T1 (crew Bravo, shift day)
          task:    Sweep
          phrases: none

    2 tasks: 1 passed, 1 failed (T1)

    """
  expect Day { ..passing_day(), tasks }.check() == CommandResult { exit_code: 1, stdout }
}

test "a withdrawn permit lets no task pass" with scenarios {
  (status, exit_code) = each(("Active", 0), ("Revoked", 1))
  permits = "id,type,crews,shifts,status\nP1,Hot Work,Steel,day,{status}\n"
  expect Day { permits }.check().exit_code == exit_code
}

pub fn refusal(message: Str) -> CommandResult {
  CommandResult { exit_code: 2, stderr: "permit-check: {message}\n" }
}

const register_headings = "id,type,crews,shifts,valid from,valid until,status\n"

test "only the permits that are in force on the day cover a task" with scenarios {
  rows = """
    HW-1,Hot Work,Steel,day,2027-01-04,2027-01-06,Active
    HW-2,Hot Work,Steel,day,2027-01-04,2027-01-07,ACTIVE
    HW-3,Hot Work,Steel,day, 2027-01-07 ,2027-01-08,issued
    HW-4,Hot Work,Steel,day,2027-01-07,2027-01-07,Revoked
    """
  stdout = """
    Permits checked for 2027-01-07

    PASS  T1 (crew Steel, shift day)
          task:    Welding rails
          phrases: "welding"
          covered: Hot Work, by HW-2, HW-3

    1 task: 1 passed, 0 failed

    """
  expect Day { permits: "{register_headings}{rows}", options: "--date 2027-01-07" }.check()
    == CommandResult { stdout }
}

test "a missing type lists the nearest permits that aren't in force, and why" with scenarios {
  rows = """
    HW-1,Hot Work,Steel,day,2026-11-02,2026-11-06,Closed
    HW-2,Hot Work,Steel,day,2027-01-03,2027-01-05,Issued
    HW-3,Hot Work,Steel,day,2026-12-21,2026-12-23,Active
    HW-4,Hot Work,Steel,day,2026-12-28,2026-12-30,Active
    HW-5,Hot Work,Steel,day,2026-12-31,2027-01-04,Suspended
    HW-6,Hot Work,Steel,night,2027-01-01,2027-01-01,Revoked
    HW-4,Hot Work,Steel,day,2027-01-10,2027-01-12,Active
    """
  stdout = """
    Permits checked for 2027-01-01

    FAIL  T1 (crew Steel, shift day)
          task:    Welding rails
          phrases: "welding"
          MISSING: Hot Work, for "welding"
                   not in force: HW-5 (Suspended), HW-2 (starts 2027-01-03), HW-4 (ended 2026-12-30) and 2 more

    1 task: 0 passed, 1 failed (T1)

    """
  expect Day { permits: "{register_headings}{rows}", options: "--date 2027-01-01" }.check()
    == CommandResult { exit_code: 1, stdout }
}

test "a withdrawn permit shows its first withdrawing status, even another crew's" with scenarios {
  permits = """
    id,type,crews,shifts,Status
    CS-1,Confined Space,Drainage,night,active
    HW-1,Hot Work,Drainage,night,issued
    cs-1,Confined Space,Steel,day,On hold
    CS-1,Confined Space,Drainage,night,Cancelled
    """
  tasks = "{task_headings}T1,Drainage,night,Welding in manhole 4\n"
  stdout = """
    FAIL  T1 (crew Drainage, shift night)
          task:    Welding in manhole 4
          phrases: "welding", "manhole"
          covered: Hot Work, by HW-1
          MISSING: Confined Space, for "manhole"
                   not in force: CS-1 (On hold)
          MISSING: Gas Test, for "manhole"

    1 task: 0 passed, 1 failed (T1)

    """
  expect Day { tasks, permits }.check() == CommandResult { exit_code: 1, stdout }
}

test "an extension covers only the crews of its own row" with scenarios {
  permits = """
    id,type,crews,shifts,Valid From,Valid Until
    HW-1,Hot Work,Steel; Drainage,day,2028-02-21,2028-02-28
    HW-1,Hot Work,Steel,day,2028-02-29,2028-03-03
    """
  tasks = "{task_headings}T1,Steel,day,Welding stair rails\nT2,Drainage,day,Welding brackets\n"
  stdout = """
    Permits checked for 2028-02-29

    PASS  T1 (crew Steel, shift day)
          task:    Welding stair rails
          phrases: "welding"
          covered: Hot Work, by HW-1

    FAIL  T2 (crew Drainage, shift day)
          task:    Welding brackets
          phrases: "welding"
          MISSING: Hot Work, for "welding"
                   not in force: HW-1 (ended 2028-02-28)

    2 tasks: 1 passed, 1 failed (T2)

    """
  expect Day { tasks, permits, options: "--date 2028-02-29" }.check()
    == CommandResult { exit_code: 1, stdout }
}

test "the permits' dates and --date go together" with scenarios {
  row = "HW-1,Hot Work,Steel,day,2027-01-04,2027-01-08"
  needs_day = "the permits have dates, so give --date with the day to check them for"
  needs_until = "there's no \"valid until\" column, which --date needs"
  needs_both = "there's no \"valid from\" or \"valid until\" column, which --date needs"
  (options, permits, message) = each(
    ("", "{register_headings}{row},Active\n", needs_day),
    ("", "id,type,crews,shifts,state,expiry,valid from\n", needs_day),
    ("--date 2027-01-07", "id,type,crews,shifts,valid from,expiry\n{row}\n", needs_until),
    ("--date 2027-01-07", "id,type,crews,shifts,state,valid from\n", needs_until),
    ("--date 2027-01-07", permit_headings, needs_both),
  )
  expect Day { permits, options }.check() == refusal("permits.csv: {message}")
}

test "a revoked permit can't count because its column isn't headed status" with scenarios {
  heading = each("permit status", "Status:", "STATE")
  permits = "id,type,crews,shifts,{heading}\nHW-1,Hot Work,Steel,day,Revoked\n"
  advice = "head it \"status\", or if it holds something else, reword it"
  expect Day { permits }.check()
    == refusal("permits.csv: \"{heading}\" looks like the status column; {advice}")
}

test "an expired permit can't count because its dates have other headings" with scenarios {
  heading = each("expiry", "valid_until", "Valid To")
  permits = "id,type,crews,shifts,status,{heading}\nHW-1,Hot Work,Steel,day,Active,2026-12-31\n"
  advice = "head the dates \"valid from\" and \"valid until\" and give --date, "
    + "or if it holds something else, reword it"
  expect Day { permits }.check()
    == refusal("permits.csv: \"{heading}\" looks like a date column; {advice}")
}

test "extra columns are ignored beside the real status and dates, and in tasks" with scenarios {
  tasks = "id,crew,shift,description,job status\nT1,Steel,day,Welding (rails*)?,planned\n"
  permits = """
    id,type,crews,shifts,status,status changed by,method statement,valid from,valid until,expiry reminder
    HW-1,Hot Work,Steel,day,Active,office,MS-4,2027-01-04,2027-01-08,sent
    """
  stdout = """
    Permits checked for 2027-01-07

    PASS  T1 (crew Steel, shift day)
          task:    Welding (rails*)?
          phrases: "welding"
          covered: Hot Work, by HW-1

    1 task: 1 passed, 0 failed

    """
  expect Day { tasks, permits, options: "--date 2027-01-07" }.check() == CommandResult { stdout }
}

test "a --date that isn't a real day is quoted" with scenarios {
  typed = each("07/01/2027", "2027-1-7", "2027-02-29", "2027-01-07T06:00", "today", "")
  expect Day { permits: register_headings, options: "--date={typed}" }.check()
    == refusal("--date: \"{typed}\" isn't a real day written as YYYY-MM-DD")
}

test "a row that isn't in force is checked like any other" with scenarios {
  (row, message) = each(
    (
      "GT-1,Gas Test,Drainage,night,2027-02-22,2027-02-29,Cancelled",
      "\"2027-02-29\" isn't a real day written as YYYY-MM-DD",
    ),
    (
      "GT-1,Gas Test,Drainage,night,2026-06-02,2026-06-01,Closed",
      "the row ends on 2026-06-01, before it starts on 2026-06-02",
    ),
    (
      "HW-1,Gas Test,Steel,day,2026-06-01,2026-06-02,Closed",
      "permit HW-1 is already listed as Hot Work, and a permit has only one type",
    ),
  )
  rows = "HW-1,Hot Work,Steel,day,2027-01-04,2027-01-08,Active\n{row}\n"
  expect Day { permits: "{register_headings}{rows}", options: "--date 2027-01-07" }.check()
    == refusal("permits.csv, line 3: {message}")
}

test "a bad file is named, and no report is printed" with scenarios {
  passing_day().play(() => {
    expect run_command("hazards.csv tasks.csv x.csv") == refusal("x.csv: no such file or folder")
    expect run_command("hazards.csv permits.csv tasks.csv")
      == refusal("permits.csv: there's no \"crew\" column")

    write_file("permits.csv", "{permit_headings}P1,Hot,Alpha,day\nP1,Gas,Alpha,day\n")
    expect run_command(all_files) == refusal(
      "permits.csv, line 3: permit P1 is already listed as Hot, and a permit has only one type"
    )

    write_file("tasks.csv", concat(["{task_headings}T1,Alpha,day,Caf", [0xe9]]))
    expect run_command(all_files) == refusal("tasks.csv: it isn't UTF-8 text")
  })
}

test "each problem in a row is explained, with its file and line" with scenarios {
  (day, message) = each(
    (
      Day { hazards: hazard_headings },
      "hazards.csv: there are no hazard phrases, so every task would pass",
    ),
    (
      Day { hazards: "{hazard_headings}--,Hot\n" },
      "hazards.csv, line 2: the phrase \"--\" has no words",
    ),
    (
      Day { hazards: "{hazard_headings}\"cut, weld\",Hot\n" },
      "hazards.csv, line 2: \"cut, weld\" looks like a list; "
        + "put ; between phrases, or a space between words",
    ),
    (Day { tasks: "{task_headings}\nT1,,day,Weld\n" }, "tasks.csv, line 3: \"crew\" is blank"),
    (
      Day { tasks: "{task_headings}T1,A;B,day,Weld\n" },
      "tasks.csv, line 2: \"crew\" takes one name, not a list",
    ),
    (Day { tasks: "{task_headings}T1,A,day,\"Weld\n" }, "tasks.csv, line 2: a quote isn't closed"),
  )
  expect day.check() == refusal(message)
}

// A spreadsheet adds a blank heading over a cell that a comma split off, or beside a merged one.
test "text with no heading is refused, and isn't left out of the check" with scenarios {
  reason = "has no heading, so it wouldn't be checked"
  expect Day { tasks: "id,crew,shift,description,\nT1,Delta,day,Sweep, then hot work\n" }.check()
    == refusal("tasks.csv, line 2: \"then hot work\" {reason}")
  expect Day { hazards: "phrase,requires,,notes\nhot work,Hot,Fire Watch,\n" }.check()
    == refusal("hazards.csv, line 2: \"Fire Watch\" {reason}")
}

test "a second list in the same file isn't read by the first one's headings" with scenarios {
  second_list = "\u{feff}id,description,crew,shift\nT2,Hot work,Delta,night\n"
  expect Day { tasks: "{task_headings}T1,Alpha,day,Sweep\n{second_list}" }.check()
    == refusal("tasks.csv, line 3: the headings are repeated here, but a file has only one list")
}

pub fn list_refusal(line: Int, phrase: Str) -> CommandResult {
  advice = "put ; between phrases, or a space between words"
  refusal("hazards.csv, line {line}: \"{phrase}\" looks like a list; {advice}")
}

test "two phrases with a sign between them aren't taken for one" with scenarios {
  (rows, line, typed) = each(
    ("welding/grinding,Hot Work\n", 2, "welding/grinding"),
    ("scaffold,Work at Height\nhot work; cutting & welding,Hot Work\n", 3, "cutting & welding"),
  )
  expect Day { hazards: "{hazard_headings}{rows}" }.check() == list_refusal(line, typed)
}

test "a phrase that's written as a pattern can't let a task pass" with scenarios {
  typed = each("weld*", "scaffold(s)", "cutting = brazing", "weld*/cut*", "*")
  hazards = "{hazard_headings}scaffold,Work at Height\nhot work; {typed},Hot Work\n"
  advice = "list each form, with ; between them"
  expect Day { hazards }.check()
    == refusal("hazards.csv, line 3: \"{typed}\" looks like a pattern; {advice}")
}

test "one permit can't count as two types that are written as one" with scenarios {
  (typed, shown) = each(
    ("Confined Space, Gas Test", "Confined Space, Gas Test"),
    ("Confined Space\nGas Test", "Confined Space\\x0aGas Test"),
  )
  hazards = "{hazard_headings}manhole,\"{typed}\"\n"
  tasks = "{task_headings}T1,Drainage,day,Clear manhole 4\n"
  permits = "{permit_headings}CS-1,\"{typed}\",Drainage,day\n"
  expect Day { hazards, tasks, permits }.check()
    == refusal("hazards.csv, line 2: \"{shown}\" looks like a list; put ; between types")
}

test "a type may have a slash, and a description or a permit any mark of a list" with scenarios {
  hazards =
    "{hazard_headings}lock-out tag-out,Lockout/Tagout\nmanhole,\"Confined Space;\nGas Test\"\n"
  tasks = "{task_headings}T1,M&E,day,Lock-out/tag-out of the pump in manhole 4\n"
  permits =
    "{permit_headings}LT-1,Lockout/Tagout,M&E,day\nCS-1,\"Confined Space, Gas Test\",M&E,day\n"
  stdout = """
    FAIL  T1 (crew M&E, shift day)
          task:    Lock-out/tag-out of the pump in manhole 4
          phrases: "lock-out tag-out", "manhole"
          covered: Lockout/Tagout, by LT-1
          MISSING: Confined Space, for "manhole"
          MISSING: Gas Test, for "manhole"

    1 task: 0 passed, 1 failed (T1)

    """
  expect Day { hazards, tasks, permits }.check() == CommandResult { exit_code: 1, stdout }
}

test "a permit covers a task under any of its type's names" with scenarios {
  hazards = "{hazard_headings}welding,Hot Work = HW = Hot Works\n"
  tasks = "{task_headings}{welding_task}T2,Drainage,day,Welding a pipe\n"
  permits = """
    id,type,crews,shifts
    P1,hw,Steel,day
    P2,Hot  Works,Drainage,day
    P3,Hot Work,Steel,day
    P4,HOT WORKS,Steel,day
    """
  stdout = """
    PASS  T1 (crew Steel, shift day)
          task:    Welding rails
          phrases: "welding"
          covered: Hot Work, by P1, P3, P4

    PASS  T2 (crew Drainage, shift day)
          task:    Welding a pipe
          phrases: "welding"
          covered: Hot Work, by P2

    2 tasks: 2 passed, 0 failed

    """
  expect Day { hazards, tasks, permits }.check() == CommandResult { stdout }
}

test "other names hold for the whole table, whichever rows give them" with scenarios {
  hazards =
    "{hazard_headings}welding,Hot Work\ngrinding,hot work=HW\nbrazing,HOT WORK = Hot Works = hw\n"
  tasks = "{task_headings}{welding_task}T2,Drainage,day,Welding and grinding\n"
  permits = "{permit_headings}P1,HW,Steel,day\nP2,Hot Works,Drainage,day\n"
  stdout = """
    PASS  T1 (crew Steel, shift day)
          task:    Welding rails
          phrases: "welding"
          covered: Hot Work, by P1

    PASS  T2 (crew Drainage, shift day)
          task:    Welding and grinding
          phrases: "welding", "grinding"
          covered: Hot Work, by P2

    2 tasks: 2 passed, 0 failed

    """
  expect Day { hazards, tasks, permits }.check() == CommandResult { stdout }
}

test "a permit under another name still needs the task's crew and shift" with scenarios {
  hazards = "{hazard_headings}manhole,Confined Space = CS; Gas Test = GT\n"
  tasks = "{task_headings}T1,Drainage,night,Clear manhole 4\n"
  permits = """
    id,type,crews,shifts
    P1,CS,Drainage,night
    P2,GT,Drainage,day
    P3,GT,Steel,night
    P4,Gas Test = GT,Drainage,night
    """
  stdout = """
    FAIL  T1 (crew Drainage, shift night)
          task:    Clear manhole 4
          phrases: "manhole"
          covered: Confined Space, by P1
          MISSING: Gas Test, for "manhole"

    1 task: 0 passed, 1 failed (T1)

    """
  expect Day { hazards, tasks, permits }.check() == CommandResult { exit_code: 1, stdout }
}

test "permits that aren't in force are listed together, whatever their type's name" with scenarios {
  hazards = "{hazard_headings}welding,Hot Work = HW = Hot Works\n"
  permits = """
    id,type,crews,shifts,status,valid from,valid until
    P1,Hot Work,Steel,day,Active,2027-01-01,2027-01-04
    P2,HW,Steel,day,Active,2027-01-08,2027-01-09
    P3,Hot Work,Steel,day,Active,2027-01-05,2027-01-06
    P4,Hot Works,Steel,day,Suspended,2027-01-07,2027-01-07
    """
  stdout = """
    Permits checked for 2027-01-07

    FAIL  T1 (crew Steel, shift day)
          task:    Welding rails
          phrases: "welding"
          MISSING: Hot Work, for "welding"
                   not in force: P4 (Suspended), P2 (starts 2027-01-08), P3 (ended 2027-01-06) and 1 more

    1 task: 0 passed, 1 failed (T1)

    """
  expect Day { hazards, permits, options: "--date 2027-01-07" }.check()
    == CommandResult { exit_code: 1, stdout }
}

test "the rows of one permit have to use one name for its type" with scenarios {
  hazards = "{hazard_headings}welding,Hot Work = HW\n"
  permits = "{permit_headings}P1,HW,Steel,day\nP1,Hot Work,Drainage,day\n"
  expect Day { hazards, permits }.check() == refusal(
    "permits.csv, line 3: permit P1 is already listed as HW, and a permit has only one type"
  )
}

test "a blank or a list among a type's names is refused" with scenarios {
  (rows, message) = each(
    (
      "welding,Hot Work = HW\nmanhole,Confined Space = ; Gas Test\n",
      "line 3: \"Confined Space =\" needs a name on each side of every =",
    ),
    ("welding,= HW\n", "line 2: \"= HW\" needs a name on each side of every ="),
    (
      "welding,\"Hot Work = HW, Hot Works\"\n",
      "line 2: \"Hot Work = HW, Hot Works\" looks like a list; put ; between types",
    ),
  )
  permits = "{permit_headings}P1,{each("Hot Work", "HW")},Steel,day\n"
  expect Day { hazards: "{hazard_headings}{rows}", permits }.check()
    == refusal("hazards.csv, {message}")
}

test "a type with >= or <= in it is one name" with scenarios {
  hazards = """
    phrase,requires
    switchgear,Voltage >= 1 kV
    substation,Voltage >= 11 kV = HV
    lamps,Voltage<=50 V
    """
  tasks = """
    id,crew,shift,description
    T1,Sparks,day,Switchgear and lamps in the substation
    T2,Civils,day,Dig in the substation
    """
  permits = """
    id,type,crews,shifts
    P1,Voltage >= 1 kV,Sparks; Civils,day
    P2,HV,Sparks,day
    P3,1 kV,Civils,day
    P4,11 kV,Civils,day
    P5,voltage<=50 v,Sparks,day
    """
  stdout = """
    PASS  T1 (crew Sparks, shift day)
          task:    Switchgear and lamps in the substation
          phrases: "switchgear", "substation", "lamps"
          covered: Voltage >= 1 kV, by P1
          covered: Voltage >= 11 kV, by P2
          covered: Voltage<=50 V, by P5

    FAIL  T2 (crew Civils, shift day)
          task:    Dig in the substation
          phrases: "substation"
          MISSING: Voltage >= 11 kV, for "substation"

    2 tasks: 1 passed, 1 failed (T2)

    """
  expect Day { hazards, tasks, permits }.check() == CommandResult { exit_code: 1, stdout }
}

test "one permit can't count as two types that share a name" with scenarios {
  hazards = "{hazard_headings}welding,Hot Work = HW\nrails,{each("Height Work = HW", "HW")}\n"
  message = "\"HW\" is already a name of Hot Work, and one name can't stand for two types"
  expect Day { hazards, permits: "{permit_headings}P1,HW,Steel,day\n" }.check()
    == refusal("hazards.csv, line 3: {message}")
}

test "a Greek name or id is the same in capitals, but other accents still count" with scenarios {
  hazards = "{hazard_headings}welding,Θερμή Εργασία\n"
  tasks = """
    id,crew,shift,description
    T1,Steel,day,Welding rails
    T2,Ομάδα Α,day,Welding pipes
    T3,Équipe,day,Welding posts
    """
  permits = """
    id,type,crews,shifts,status
    Άδεια-1,Θερμή Εργασία,Steel,day,Active
    ΑΔΕΙΑ-1,ΘΕΡΜΗ ΕΡΓΑΣΙΑ,Steel,day,Revoked
    ΑΔΕΙΑ-2,ΘΕΡΜΗ ΕΡΓΑΣΙΑ,ΟΜΑΔΑ Α; EQUIPE,day,Active
    """
  stdout = """
    FAIL  T1 (crew Steel, shift day)
          task:    Welding rails
          phrases: "welding"
          MISSING: Θερμή Εργασία, for "welding"
                   not in force: Άδεια-1 (Revoked)

    PASS  T2 (crew Ομάδα Α, shift day)
          task:    Welding pipes
          phrases: "welding"
          covered: Θερμή Εργασία, by ΑΔΕΙΑ-2

    FAIL  T3 (crew Équipe, shift day)
          task:    Welding posts
          phrases: "welding"
          MISSING: Θερμή Εργασία, for "welding"

    3 tasks: 1 passed, 2 failed (T1, T3)

    """
  expect Day { hazards, tasks, permits }.check() == CommandResult { exit_code: 1, stdout }
}

test "capitals can't give a permit with a Greek id a second type" with scenarios {
  tasks = "{task_headings}T1,Drainage,day,Clear manhole 4\n"
  permits = "{permit_headings}Άδεια-1,Confined Space,Drainage,day\nΑΔΕΙΑ-1,Gas Test,Drainage,day\n"
  reason = "is already listed as Confined Space, and a permit has only one type"
  expect Day { tasks, permits }.check() == refusal("permits.csv, line 3: permit ΑΔΕΙΑ-1 {reason}")
}

test "a phrase in Javanese or Yi is found inside a sentence" with scenarios {
  hazards = "{hazard_headings}ꦭꦱ꧀; ꀀꀁ,Hot Work\n"
  tasks = "{task_headings}T1,Steel,day,ꦭꦱ꧀ꦮꦼꦱꦶ\nT2,Steel,day,ꀀꀁꀃ\n"
  stdout = """
    FAIL  T1 (crew Steel, shift day)
          task:    ꦭꦱ꧀ꦮꦼꦱꦶ
          phrases: "ꦭꦱ꧀"
          MISSING: Hot Work, for "ꦭꦱ꧀"

    FAIL  T2 (crew Steel, shift day)
          task:    ꀀꀁꀃ
          phrases: "ꀀꀁ"
          MISSING: Hot Work, for "ꀀꀁ"

    2 tasks: 0 passed, 2 failed (T1, T2)

    """
  expect Day { hazards, tasks }.check() == CommandResult { exit_code: 1, stdout }
}

test "a row can't vanish between two stray quotes" with scenarios {
  tasks = "{task_headings}T1,Alpha,day,\"Sweep yard\nT2,Delta,night,Hot work 6\"\n"
  tasks_in_heading = "id,crew,shift,description,\"note\nT1,Delta,day,Hot work,pipe 6\"\n"
  hazards =
    "phrase,note,requires\nscaffold,\"over 2 m,Work at Height\ngrinding,discs of 9\",Hot Work\n"
  permits = "{permit_headings}P1,Hot,\"Delta;,night\nP2,Gas,Bravo; Alpha 6\",day\n"
  (day, place) = each(
    (Day { tasks }, "tasks.csv, line 2"),
    (Day { tasks: tasks_in_heading }, "tasks.csv, line 1"),
    (Day { hazards }, "hazards.csv, line 2"),
    (Day { permits }, "permits.csv, line 2"),
  )
  advice = "if the cell is meant, put it on one line"
  expect day.check() == refusal("{place}: a stray quote may have joined rows; {advice}")
}

test "a description of several lines is read if it has too few commas to be rows" with scenarios {
  description = "Fit rails, posts, caps, plates\nthen welding, grinding, painting"
  tasks = "{task_headings}T1,Steel,day,\"{description}\"\n"
  permits = "{permit_headings}HW-1,Hot Work,Steel,day\n"
  stdout = """
    PASS  T1 (crew Steel, shift day)
          task:    Fit rails, posts, caps, plates then welding, grinding, painting
          phrases: "welding"
          covered: Hot Work, by HW-1

    1 task: 1 passed, 0 failed

    """
  expect Day { tasks, permits }.check() == CommandResult { stdout }
}

test "the help gives each file's columns, and all three files are needed" with scenarios {
  passing_day().play(() => {
    expect run_command("--help").stdout.contains("id, crew, shift, description")
    expect run_command("hazards.csv tasks.csv").exit_code == 2
  })
}

test "a report that nobody received isn't a success" with scenarios {
  passing_day().play(() => {
    process = start_command(all_files)
    process.close_output()
    expect process.wait_for_exit(1m) == 3
  })
}
