// These tests run the real main on a simulated machine.
import server/scenarios { CommandResult, run_command, start_command, write_file }

const all_files = "hazards.csv tasks.csv permits.csv"
const task_headings = "id,crew,shift,description\n"

fn with_site(scene: fn()) {
  scenarios.run(
    main,
    autostart: false,
    files: [
      ("hazards.csv", "phrase,requires\nhot work,Hot\nconfined space,Entry;Gas\n"),
      ("tasks.csv", "{task_headings}T1,Alpha,day,HOT WORK on the stairs\n"),
      ("permits.csv", "id,type,crews,shifts\nP1,Hot,Alpha;Bravo,day\n"),
    ],
    scene,
  )
}

test "the command succeeds when every task has its permits" with scenarios {
  with_site(() => {
    stdout = """
      PASS  T1 (crew Alpha, shift day)
            task:    HOT WORK on the stairs
            phrases: "hot work"
            covered: Hot, by P1

      1 task: 1 passed, 0 failed

      """
    expect run_command(all_files) == CommandResult { stdout }
  })
}

test "it fails when any task lacks one, and still reports the rest" with scenarios {
  with_site(() => {
    write_file(
      "tasks.csv",
      "{task_headings}T1,Bravo,night,Confined-space hot work\nT1,Bravo,day,Sweep",
    )
    stdout = """
      FAIL  T1 (crew Bravo, shift night)
            task:    Confined-space hot work
            phrases: "hot work", "confined space"
            MISSING: Hot, for "hot work"
            MISSING: Entry, for "confined space"
            MISSING: Gas, for "confined space"

      PASS  T1 (crew Bravo, shift day)
            task:    Sweep
            phrases: none

      2 tasks: 1 passed, 1 failed (T1)

      """
    expect run_command(all_files) == CommandResult { exit_code: 1, stdout }
  })
}

fn refusal(message: Str) -> CommandResult {
  CommandResult { exit_code: 2, stderr: "permit-check: {message}\n" }
}

test "a bad file is named, and no report is printed" with scenarios {
  with_site(() => {
    expect run_command("hazards.csv tasks.csv x.csv") == refusal("x.csv: no such file or folder")
    expect run_command("hazards.csv permits.csv tasks.csv")
      == refusal("permits.csv: there's no \"crew\" column")

    write_file("permits.csv", "id,type,crews,shifts\nP1,Hot,Alpha,day\nP1,Gas,Alpha,day\n")
    expect run_command(all_files) == refusal(
      "permits.csv, line 3: permit P1 is already listed as Hot, and a permit has only one type"
    )

    write_file("tasks.csv", concat(["{task_headings}T1,Alpha,day,Caf", [0xe9]]))
    expect run_command(all_files) == refusal("tasks.csv: it isn't UTF-8 text")
  })
}

test "the help gives each file's columns, and all three files are needed" with scenarios {
  with_site(() => {
    expect run_command("--help").stdout.contains("id, crew, shift, description")
    expect run_command("hazards.csv tasks.csv").exit_code == 2
  })
}

test "a report that nobody received isn't a success" with scenarios {
  with_site(() => {
    process = start_command(all_files)
    process.close_output()
    expect process.wait_for_exit(1m) == 3
  })
}

// A model of the spec, which shares no code with the program. Each phrase is one word, since
// hazards.tests has a model of the search.
type Word = weld | welder | tank | roof
type Kind = hot | entry | height
type Crew = a | ab
type Shift = day | night

data ModelTask { crew: Crew, shift: Shift, words: List<Word> }
data ModelPermit { kind: Kind, crew: Crew, other_crew: Crew, shift: Shift, other_shift: Shift }

fn ModelPermit.covers(self, kind: Kind, task: ModelTask) -> Bool {
  @kind == kind and [@crew, @other_crew].has(task.crew) and [@shift, @other_shift].has(task.shift)
}

fn write_day(rules: [(Word, Kind)], tasks: [ModelTask], issued: [ModelPermit]) {
  var hazard_rows = "phrase,requires\n"
  for (word, kind) in rules { hazard_rows.add("{word.name},{kind.name}\n") }
  write_file("hazards.csv", hazard_rows)

  var task_rows: Text = task_headings
  for at, task in tasks {
    description = task.words.map(word => word.name.upper_ascii()).join("/")
    task_rows.add("T{at},{task.crew.name},{task.shift.name},Do {description}\n")
  }

  write_file("tasks.csv", task_rows)

  var permit_rows = "id,type,crews,shifts\n"
  for at, permit in issued {
    crews = "{permit.crew.name};{permit.other_crew.name}"
    shifts = "{permit.shift.name};{permit.other_shift.name}"
    permit_rows.add("P{at},{permit.kind.name},{crews},{shifts}\n".upper_ascii())
  }

  write_file("permits.csv", permit_rows)
}

// Returns the lines that the report should have about a task's permits, sorted.
fn permit_lines(task: ModelTask, rules: [(Word, Kind)], issued: [ModelPermit]) -> List<Text> {
  var lines = List<Text>()
  for kind in Kind.all {
    if not task.words.any(word => rules.has((word, kind))) { continue }
    var ids = List<Text>()
    for at, permit in issued {
      if permit.covers(kind, task) { ids.push("P{at}") }
    }

    lines.push(
      if ids.is_empty() {
        "MISSING: {kind.name}"
      } else {
        "covered: {kind.name}, by {ids.join(", ")}"
      }
    )
  }

  lines.sorted()
}

test "the verdicts, permits and exit code match a model of the spec" (
  drawn_rules: List<(Word, Kind)>,
  tasks: List<ModelTask>,
  issued: List<ModelPermit>,
) with scenarios {
  rules = drawn_rules + [(Word.weld, Kind.hot)]  // An empty table is refused.
  with_site(() => {
    write_day(rules, tasks, issued)
    result = run_command(all_files)
    blocks = result.stdout.split_text("\n\n").list()
    expect blocks.size == tasks.size + 1

    var any_failed = false
    for at, task in tasks {
      expected = permit_lines(task, rules, issued)
      has_failed = expected.any(line => line.starts_with("MISSING"))
      if has_failed { any_failed = true }

      lines = blocks[at].lines()
      expect lines[0].starts_with("{if has_failed { "FAIL" } else { "PASS" }}  T{at} ")
      expect lines[3..].map(line => "{line.trim().cut_text(", for ").0}").sorted() == expected
    }

    expect result.exit_code == if any_failed { 1 } else { 0 }
  })
}
