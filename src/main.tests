// Runs the real main on a simulated machine. The tests here are of its arguments and exit codes.
// Those in command/ have a file for each group of rules, and those in models/ generate their days.
import server/scenarios { CommandResult, run_command, start_command, write_file }
import ./helpers { hazard_headings, permit_headings, task_headings }

const all_files = "hazards.csv tasks.csv permits.csv"
pub const welding_task = "T1,Steel,day,Welding rails\n"

// The files and options of one morning's check. A test gives just those that it's about. Otherwise
// there's one task, which needs a Hot Work permit, and no permit.
pub data Day {
  hazards: Text = "{hazard_headings}welding,Hot Work\nmanhole,Confined Space; Gas Test\n",
  tasks: Text = "{task_headings}{welding_task}",
  permits: Text = permit_headings,
  options: Text = "",
}

// Runs the command on a machine of its own.
pub fn Day.check(self) -> CommandResult {
  var outcome = CommandResult {}
  @play(() => { outcome = run_command("{@options} {all_files}".trim()) })
  outcome
}

// Runs `scene` on a machine that has the day's files, for a test that starts the command itself.
fn Day.play(self, scene: fn()) {
  scenarios.run(
    main,
    autostart: false,
    files: [("hazards.csv", @hazards), ("tasks.csv", @tasks), ("permits.csv", @permits)],
    scene,
  )
}

pub fn refusal(message: Str) -> CommandResult {
  CommandResult { exit_code: 2, stderr: "permit-check: {message}\n" }
}

pub fn list_refusal(line: Int, phrase: Str) -> CommandResult {
  advice = "put ; between phrases, or a space between words"
  refusal("hazards.csv, line {line}: \"{phrase}\" looks like a list; {advice}")
}

fn passing_day() -> Day {
  Day {
    hazards: "{hazard_headings}hot work,Hot\nconfined space,Entry;Gas\n",
    tasks: "{task_headings}T1,Alpha,day,HOT WORK on the stairs\n",
    permits: "{permit_headings}P1,Hot,Alpha;Bravo,day\n",
  }
}

test "the command succeeds when every task has its permits" with scenarios {
  stdout = """
    PASS  T1 (crew Alpha, shift day)
          task:    HOT WORK on the stairs
          phrases: "hot work"
          covered: Hot, by P1

    1 task: 1 passed, 0 failed

    """
  expect passing_day().check() == CommandResult { stdout }
}

test "it fails when any task lacks one, and still reports the rest" with scenarios {
  tasks = "{task_headings}T1,Bravo,night,Confined-space hot work\nT1,Bravo,day,Sweep"
  stdout = """
    FAIL  T1 (crew Bravo, shift night)
          task:    Confined-space hot work
          phrases: "hot work", "confined space"
          MISSING: Hot, for "hot work"
          MISSING: Entry, for "confined space"
          MISSING: Gas, for "confined space"

    PASS  T1 (crew Bravo, shift day)
          task:    Sweep
          phrases: none

    2 tasks: 1 passed, 1 failed (T1)

    """
  expect Day { ..passing_day(), tasks }.check() == CommandResult { exit_code: 1, stdout }
}

test "a bad file is named, and no report is printed" with scenarios {
  passing_day().play(() => {
    expect run_command("hazards.csv tasks.csv x.csv") == refusal("x.csv: no such file or folder")
    expect run_command("hazards.csv permits.csv tasks.csv")
      == refusal("permits.csv: there's no \"crew\" column")

    write_file("permits.csv", "{permit_headings}P1,Hot,Alpha,day\nP1,Gas,Alpha,day\n")
    expect run_command(all_files) == refusal(
      "permits.csv, line 3: permit P1 is already listed as Hot, and a permit has only one type"
    )

    write_file("tasks.csv", concat(["{task_headings}T1,Alpha,day,Caf", [0xe9]]))
    expect run_command(all_files) == refusal("tasks.csv: it isn't UTF-8 text")
  })
}

test "the help gives each file's columns, and all three files are needed" with scenarios {
  passing_day().play(() => {
    expect run_command("--help").stdout.contains("id, crew, shift, description")
    expect run_command("hazards.csv tasks.csv").exit_code == 2
  })
}

test "a report that nobody received isn't a success" with scenarios {
  passing_day().play(() => {
    process = start_command(all_files)
    process.close_output()
    expect process.wait_for_exit(1m) == 3
  })
}
