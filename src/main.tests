// These tests run the real main on a simulated machine.
import server/scenarios { CommandResult, run_command, start_command, write_file }

const all_files = "hazards.csv tasks.csv permits.csv"
const task_headings = "id,crew,shift,description\n"

fn with_site(scene: fn()) {
  scenarios.run(
    main,
    autostart: false,
    files: [
      ("hazards.csv", "phrase,requires\nhot work,Hot\nconfined space,Entry;Gas\n"),
      ("tasks.csv", "{task_headings}T1,Alpha,day,HOT WORK on the stairs\n"),
      ("permits.csv", "id,type,crews,shifts\nP1,Hot,Alpha;Bravo,day\n"),
    ],
    scene,
  )
}

test "the command succeeds when every task has its permits" with scenarios {
  with_site(() => {
    stdout = """
      PASS  T1 (crew Alpha, shift day)
            task:    HOT WORK on the stairs
            phrases: "hot work"
            covered: Hot, by P1

      1 task: 1 passed, 0 failed

      """
    expect run_command(all_files) == CommandResult { stdout }
  })
}

test "it fails when any task lacks one, and still reports the rest" with scenarios {
  with_site(() => {
    write_file(
      "tasks.csv",
      "{task_headings}T1,Bravo,night,Confined-space hot work\nT1,Bravo,day,Sweep",
    )
    stdout = """
      FAIL  T1 (crew Bravo, shift night)
            task:    Confined-space hot work
            phrases: "hot work", "confined space"
            MISSING: Hot, for "hot work"
            MISSING: Entry, for "confined space"
            MISSING: Gas, for "confined space"

      PASS  T1 (crew Bravo, shift day)
            task:    Sweep
            phrases: none

      2 tasks: 1 passed, 1 failed (T1)

      """
    expect run_command(all_files) == CommandResult { exit_code: 1, stdout }
  })
}

fn refusal(message: Str) -> CommandResult {
  CommandResult { exit_code: 2, stderr: "permit-check: {message}\n" }
}

test "a bad file is named, and no report is printed" with scenarios {
  with_site(() => {
    expect run_command("hazards.csv tasks.csv x.csv") == refusal("x.csv: no such file or folder")
    expect run_command("hazards.csv permits.csv tasks.csv")
      == refusal("permits.csv: there's no \"crew\" column")

    write_file("permits.csv", "id,type,crews,shifts\nP1,Hot,Alpha,day\nP1,Gas,Alpha,day\n")
    expect run_command(all_files) == refusal(
      "permits.csv, line 3: permit P1 is already listed as Hot, and a permit has only one type"
    )

    write_file("tasks.csv", concat(["{task_headings}T1,Alpha,day,Caf", [0xe9]]))
    expect run_command(all_files) == refusal("tasks.csv: it isn't UTF-8 text")
  })
}

test "the help gives each file's columns, and all three files are needed" with scenarios {
  with_site(() => {
    expect run_command("--help").stdout.contains("id, crew, shift, description")
    expect run_command("hazards.csv tasks.csv").exit_code == 2
  })
}

test "a report that nobody received isn't a success" with scenarios {
  with_site(() => {
    process = start_command(all_files)
    process.close_output()
    expect process.wait_for_exit(1m) == 3
  })
}
