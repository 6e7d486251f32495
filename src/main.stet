// permit-check HAZARDS TASKS PERMITS
import cli
import io
import system
import ./cross_check { Assessment }
import ./input
import ./report

// Checks that each of the day's tasks has the permits that its hazard phrases require. In a cell,
// put ; between the items of a list. Exits with 1 if any task lacks a permit.
data Options {
  hazards: cli.File,  // CSV with the columns phrase, requires
  tasks: cli.File,    // CSV with the columns id, crew, shift, description
  permits: cli.File,  // CSV with the columns id, type, crews, shifts
}

Options is cli.Cli { hazards as "HAZARDS", tasks as "TASKS", permits as "PERMITS" }

table Outcome    | exit_code: u8 {
  all_passed     | 0
  permit_missing | 1
  bad_input      | 2
  output_lost    | 3
}

type BadFile { message: Text }

fn load<T: Owned>(file: cli.File, parse: fn(Str) -> T fails input.Invalid) -> T {
  text = io.read_text(file.path()) catch e { fail BadFile { message: "{e.unquoted()}" } }
  parse(text) catch e {
    place = if e.line is some(line) { "{file.text()}, line {line}" } else { "{file.text()}" }
    fail BadFile { message: "{place}: {e.problem.message()}" }
  }
}

fn assess_files(options: Options) -> List<Assessment> {
  hazard_table = load(options.hazards, input.read_hazards)
  tasks = load(options.tasks, input.read_tasks)
  register = load(options.permits, input.read_permits)
  cross_check.assess_day(tasks, hazard_table, register)
}

fn stop(outcome: Outcome, message: Str) -> u8 {
  io.report(outcome.exit_code, "permit-check: {system.unquoted_line(message)}")
}

fn run(options: Options) -> u8 {
  // The command never succeeds unless the files were read and every task passed.
  claim if result == 0 {
    any assess_files(_) returned assessments {
      every assessment in assessments { assessment.passes() }
    }
  }

  assessments = assess_files(options) catch e { return stop(:bad_input, e.message) }
  io.write_stdout(report.render(assessments)) catch e {
    return stop(:output_lost, "the report is incomplete: {e.unquoted()}")
  }

  outcome: Outcome = if assessments.all(assessment => assessment.passes()) {
    :all_passed
  } else {
    :permit_missing
  }

  outcome.exit_code
}

fn main() -> u8 {
  options = cli.read<Options>("permit-check") catch e { return cli.report(e) }
  run(options)
}
