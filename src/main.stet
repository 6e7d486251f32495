// permit-check [--date YYYY-MM-DD] HAZARDS TASKS PERMITS
import cli
import io
import system
import time { Date }
import ./cross_check { Assessment }
import ./input/hazard_file { read_hazards }
import ./input/permit_file { read_permits }
import ./input/problems { Invalid, Problem }
import ./input/task_file { read_tasks }
import ./report

// Checks that each of the day's tasks has the permits that its hazard phrases require. In a cell,
// put ; between the items of a list. Exits with 1 if any task lacks a permit.
data Options {
  hazards: cli.File,  // CSV with the columns phrase, requires
  tasks: cli.File,  // CSV with the columns id, crew, shift, description
  permits: cli.File,  // CSV with the columns id, type, crews, shifts, and perhaps status
  date: Text?,  // the day on which the shifts begin, if PERMITS has valid from and valid until
}

Options is cli.Cli {
  hazards as "HAZARDS", tasks as "TASKS", permits as "PERMITS", date as "--date YYYY-MM-DD"
}

table Outcome    | exit_code: u8 {
  all_passed     | 0
  permit_missing | 1
  bad_input      | 2
  output_lost    | 3
}

type BadInput { message: Text }

data Findings { day: Date?, assessments: List<Assessment> }

// This isn't left to `cli`, whose message wouldn't quote the date.
fn read_day(option: Str?) -> Date? {
  typed = try option
  day = Date.parse(typed)
    else fail BadInput { message: "--date: {Problem.bad_date(typed).message()}" }
  day
}

fn load<T: Owned>(file: cli.File, parse: fn(Str) -> T fails Invalid) -> T {
  text = io.read_text(file.path()) catch e { fail BadInput { message: "{e.unquoted()}" } }
  parse(text) catch e {
    place = if e.line is some(line) { "{file.text()}, line {line}" } else { "{file.text()}" }
    fail BadInput { message: "{place}: {e.problem.message()}" }
  }
}

fn assess_files(options: Options) -> Findings {
  // The day is the one that was given, and there's none only if none was.
  claim if succeeds {
    if options.date is some(typed) {
      result.day is some(day) and Date.parse(typed) == day
    } else {
      result.day is none
    }
  }

  // The result is the check of all that was read from the three files, each in its own role.
  claim if succeeds {
    any io.read_text(hazards_path, _) returned hazards_text {
      any io.read_text(tasks_path, _) returned tasks_text {
        any io.read_text(permits_path, _) returned permits_text {
          hazards_path == options.hazards.path()
            and tasks_path == options.tasks.path()
            and permits_path == options.permits.path()
            and read_hazards(hazards_text) returns hazard_table
            and read_tasks(tasks_text) returns tasks
            and read_permits(permits_text, result.day) returns register
            and result.assessments == cross_check.assess_day(tasks, hazard_table, register)
        }
      }
    }
  }

  day = read_day(options.date)
  hazard_table = load(options.hazards, read_hazards)
  tasks = load(options.tasks, read_tasks)
  register = load(options.permits, text => read_permits(text, day))
  Findings { day, assessments: cross_check.assess_day(tasks, hazard_table, register) }
}

fn stop(outcome: Outcome, message: Str) -> u8 {
  io.report(outcome.exit_code, "permit-check: {system.unquoted_line(message)}")
}

fn run(options: Options) -> u8 {
  // The command never succeeds unless the files were read and every task passed.
  claim if result == 0 {
    any assess_files(_) returned findings {
      every assessment in findings.assessments { assessment.passes() }
    }
  }

  // The files that were named are checked, once. If one is refused, or the date is, there's no
  // report.
  claim assess_files.calls.size == 1
  claim before assess_files(named) { identical(named, options) }
  claim if assess_files failed _ { result == 2 and io.write_stdout never called }

  // Otherwise the whole report is printed and the code follows the verdicts, unless output is lost.
  claim every assess_files(_) returned findings {
    if io.write_stdout failed _ {
      result == 3
    } else {
      io.printed() == report.render(findings.assessments, findings.day).bytes
        and result
          == if (every assessment in findings.assessments { assessment.passes() }) { 0 } else { 1 }
    }
  }

  findings = assess_files(options) catch e { return stop(:bad_input, e.message) }
  io.write_stdout(report.render(findings.assessments, findings.day)) catch e {
    return stop(:output_lost, "the report is incomplete: {e.unquoted()}")
  }

  outcome: Outcome = if findings.assessments.all(assessment => assessment.passes()) {
    :all_passed
  } else {
    :permit_missing
  }

  outcome.exit_code
}

fn main() -> u8 {
  // A valid command line is always run, and its exit code is the program's.
  claim cli.read<Options>(_, _, _, _, _) called
  claim after cli.read<Options>(_, _, _, _, _) returned options { run(options) called }
  claim every run(_) returned code { result == code }

  options = cli.read<Options>("permit-check") catch e { return cli.report(e) }
  run(options)
}
