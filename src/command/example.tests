// The files in example/ give the reports that README.md shows.
import server/scenarios { CommandResult }
import ../main { Day }

const hazards: Str = embed "../../example/hazards.csv"
const tasks: Str = embed "../../example/tasks.csv"
const permits: Str = embed "../../example/permits.csv"
const register: Str = embed "../../example/register.csv"

test "the example without dates" with scenarios {
  stdout = """
    PASS  T-101 (crew Steel, shift day)
          task:    Welding stair rails, from the scaffold
          phrases: "welding", "scaffold"
          covered: Hot Work, by HW-17
          covered: Work at Height, by WH-08

    FAIL  T-102 (crew Drainage, shift night)
          task:    HOT WORK on the pump in manhole 4
          phrases: "hot work", "manhole"
          covered: Confined Space, by CS-03
          MISSING: Hot Work, for "hot work"
          MISSING: Gas Test, for "manhole"

    PASS  T-103 (crew Finishing, shift day)
          task:    Paint the site office
          phrases: none

    3 tasks: 2 passed, 1 failed (T-102)

    """
  expect Day { hazards, tasks, permits }.check() == CommandResult { exit_code: 1, stdout }
}

test "the example with --date" with scenarios {
  second_task = """
    FAIL  T-102 (crew Drainage, shift night)
          task:    HOT WORK on the pump in manhole 4
          phrases: "hot work", "manhole"
          covered: Confined Space, by CS-03
          covered: Gas Test, by GT-05
          MISSING: Hot Work, for "hot work"
                   not in force: HW-19 (Suspended), HW-18 (ended 2027-01-06)
    """
  outcome = Day { hazards, tasks, permits: register, options: "--date 2027-01-07" }.check()
  expect outcome.stdout.starts_with("Permits checked for 2027-01-07\n")
  expect outcome.stdout.contains("\n\n{second_task}\n\n")
  expect outcome.exit_code == 1
}
