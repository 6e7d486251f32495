// Which phrases a task has, and which permits it then needs.
import server/scenarios { CommandResult }
import ../helpers { task_headings }
import ../main { Day }

test "overlapping and repeated phrases all count, and parts of words don't" with scenarios {
  hazards = """
    phrase,requires
    work at height,Work at Height
    hot work,Hot Work
    HOT-WORK,Fire Watch
    """
  tasks = """
    id,crew,shift,description
    T1,Steel,day,Hot work at height on the mast
    T2,Steel,day,Shot work and hot works at heights
    """
  permits = """
    id,type,crews,shifts
    WH-1,Work at Height,Steel,day
    HW-1,Hot Work,Steel,night
    HW-2,Hot Work,Drainage,day
    """
  stdout = """
    FAIL  T1 (crew Steel, shift day)
          task:    Hot work at height on the mast
          phrases: "work at height", "hot work"
          covered: Work at Height, by WH-1
          MISSING: Hot Work, for "hot work"
          MISSING: Fire Watch, for "hot work"

    PASS  T2 (crew Steel, shift day)
          task:    Shot work and hot works at heights
          phrases: none

    2 tasks: 1 passed, 1 failed (T1)

    """
  expect Day { hazards, tasks, permits }.check() == CommandResult { exit_code: 1, stdout }
}

test "a task that's repeated in a spreadsheet's export is judged for each shift" with scenarios {
  tasks = "\u{feff},Description, Shift ,Area,CREW,Id\r\n"
    + "1,Welding rails,day,North,Steel,T1\r\n,,,,,\r\n2,Welding rails,night,North,Steel,T1\r\n"
  permits = "shifts,crews,type,id\r\nDAY,steel,hot  work,HW-1\r\n"
  stdout = """
    PASS  T1 (crew Steel, shift day)
          task:    Welding rails
          phrases: "welding"
          covered: Hot Work, by HW-1

    FAIL  T1 (crew Steel, shift night)
          task:    Welding rails
          phrases: "welding"
          MISSING: Hot Work, for "welding"

    2 tasks: 1 passed, 1 failed (T1)

    """
  expect Day { tasks, permits }.check() == CommandResult { exit_code: 1, stdout }
}

test "a day with no tasks passes" with scenarios {
  permits = """
    id,type,crews,shifts,valid from,valid until
    HW-1,Hot Work,Steel,day,2027-01-04,2027-01-08
    """
  expect Day { tasks: task_headings, permits, options: "--date 2027-01-07" }.check()
    == CommandResult { stdout: "Permits checked for 2027-01-07\n\n0 tasks: 0 passed, 0 failed\n" }
}
