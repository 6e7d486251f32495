// Which permits are in force, by their status and their dates.
import server/scenarios { CommandResult }
import ../helpers { permit_headings, task_headings }
import ../main { Day, refusal }

const register_headings = "id,type,crews,shifts,valid from,valid until,status\n"

test "a withdrawn permit lets no task pass" with scenarios {
  (status, exit_code) = each(("Active", 0), ("Revoked", 1))
  permits = "id,type,crews,shifts,status\nP1,Hot Work,Steel,day,{status}\n"
  expect Day { permits }.check().exit_code == exit_code
}

test "only the permits that are in force on the day cover a task" with scenarios {
  rows = """
    HW-1,Hot Work,Steel,day,2027-01-04,2027-01-06,Active
    HW-2,Hot Work,Steel,day,2027-01-04,2027-01-07,ACTIVE
    HW-3,Hot Work,Steel,day, 2027-01-07 ,2027-01-08,issued
    HW-4,Hot Work,Steel,day,2027-01-07,2027-01-07,Revoked
    """
  stdout = """
    Permits checked for 2027-01-07

    PASS  T1 (crew Steel, shift day)
          task:    Welding rails
          phrases: "welding"
          covered: Hot Work, by HW-2, HW-3

    1 task: 1 passed, 0 failed

    """
  expect Day { permits: "{register_headings}{rows}", options: "--date 2027-01-07" }.check()
    == CommandResult { stdout }
}

test "an extension covers only the crews of its own row" with scenarios {
  permits = """
    id,type,crews,shifts,Valid From,Valid Until
    HW-1,Hot Work,Steel; Drainage,day,2028-02-21,2028-02-28
    HW-1,Hot Work,Steel,day,2028-02-29,2028-03-03
    """
  tasks = "{task_headings}T1,Steel,day,Welding stair rails\nT2,Drainage,day,Welding brackets\n"
  stdout = """
    Permits checked for 2028-02-29

    PASS  T1 (crew Steel, shift day)
          task:    Welding stair rails
          phrases: "welding"
          covered: Hot Work, by HW-1

    FAIL  T2 (crew Drainage, shift day)
          task:    Welding brackets
          phrases: "welding"
          MISSING: Hot Work, for "welding"
                   not in force: HW-1 (ended 2028-02-28)

    2 tasks: 1 passed, 1 failed (T2)

    """
  expect Day { tasks, permits, options: "--date 2028-02-29" }.check()
    == CommandResult { exit_code: 1, stdout }
}

test "a missing type lists the nearest permits that aren't in force, and why" with scenarios {
  rows = """
    HW-1,Hot Work,Steel,day,2026-11-02,2026-11-06,Closed
    HW-2,Hot Work,Steel,day,2027-01-03,2027-01-05,Issued
    HW-3,Hot Work,Steel,day,2026-12-21,2026-12-23,Active
    HW-4,Hot Work,Steel,day,2026-12-28,2026-12-30,Active
    HW-5,Hot Work,Steel,day,2026-12-31,2027-01-04,Suspended
    HW-6,Hot Work,Steel,night,2027-01-01,2027-01-01,Revoked
    HW-4,Hot Work,Steel,day,2027-01-10,2027-01-12,Active
    """
  stdout = """
    Permits checked for 2027-01-01

    FAIL  T1 (crew Steel, shift day)
          task:    Welding rails
          phrases: "welding"
          MISSING: Hot Work, for "welding"
                   not in force: HW-5 (Suspended), HW-2 (starts 2027-01-03), HW-4 (ended 2026-12-30) and 2 more

    1 task: 0 passed, 1 failed (T1)

    """
  expect Day { permits: "{register_headings}{rows}", options: "--date 2027-01-01" }.check()
    == CommandResult { exit_code: 1, stdout }
}

test "a withdrawn permit shows its first withdrawing status, even another crew's" with scenarios {
  permits = """
    id,type,crews,shifts,Status
    CS-1,Confined Space,Drainage,night,active
    HW-1,Hot Work,Drainage,night,issued
    cs-1,Confined Space,Steel,day,On hold
    CS-1,Confined Space,Drainage,night,Cancelled
    """
  tasks = "{task_headings}T1,Drainage,night,Welding in manhole 4\n"
  stdout = """
    FAIL  T1 (crew Drainage, shift night)
          task:    Welding in manhole 4
          phrases: "welding", "manhole"
          covered: Hot Work, by HW-1
          MISSING: Confined Space, for "manhole"
                   not in force: CS-1 (On hold)
          MISSING: Gas Test, for "manhole"

    1 task: 0 passed, 1 failed (T1)

    """
  expect Day { tasks, permits }.check() == CommandResult { exit_code: 1, stdout }
}

test "a row that isn't in force is checked like any other" with scenarios {
  (row, message) = each(
    (
      "GT-1,Gas Test,Drainage,night,2027-02-22,2027-02-29,Cancelled",
      "\"2027-02-29\" isn't a real day written as YYYY-MM-DD",
    ),
    (
      "GT-1,Gas Test,Drainage,night,2026-06-02,2026-06-01,Closed",
      "the row ends on 2026-06-01, before it starts on 2026-06-02",
    ),
    (
      "HW-1,Gas Test,Steel,day,2026-06-01,2026-06-02,Closed",
      "permit HW-1 is already listed as Hot Work, and a permit has only one type",
    ),
  )
  rows = "HW-1,Hot Work,Steel,day,2027-01-04,2027-01-08,Active\n{row}\n"
  expect Day { permits: "{register_headings}{rows}", options: "--date 2027-01-07" }.check()
    == refusal("permits.csv, line 3: {message}")
}

test "a --date that isn't a real day is quoted" with scenarios {
  typed = each("07/01/2027", "2027-1-7", "2027-02-29", "2027-01-07T06:00", "today", "")
  expect Day { permits: register_headings, options: "--date={typed}" }.check()
    == refusal("--date: \"{typed}\" isn't a real day written as YYYY-MM-DD")
}

test "the permits' dates and --date go together" with scenarios {
  row = "HW-1,Hot Work,Steel,day,2027-01-04,2027-01-08"
  needs_day = "the permits have dates, so give --date with the day to check them for"
  needs_until = "there's no \"valid until\" column, which --date needs"
  needs_both = "there's no \"valid from\" or \"valid until\" column, which --date needs"
  (options, permits, message) = each(
    ("", "{register_headings}{row},Active\n", needs_day),
    ("", "id,type,crews,shifts,state,expiry,valid from\n", needs_day),
    ("--date 2027-01-07", "id,type,crews,shifts,valid from,expiry\n{row}\n", needs_until),
    ("--date 2027-01-07", "id,type,crews,shifts,state,valid from\n", needs_until),
    ("--date 2027-01-07", permit_headings, needs_both),
  )
  expect Day { permits, options }.check() == refusal("permits.csv: {message}")
}

test "a revoked permit can't count because its column isn't headed status" with scenarios {
  heading = each("permit status", "Status:", "STATE")
  permits = "id,type,crews,shifts,{heading}\nHW-1,Hot Work,Steel,day,Revoked\n"
  advice = "head it \"status\", or if it holds something else, reword it"
  expect Day { permits }.check()
    == refusal("permits.csv: \"{heading}\" looks like the status column; {advice}")
}

test "an expired permit can't count because its dates have other headings" with scenarios {
  heading = each("expiry", "valid_until", "Valid To")
  permits = "id,type,crews,shifts,status,{heading}\nHW-1,Hot Work,Steel,day,Active,2026-12-31\n"
  advice = "head the dates \"valid from\" and \"valid until\" and give --date, "
    + "or if it holds something else, reword it"
  expect Day { permits }.check()
    == refusal("permits.csv: \"{heading}\" looks like a date column; {advice}")
}

test "extra columns are ignored beside the real status and dates, and in tasks" with scenarios {
  tasks = "id,crew,shift,description,job status\nT1,Steel,day,Welding (rails*)?,planned\n"
  permits = """
    id,type,crews,shifts,status,status changed by,method statement,valid from,valid until,expiry reminder
    HW-1,Hot Work,Steel,day,Active,office,MS-4,2027-01-04,2027-01-08,sent
    """
  stdout = """
    Permits checked for 2027-01-07

    PASS  T1 (crew Steel, shift day)
          task:    Welding (rails*)?
          phrases: "welding"
          covered: Hot Work, by HW-1

    1 task: 1 passed, 0 failed

    """
  expect Day { tasks, permits, options: "--date 2027-01-07" }.check() == CommandResult { stdout }
}
