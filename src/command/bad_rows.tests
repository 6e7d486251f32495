// Rows that can't be understood, which stop the check so that none is lost.
import server/scenarios { CommandResult }
import ../helpers { hazard_headings, permit_headings, task_headings }
import ../main { Day, refusal }

test "each problem in a row is explained, with its file and line" with scenarios {
  (day, message) = each(
    (
      Day { hazards: hazard_headings },
      "hazards.csv: there are no hazard phrases, so every task would pass",
    ),
    (
      Day { hazards: "{hazard_headings}--,Hot\n" },
      "hazards.csv, line 2: the phrase \"--\" has no words",
    ),
    (
      Day { hazards: "{hazard_headings}\"cut, weld\",Hot\n" },
      "hazards.csv, line 2: \"cut, weld\" looks like a list; "
        + "put ; between phrases, or a space between words",
    ),
    (Day { tasks: "{task_headings}\nT1,,day,Weld\n" }, "tasks.csv, line 3: \"crew\" is blank"),
    (
      Day { tasks: "{task_headings}T1,A;B,day,Weld\n" },
      "tasks.csv, line 2: \"crew\" takes one name, not a list",
    ),
    (Day { tasks: "{task_headings}T1,A,day,\"Weld\n" }, "tasks.csv, line 2: a quote isn't closed"),
  )
  expect day.check() == refusal(message)
}

test "a bad row is reported before an unclosed quote that's below it" with scenarios {
  permits = "{permit_headings}HW-1,Hot Work,,day\nHW-2,Hot Work,\"Steel,day\n"
  expect Day { permits }.check() == refusal("permits.csv, line 2: \"crews\" is blank")
}

// A spreadsheet adds a blank heading over a cell that a comma split off, or beside a merged one.
test "text with no heading is refused, and isn't left out of the check" with scenarios {
  reason = "has no heading, so it wouldn't be checked"
  expect Day { tasks: "id,crew,shift,description,\nT1,Delta,day,Sweep, then welding\n" }.check()
    == refusal("tasks.csv, line 2: \"then welding\" {reason}")
  expect Day { hazards: "phrase,requires,,notes\nhot work,Hot,Fire Watch,\n" }.check()
    == refusal("hazards.csv, line 2: \"Fire Watch\" {reason}")
}

test "a second list in the same file isn't read by the first one's headings" with scenarios {
  start = each("", "\u{feff}")
  second_list = "{start}id,description,crew,shift\nT2,Hot work,Delta,night\n"
  expect Day { tasks: "{task_headings}T1,Alpha,day,Sweep\n{second_list}" }.check()
    == refusal("tasks.csv, line 3: the headings are repeated here, but a file has only one list")
}

test "a row can't vanish between two stray quotes" with scenarios {
  tasks = "{task_headings}T1,Alpha,day,\"Sweep yard\nT2,Delta,night,Hot work 6\"\n"
  tasks_in_heading = "id,crew,shift,description,\"note\nT1,Delta,day,Hot work,pipe 6\"\n"
  hazards =
    "phrase,note,requires\nscaffold,\"over 2 m,Work at Height\ngrinding,discs of 9\",Hot Work\n"
  permits = "{permit_headings}P1,Hot,\"Delta;,night\nP2,Gas,Bravo; Alpha 6\",day\n"
  (day, place) = each(
    (Day { tasks }, "tasks.csv, line 2"),
    (Day { tasks: tasks_in_heading }, "tasks.csv, line 1"),
    (Day { hazards }, "hazards.csv, line 2"),
    (Day { permits }, "permits.csv, line 2"),
  )
  advice = "if the cell is meant, put it on one line"
  expect day.check() == refusal("{place}: a stray quote may have joined rows; {advice}")
}

test "a description of several lines is read if it has too few commas to be rows" with scenarios {
  description = "Fit rails, posts, caps, plates\nthen welding, grinding, painting"
  tasks = "{task_headings}T1,Steel,day,\"{description}\"\n"
  permits = "{permit_headings}HW-1,Hot Work,Steel,day\n"
  stdout = """
    PASS  T1 (crew Steel, shift day)
          task:    Fit rails, posts, caps, plates then welding, grinding, painting
          phrases: "welding"
          covered: Hot Work, by HW-1

    1 task: 1 passed, 0 failed

    """
  expect Day { tasks, permits }.check() == CommandResult { stdout }
}
