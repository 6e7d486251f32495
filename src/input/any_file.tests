// The rules that the three readers share.
import ../cross_check { Task }
import ../helpers { hazard_headings, name, permit_row, permit_headings, task_headings }
import ./hazard_file { read_hazards }
import ./permit_file { permit_problem, read_permits }
import ./problems { Invalid }
import ./task_file { read_tasks, task_problem }

test "a spreadsheet's export is read, whatever the order and case of its columns" {
  text = "\u{feff}Description, Shift ,Area,CREW,Id\r\n\"Weld,\nthen \"\"grind\"\"\",day,,A,T1\r\n,,,,\r\n\r\n"
  description = "Weld,\nthen \"grind\""
  expect read_tasks(text)
    == [Task { id: name("T1"), crew: name("A"), shift: name("day"), description }]
}

test "a blank row is ignored, however many cells it has, even above the headings" {
  blank = each("  ", ",", ",,,", ", ,,,,", "\"\"")
  tasks = read_tasks("{blank}\n{task_headings}{blank}\nT1,A,day,Weld\n{blank}")
  expect tasks.map(task => task.id.text) == ["T1"]
}

test "a day may have no tasks or no permits" {
  expect read_tasks(task_headings).is_empty()
  expect read_permits(permit_headings, none).rows.is_empty()
}

test "a permit's type, an id, a crew or a shift may have a comma or a line break" {
  typed = "a{each(",", "、", "\n")}b"
  row = List.filled(4, "\"{typed}\"").join(",")
  expect read_permits("{permit_headings}{row}", none).rows
    == [permit_row(typed, typed, [typed], [typed])]
  expect read_tasks("{task_headings}{row}")
    == [Task { id: name(typed), crew: name(typed), shift: name(typed), description: typed }]
}

test "an invisible character can't give a permit a second type, or fill a blank cell" {
  expect permit_problem("P1,Hot,A,day\nP1\u{200b},Gas,A,day")
    == (3, :two_types("P1\u{200b}", "Hot"))
  expect task_problem("T1,A,day,\u{200b}") == (2, :blank("description"))
}

test "the problem that's reported is the first in the file" {
  expect task_problem("T1,,day,Weld\nT2,A,day{each("", ",\"Weld")}") == (2, :blank("crew"))
  expect task_problem("T1,A,day\nT2,,day,Weld\n\"") == (2, :bad_csv(:wrong_cell_count))
  expect read_tasks("id,\"crew") fails Invalid { line: 1, problem: :bad_csv(:unclosed_quote) }
}

// Headings.

test "a column may be neither missing nor repeated" {
  expect read_tasks(each("", hazard_headings)) fails Invalid { problem: :no_column("id"), .. }
  expect read_tasks(permit_headings) fails Invalid { problem: :no_column("crew"), .. }
  expect read_tasks("id,crew,shift,description,Description\n") fails Invalid {
    problem: :bad_csv(:duplicate_column),
    ..,
  }
}

test "a column with no heading is ignored if it's blank, or to the left of all the headings" {
  text = ",,id,type,,crews,shifts,\n1,x,P1,Hot, ,A,day,\n"
  expect read_permits(text, none).rows == [permit_row("P1", "Hot", ["A"], ["day"])]
  expect read_permits(
    "{text}2,x,P2,Hot,{each("night,A,day,", ",A,day,night")}\n",
    none,
  ) fails Invalid { line: 3, problem: :stray_text("night") }
}

test "a row isn't taken for headings because it has some of their words" {
  expect read_tasks("{task_headings}T1,Crew,Shift,Description\n").size == 1
}

test "an invisible character can't hide a heading" {
  expect read_tasks("id,crew,shift,description\u{200b}\nT1,A,day,Weld\n").size == 1
  expect read_tasks("id,crew,shift,description,description\u{200b}\n") fails Invalid {
    problem: :bad_csv(:duplicate_column),
    ..,
  }
}

test "a heading isn't a name, so two that differ by a Greek accent aren't repeats" {
  expect read_tasks("πότε,ποτέ,{task_headings}a,b,T1,A,day,Weld").size == 1
}

test "the other two files may have any such heading" {
  extra = "permit status,state,valid from,expiry"
  expect read_tasks("{extra},{task_headings}a,b,c,d,T1,A,day,Weld").size == 1
  expect read_hazards("{extra},{hazard_headings}a,b,c,d,weld,Hot").hazards.size == 1
}

// Stray commas and quotes.

test "a stray comma or quote can't hide part of a description" {
  expect task_problem("T1,A,day,Sweep, then weld") == (2, :bad_csv(:wrong_cell_count))
  expect task_problem("T1,A,day,\"Sweep\nT2,A,day,Weld\n") == (2, :bad_csv(:unclosed_quote))
}

test "a cell of several lines is refused exactly when it has the commas of two rows" {
  at = each(0..6)
  (first_commas, last_commas) = (each(0..7), each(0..7))
  between = each("\n", "\r\n", "\r", "\n\n", "\n,,,,,,\n")

  var cells: List<Text> = ["1", "T1", "A", "day", "Weld", "note"]
  cells[at] = "\"x{",".repeat(first_commas)}{between}{",".repeat(last_commas)}\""
  text = ",id,crew,shift,description,note\n{cells.join(",")}\n"
  if first_commas >= 5 - at and last_commas >= at {
    expect read_tasks(text) fails Invalid { line: 2, problem: :joined_rows }
  } else {
    expect read_tasks(text).size == 1
  }
}

test "only plain commas and the file's own line ends can show that rows were joined" {
  expect task_problem("T1,A,day,\"Sweep\nT2，A，day，Weld\"") is none
  expect task_problem("T1,A,day,\"Sweep\u{2028}T2,A,day,Weld\"") is none
  expect task_problem("T1,A,day,\"Sweep\nT2,A,day,Weld\u{2028}pipe 6\"") == (2, :joined_rows)
}

test "joined rows are reported in their turn" {
  joined = "T2,A,day,\"Sweep\nT3,A,day,Weld 6\"\n"
  expect task_problem("T1,,day,Weld\n{joined}") == (2, :blank("crew"))
  expect task_problem("T1,A,day,\"Weld\nit\"\n{joined}T4,,day,\"Weld") == (4, :joined_rows)
}
