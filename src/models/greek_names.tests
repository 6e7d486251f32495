// Compares a day that has Greek names with the same day in English.
import server/scenarios
import ../helpers { hazard_headings, task_headings }
import ../main { Day }
import ./register { Status }

// These have each kind of change that Greek makes in capitals.
table GreekWord | small: Str | capitals: Str {
  permit        | "Άδεια"    | "ΑΔΕΙΑ"
  may           | "Μάιος"    | "ΜΑΪΟΣ"
  morning       | "πρωΐ"     | "ΠΡΩΙ"
}

data GreekName { word: GreekWord, is_upper: Bool }

data GreekRow {
  id: GreekName,
  permit_type: GreekName,
  crew: GreekName,
  shift: GreekName,
  status: Status,
}

fn GreekName.typed(self) -> Str {
  if @is_upper { @word.capitals } else { @word.small }
}

// Returns the exit code and the summary of a day with two tasks for each row. One has its crew and
// shift, and the other has them swapped.
fn greek_outcome(rows: [GreekRow], spell: fn(GreekName) -> Text) -> (Int, Text) {
  var tasks = "", permits = "id,type,crews,shifts,status\n"
  for row in rows {
    tasks.add("T{tasks.count("\n")},{spell(row.shift)},{spell(row.crew)},Welding\n")
    tasks.add("T{tasks.count("\n")},{spell(row.crew)},{spell(row.shift)},Welding\n")
    cells = [row.id, row.permit_type, row.crew, row.shift].map(named => spell(named))
    permits.add("{cells.join(",")},{row.status.text}\n")
  }

  own_name = spell(GreekName { word: :permit, is_upper: false })
  other_name = spell(GreekName { word: :may, is_upper: true })
  hazards = "{hazard_headings}welding,{own_name} = {other_name}\n"
  outcome = Day { hazards, tasks: "{task_headings}{tasks}", permits }.check()
  (outcome.exit_code, outcome.stdout.lines().last() else "")
}

test "Greek names and ids, in either case, get the verdicts that English ones do" (
  drawn: List<GreekRow>,
) with scenarios {
  // A long register nearly always gives some permit two types, and is refused.
  for rows in [drawn, drawn.map(row => GreekRow { ..row, permit_type: row.id })] {
    expect greek_outcome(rows, named => named.typed())
      == greek_outcome(rows, named => named.word.name)
  }
}
