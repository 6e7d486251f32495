// A model of the rules on what's in force. There are few permits and days, so that a permit often
// has several rows, and rows often tie or end next to the day.
import server/scenarios { CommandResult }
import ../helpers { hazard_headings, task_headings }
import ../main { Day }

const model_days: List<Text> = [
  "2026-12-29", "2026-12-30", "2026-12-31", "2027-01-01", "2027-01-02", "2027-01-03", "2027-01-04",
]

type ModelDay = Int where 0 <= it <= 6
type PermitNumber = Int where 0 <= it <= 7

pub table Status | text: Str  | stands: Bool {
  active         | "Active"   | true
  shouted        | "ACTIVE"   | true
  issued         | "issued"   | true
  on_hold        | "On hold"  | false
  inactive       | "Inactive" | false
}

table Scope   | crews: Str        | shifts: Str {
  everyone    | "Steel; Drainage" | "day; night"
  by_day      | "Steel; Drainage" | "day"
  steel       | "Steel"           | "day; night"
  steel_night | "Steel"           | "night"
}

data ModelRow {
  number: PermitNumber,
  is_upper: Bool,
  scope: Scope,
  status: Status,
  ends: (ModelDay, ModelDay),
}

// The file has date columns if there's a day.
data ModelRegister {
  rows: List<ModelRow>,
  has_status: Bool,
  has_other_names: Bool,
  today: ModelDay?,
}

fn ModelRow.id(self) -> Text {
  if @is_upper { "P{@number}" } else { "p{@number}" }
}

fn ModelRow.permit_type(self) -> Str {
  if @number == 7 { "Gas Test" } else { "Hot Work" }
}

fn ModelRow.any_name(self) -> Str {
  match @number {
    1 | 4 => "HW"
    2 | 5 => "hot works"
    7 => "GT"
    else => @permit_type()
  }
}

fn ModelRow.first(self) -> Int { min(@ends.0, @ends.1) }
fn ModelRow.last(self) -> Int { max(@ends.0, @ends.1) }

fn ModelRegister.file(self) -> Text {
  var text = "id,type,crews,shifts"
  if @has_status { text.add(",status") }
  if @today is not none { text.add(",valid from,valid until") }
  for row in @rows {
    typed = if @has_other_names { row.any_name() } else { row.permit_type() }
    text.add("\n{row.id()},{typed},{row.scope.crews},{row.scope.shifts}")
    if @has_status { text.add(",{row.status.text}") }
    if @today is not none {
      text.add(",{model_days[row.first()]},{model_days[row.last()]}")
    }
  }

  text
}

fn ModelRegister.distance(self, row: ModelRow) -> Int {
  today = @today else return 0
  max(0, max(row.first() - today, today - row.last()))
}

// Returns why the row isn't in force, or none if it is.
fn ModelRegister.reason(self, row: ModelRow) -> Text? {
  for other in @rows {
    if @has_status and other.number == row.number and not other.status.stands {
      return copy other.status.text
    }
  }

  today = try @today
  if row.last() < today { return "ended {model_days[row.last()]}" }
  if row.first() > today { return "starts {model_days[row.first()]}" }
  none
}

// Returns what the report should say about a welding task's permits, and whether it passes.
fn ModelRegister.verdict(self, crew: Str, shift: Str) -> (Text, Bool) {
  considered = @rows.filter(row => {
    row.permit_type() == "Hot Work"
      and row.scope.crews.contains(crew)
      and row.scope.shifts.contains(shift)
  })

  var seen = Set<Int>(), listed = List<Text>()
  for row in considered {
    if @reason(row) is none and seen.add(row.number) { listed.push(row.id()) }
  }

  if not listed.is_empty() {
    return ("      covered: Hot Work, by {listed.join(", ")}\n", true)
  }

  for distance in 0..model_days.size {
    for row in considered {
      if @distance(row) == distance and @reason(row) is some(reason) and seen.add(row.number) {
        listed.push("{row.id()} ({reason})")
      }
    }
  }

  var lines = "      MISSING: Hot Work, for \"welding\"\n"
  if not listed.is_empty() {
    lines.add("{" ".repeat(15)}not in force: {listed.first_items(3).join(", ")}")
    lines.add(if listed.size > 3 { " and {listed.size - 3} more\n" } else { "\n" })
  }

  (lines, false)
}

fn expect_as_modeled(register: ModelRegister) {
  var options = "", tasks: Text = task_headings, stdout = "", failed = List<Str>()
  if register.today is some(today) {
    options = "--date {model_days[today]}"
    stdout = "Permits checked for {model_days[today]}\n\n"
  }

  for (id, crew, shift) in [("T1", "Steel", "day"), ("T2", "Drainage", "night")] {
    tasks.add("{id},{crew},{shift},Welding\n")
    (lines, passes) = register.verdict(crew, shift)
    if not passes { failed.push(id) }
    stdout.add("{if passes { "PASS" } else { "FAIL" }}  {id} (crew {crew}, shift {shift})\n")
    stdout.add("      task:    Welding\n      phrases: \"welding\"\n{lines}\n")
  }

  stdout.add("2 tasks: {2 - failed.size} passed, {failed.size} failed")
  stdout.add(if failed.is_empty() { "\n" } else { " ({failed.join(", ")})\n" })
  hazard_rows = if register.has_other_names {
    "welding,Hot Work = HW\nmanhole,Gas Test = GT; Hot Work = Hot Works\n"
  } else {
    "welding,Hot Work\nmanhole,Confined Space; Gas Test\n"
  }

  day = Day { hazards: "{hazard_headings}{hazard_rows}", tasks, permits: register.file(), options }
  expect day.check() == CommandResult { exit_code: if failed.is_empty() { 0 } else { 1 }, stdout }
}

test "what's in force, and the reasons for what isn't, match a model of the rules" (
  register: ModelRegister,
) with scenarios {
  expect_as_modeled(register)

  // A long register nearly always covers a task, which leaves no reasons to compare.
  lapsed = register.rows.filter(row => register.reason(row) is not none)
  expect_as_modeled(ModelRegister { ..register, rows: lapsed })
}
