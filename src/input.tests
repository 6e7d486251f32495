import csv
import ./input/hazard_file { read_hazards }
import ./input/problems { Problem, problem_in }
import ./names { Name, is_blank }
import ./helpers { dated, day, hazard_headings, name, permit, permit_headings, task_headings }

test "a permit lists its crews and shifts" {
  expect read_permits("{permit_headings}P1,Hot, Alpha ; Bravo ,day;night\n").permits
    == [permit("P1", "Hot", ["Alpha", "Bravo"], ["day", "night"])]
}

test "a spreadsheet's export is read, whatever the order and case of its columns" {
  text = "\u{feff}Description, Shift ,Area,CREW,Id\r\n\"Weld,\nthen \"\"grind\"\"\",day,,A,T1\r\n,,,,\r\n\r\n"
  description = "Weld,\nthen \"grind\""
  expect read_tasks(text)
    == [Task { id: name("T1"), crew: name("A"), shift: name("day"), description }]
}

test "a blank row is ignored, however many cells it has, even above the headings" {
  blank = each("  ", ",", ",,,", ", ,,,,", "\"\"")
  tasks = read_tasks("{blank}\n{task_headings}{blank}\nT1,A,day,Weld\n{blank}")
  expect tasks.map(task => task.id.text) == ["T1"]
}

test "a day may have no tasks or no permits" {
  expect read_tasks(task_headings).is_empty()
  expect read_permits(permit_headings).permits.is_empty()
}

pub fn task_problem(rows: Str) -> (Int?, Problem)? {
  problem_in(() => { _ = read_tasks("{task_headings}{rows}") })
}

pub fn permit_problem(rows: Str) -> (Int?, Problem)? {
  problem_in(() => { _ = read_permits("{permit_headings}{rows}") })
}

test "a permit's type, an id, a crew or a shift may have a comma or a line break" {
  typed = "a{each(",", "、", "\n")}b"
  row = List.filled(4, "\"{typed}\"").join(",")
  expect read_permits("{permit_headings}{row}").permits == [permit(typed, typed, [typed], [typed])]
  expect read_tasks("{task_headings}{row}")
    == [Task { id: name(typed), crew: name(typed), shift: name(typed), description: typed }]
}

test "a task needs an id, one crew, one shift and a description" {
  expect task_problem(",A,day,Weld") == (2, :blank("id"))
  expect task_problem("T1, ,day,Weld") == (2, :blank("crew"))
  expect task_problem("T1,A,,Weld") == (2, :blank("shift"))
  expect task_problem("T1,A,day,\"Weld\nit\"\n\nT2,A,day,\u{a0}") == (5, :blank("description"))
  expect task_problem("T1,A;B,day,Weld") == (2, :several_names("crew"))
  expect task_problem("T1,A,day;night,Weld") == (2, :several_names("shift"))
}

test "a permit needs one type, and a blank never means every crew or shift" {
  expect permit_problem("P1,Hot;Entry,A,day") == (2, :several_names("type"))
  expect permit_problem("P1,Hot,A,day\np1,Entry,A,day") == (3, :two_types("p1", "Hot"))
  expect permit_problem("P1,Hot,,day") == (2, :blank("crews"))
  expect permit_problem("P1,Hot,A,") == (2, :blank("shifts"))
}

fn status_problem(rows: Str) -> (Int?, Problem)? {
  problem_in(() => { _ = read_permits("id,type,crews,shifts,Status\n{rows}") })
}

test "a status is one name, and a blank never means active" {
  expect status_problem("P1,Hot,A,day,{each("Active", " On hold ", "Active;")}") is none
  expect status_problem("P1,Hot,A,day,{each("", " \u{200b}", ";")}") == (2, :blank("status"))
  expect status_problem("P1,Hot,A,day,Active; Revoked") == (2, :several_names("status"))
}

test "a withdrawn row is checked like any other" {
  expect status_problem("P1,Hot,,day,Closed") == (2, :blank("crews"))
  expect status_problem("P1,Hot,A,day,Closed\nP1,Gas,A,day,Active") == (3, :two_types("P1", "Hot"))
}

const dated_headings = "id,type,crews,shifts,Valid Until,VALID  FROM\n"

fn read_dated(rows: Str) -> Register { read_permits("{dated_headings}{rows}", day("2027-01-07")) }

fn date_problem(first: Str, last: Str) -> (Int?, Problem)? {
  problem_in(() => { _ = read_dated("P1,Hot,A,day,{last},{first}") })
}

test "a row's dates are read from their own columns, and may be padded" {
  padding = each("", " ", "\t", "\u{a0}", "\u{200e}")
  expect read_dated("P1,Hot,A,day,9999-12-31{padding},{padding}2028-02-29").permits
    == [dated("2028-02-29", "9999-12-31", permit("P1", "Hot", ["A"], ["day"]))]
}

test "a date has to be a real day, written as YYYY-MM-DD" {
  typed = each(
    "07/01/2027",
    "2027-1-7",
    "20270107",
    "2027-02-29",
    "2100-02-29",
    "2027-04-31",
    "2027-13-01",
    "2027-01-00",
    "+027-01-07",
    "2027-01-07 06:00",
    "2027-01-07T06:00:00Z",
    "2027-01-07;",
    "2027-01-07; 2027-01-08",
    "２０２７-01-07",
  )
  expect date_problem(typed, "9999-12-31") == (2, :bad_date(typed))
  expect date_problem("2000-01-01", typed) == (2, :bad_date(typed))
}

test "a blank date never means that there's no limit" {
  expect date_problem(each("", " "), "2027-01-07") == (2, :blank("valid from"))
  expect date_problem("2027-01-07", each("", "\u{200b}")) == (2, :blank("valid until"))
}

test "a row may last one day, but can't end before it starts" {
  expect date_problem("2027-01-01", "2027-01-01") is none
  expect date_problem("2027-01-01", "2026-12-31")
    == (2, :ends_before_start(day("2027-01-01"), day("2026-12-31")))
}

test "a day needs both date columns, and either column needs a day, even with no rows" {
  (column, other) = each(("valid from", "valid until"), ("valid until", "valid from"))
  text = "id,type,crews,shifts,{column}\n"
  expect read_permits(text) fails Invalid { line: none, problem: :no_day }
  expect problem_in(() => { _ = read_permits(text, day("2027-01-07")) })
    == (none, :no_date_columns([other]))
}

test "an extra heading is refused exactly when it suggests a status or dates that aren't read" {
  stem = each("status", "state", "valid", "expir", "stat", "vali", "expi", "end date")
  plain = "{each("", "permit ", "in")}{stem}{each("", "ment", "_on")}"
  if plain == "status" { return }
  heading = each(plain, plain.upper_ascii(), "{plain[..2].upper_ascii()}\u{ad}{plain[2..]}")
  (has_status, has_day) = (each(false, true), each(false, true))

  var columns: List<Text> = ["id", "type", "crews", "shifts"]
  if has_status { columns.push("Status") }
  if has_day { columns.extend(["valid from", "valid until"]) }
  columns.insert(each(0, columns.size), " {heading} ")
  checked_day = if has_day { some(day("2027-01-07")) } else { none }
  problem = problem_in(() => { _ = read_permits(columns.join(","), checked_day) })

  if (not has_status and (stem == "status" or plain == "state"))
      or (not has_day and stem is "valid" | "expir") {
    expect problem is some((none, refused)) and refused.message().starts_with("\"{heading}\"")
  } else {
    expect problem is none
  }
}

test "the other two files may have any such heading" {
  extra = "permit status,state,valid from,expiry"
  expect read_tasks("{extra},{task_headings}a,b,c,d,T1,A,day,Weld").size == 1
  expect read_hazards("{extra},{hazard_headings}a,b,c,d,weld,Hot").hazards.size == 1
}

test "an invisible character can't give a permit a second type, or fill a blank cell" {
  expect permit_problem("P1,Hot,A,day\nP1\u{200b},Gas,A,day")
    == (3, :two_types("P1\u{200b}", "Hot"))
  expect task_problem("T1,A,day,\u{200b}") == (2, :blank("description"))
}

test "a stray comma or quote can't hide part of a description" {
  expect task_problem("T1,A,day,Sweep, then weld") == (2, :bad_csv(:wrong_cell_count))
  expect task_problem("T1,A,day,\"Sweep\nT2,A,day,Weld\n") == (2, :bad_csv(:unclosed_quote))
}

test "a column with no heading is ignored if it's blank, or to the left of all the headings" {
  text = ",,id,type,,crews,shifts,\n1,x,P1,Hot, ,A,day,\n"
  expect read_permits(text).permits == [permit("P1", "Hot", ["A"], ["day"])]
  expect read_permits("{text}2,x,P2,Hot,{each("night,A,day,", ",A,day,night")}\n") fails Invalid {
    line: 3,
    problem: :stray_text("night"),
  }
}

test "a row isn't taken for headings because it has some of their words" {
  expect read_tasks("{task_headings}T1,Crew,Shift,Description\n").size == 1
}

test "an invisible character can't hide a heading" {
  expect read_tasks("id,crew,shift,description\u{200b}\nT1,A,day,Weld\n").size == 1
  expect read_tasks("id,crew,shift,description,description\u{200b}\n") fails Invalid {
    problem: :bad_csv(:duplicate_column),
    ..,
  }
}

test "a heading isn't a name, so two that differ by a Greek accent aren't repeats" {
  expect read_tasks("πότε,ποτέ,{task_headings}a,b,T1,A,day,Weld").size == 1
}

test "the problem that's reported is the first in the file" {
  expect task_problem("T1,,day,Weld\nT2,A,day{each("", ",\"Weld")}") == (2, :blank("crew"))
  expect task_problem("T1,A,day\nT2,,day,Weld\n\"") == (2, :bad_csv(:wrong_cell_count))
  expect read_tasks("id,\"crew") fails Invalid { line: 1, problem: :bad_csv(:unclosed_quote) }
}

test "a column may be neither missing nor repeated" {
  expect read_tasks(each("", hazard_headings)) fails Invalid { problem: :no_column("id"), .. }
  expect read_tasks(permit_headings) fails Invalid { problem: :no_column("crew"), .. }
  expect read_tasks("id,crew,shift,description,Description\n") fails Invalid {
    problem: :bad_csv(:duplicate_column),
    ..,
  }
}

// A file with these headings suits all three readers.
const all_headings = "id,crew,shift,description,type,crews,shifts,phrase,requires"

test "damaged input is refused, or else no row is left out" (position: u16, inserted: Text) {
  valid = "{all_headings}\n1,A,d,\"x, y\",H,A;B,d,x;y,H\n2,B,n,z,G,B,n,z,G\n"
  at = Int(position) % valid.size
  text = "{valid[..at]}{inserted}{valid[at + 1..]}"
  _ = problem_in(() => {
    tasks = read_tasks(text)
    expect tasks.size == filled_rows(text).size
  })

  _ = problem_in(() => {
    register = read_permits(text)
    expect register.permits.size == filled_rows(text).size
  })

  _ = problem_in(() => {
    hazard_table = read_hazards(text)
    expect filled_rows(text).all(row => not hazard_table.find_in(row).is_empty())
  })
}

// Returns the text of each row under the headings, apart from blank ones.
fn filled_rows(text: Str) -> List<Text> {
  rows = csv.rows(text, ',') catch _ { panic("a file that isn't CSV was accepted") }
  copy rows.map(cells => cells.join(" ")).filter(row => not is_blank(row))[1..]
}

// What a generated row may have in a cell. Each name in it ends with the row's number.
type Filling = one | two | padded | multi_line | empty | only_separator

// `cut_short` and `overlong` have the wrong number of cells. `headings_again` begins another file
// that was joined to this one.
type Shape =
  | plain
  | blank(cell_count: u8)
  | cut_short
  | overlong
  | stray_quote
  | headings_again(shift: u8, is_upper: Bool, has_bom: Bool)
  | odd_cell(column: u8, Filling)

// A generated row, with the line that it starts on, and a filling for each of `all_headings`.
data Written { number: Int, line: Int, fillings: List<Filling>, is_well_formed: Bool }

fn Filling.typed(self, number: Int) -> Text {
  match self {
    :one => "x{number}"
    :two => "x{number};y{number}"
    :padded => "\" x{number}\u{a0}\""
    :multi_line => "\"x\n{number}\""
    :empty => " "
    :only_separator => ";"
  }
}

// Returns the file and its rows that aren't blank. The columns are rotated by `rotation`.
fn write_rows(shapes: [Shape], rotation: u8, ending: Str) -> (Text, List<Written>) {
  headings = all_headings.split(',').list()
  order = List.filled_by(headings.size, at => (at + rotation) % headings.size)
  var text = "{order.map(at => headings[at]).join(",")}{ending}", rows = List<Written>()
  for number, shape in shapes {
    if shape is :blank(cell_count) {
      text.add("{" ,".repeat(cell_count % 12)}{ending}")
      continue
    }

    var fillings = List.filled(headings.size, Filling.one)
    if shape is :odd_cell(column, filling) { fillings[column % headings.size] = filling }
    is_well_formed = shape is :plain | :odd_cell(_, _)
    rows.push(Written { number, line: text.count("\n") + 1, fillings, is_well_formed })

    var cells = order.map(at => fillings[at].typed(number))
    if shape is :cut_short { cells.remove(0) }
    if shape is :overlong { cells.push("weld") }
    if shape is :stray_quote { cells[1].add("\"") }
    if shape is :headings_again(shift, is_upper, has_bom) {
      cells = order.map(at => copy headings[(at + shift) % headings.size])
      if is_upper { cells = cells.map(heading => " {heading.upper_ascii()}") }
      if has_bom { text.add("\u{feff}") }
    }

    text.add("{cells.join(",")}{ending}")
  }

  (text, rows)
}

fn Written.filling(self, column: Str) -> Filling {
  @fillings[all_headings.split(',').list().find(column) else panic("that isn't a column")]
}

fn Written.listed(self, column: Str) -> List<Text> {
  match @filling(column) {
    :one | :padded => ["x{@number}"]
    :two => ["x{@number}", "y{@number}"]
    :multi_line => ["x {@number}"]
    :empty | :only_separator => []
  }
}

// Each of `singles` needs exactly one name, and each of `lists` at least one.
fn Written.has_names(self, singles: [Str], lists: [Str]) -> Bool {
  @is_well_formed
    and singles.all(column => @listed(column).size == 1)
    and lists.all(column => not @listed(column).is_empty())
}

fn texts(listed: [Name]) -> List<Text> { listed.map(named => named.text) }

test "each row of tasks is read, or the first bad one is refused" (
  shapes: List<Shape>,
  rotation: u8,
) {
  (text, rows) = write_rows(shapes, rotation, each("\n", "\r\n"))
  bad = rows.first_where(
    row => not row.has_names(["id", "crew", "shift"], []) or row.filling("description") is :empty
  )
  tasks = read_tasks(text) catch e {
    expect bad is some(row) and e.line == row.line
    return
  }

  expect bad is none and tasks.size == rows.size
  for at, row in rows {
    task = tasks[at]
    expect texts([task.id, task.crew, task.shift])
      == row.listed("id") + row.listed("crew") + row.listed("shift")
    expect task.description
      == row.filling("description").typed(row.number).replace("\"", "").replace("\u{a0}", "").trim()
  }
}

test "each row of permits is read, or the first bad one is refused" (
  shapes: List<Shape>,
  rotation: u8,
) {
  (text, rows) = write_rows(shapes, rotation, each("\n", "\r\n"))
  bad = rows.first_where(row => not row.has_names(["id", "type"], ["crews", "shifts"]))
  register = read_permits(text) catch e {
    expect bad is some(row) and e.line == row.line
    return
  }

  expect bad is none and register.permits.size == rows.size
  for at, row in rows {
    issued = register.permits[at]
    expect texts([issued.id, issued.permit_type]) == row.listed("id") + row.listed("type")
    expect texts(issued.crews) == row.listed("crews")
      and texts(issued.shifts) == row.listed("shifts")
  }
}

test "each row of hazards is read, or the first bad one is refused" (
  shapes: List<Shape>,
  rotation: u8,
) {
  (text, rows) = write_rows(shapes + [Shape.plain], rotation, each("\n", "\r\n"))
  bad = rows.first_where(row => {
    not row.has_names([], ["phrase", "requires"])
      or row.filling("phrase") is :multi_line
      or row.filling("requires") is :multi_line
  })

  hazard_table = read_hazards(text) catch e {
    expect bad is some(row) and e.line == row.line
    return
  }

  expect bad is none
  for row in rows {
    for typed in row.listed("phrase") {
      expect hazard_table.find_in(typed).map(found => texts(found.permit_types))
        == [row.listed("requires")]
    }
  }
}

// Returns the line at which each of the three readers refuses the text.
fn refused_lines(text: Str) -> List<Int?> {
  [
    problem_in(() => { _ = read_hazards(text) }),
    problem_in(() => { _ = read_tasks(text) }),
    problem_in(() => { _ = read_permits(text) }),
  ].map(problem => try problem?.0)
}

// The two extra columns come first and last.
const noted_headings = "area,{all_headings},note"

test "two stray quotes in one column never join rows, even from among the headings" (
  first: u8,
  rows_between: u8,
  remark: Text,
) {
  headings = noted_headings.split(',').list()
  column = each(0..headings.size)
  opened = Int(first % 3)
  closed = opened + 1 + rows_between % 3

  var rows: List<List<Text>> = [headings.map(heading => copy heading)]
  for number in 1..=6 {
    var cells = List.filled<Text>(headings.size, "x{number}")
    cells[headings.size - 1] = remark.split_in(ascii_set(",\"\r\n")).join(" ")
    rows.push(cells)
  }

  ending = each("\n", "\r\n")
  expect refused_lines(rows.map(cells => cells.join(",")).join(ending)) == [none, none, none]

  rows[opened][column].insert(0, "\"")
  rows[closed][column].add("\"")
  expect refused_lines(rows.map(cells => cells.join(",")).join(ending))
    == List.filled(3, some(opened + 1))
}

test "a cell of several lines is refused exactly when it has the commas of two rows" {
  at = each(0..6)
  (first_commas, last_commas) = (each(0..7), each(0..7))
  between = each("\n", "\r\n", "\r", "\n\n", "\n,,,,,,\n")

  var cells: List<Text> = ["1", "T1", "A", "day", "Weld", "note"]
  cells[at] = "\"x{",".repeat(first_commas)}{between}{",".repeat(last_commas)}\""
  text = ",id,crew,shift,description,note\n{cells.join(",")}\n"
  if first_commas >= 5 - at and last_commas >= at {
    expect read_tasks(text) fails Invalid { line: 2, problem: :joined_rows }
  } else {
    expect read_tasks(text).size == 1
  }
}

test "only plain commas and the file's own line ends can show that rows were joined" {
  expect task_problem("T1,A,day,\"Sweep\nT2，A，day，Weld\"") is none
  expect task_problem("T1,A,day,\"Sweep\u{2028}T2,A,day,Weld\"") is none
  expect task_problem("T1,A,day,\"Sweep\nT2,A,day,Weld\u{2028}pipe 6\"") == (2, :joined_rows)
}

test "joined rows are reported in their turn" {
  joined = "T2,A,day,\"Sweep\nT3,A,day,Weld 6\"\n"
  expect task_problem("T1,,day,Weld\n{joined}") == (2, :blank("crew"))
  expect task_problem("T1,A,day,\"Weld\nit\"\n{joined}T4,,day,\"Weld") == (4, :joined_rows)
}
