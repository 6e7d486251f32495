// A model of what the three readers make of generated rows, both sound and damaged.
import csv
import ../input/hazard_file { read_hazards }
import ../input/permit_file { read_permits }
import ../input/problems { problem_in }
import ../input/task_file { read_tasks }
import ../names { Name }
import ../typed_text { is_blank }

// A file with these headings suits all three readers.
const all_headings = "id,crew,shift,description,type,crews,shifts,phrase,requires"

test "damaged input is refused, or else no row is left out" (position: u16, inserted: Text) {
  valid = "{all_headings}\n1,A,d,\"x, y\",H,A;B,d,x;y,H\n2,B,n,z,G,B,n,z,G\n"
  at = Int(position) % valid.size
  text = "{valid[..at]}{inserted}{valid[at + 1..]}"
  _ = problem_in(() => {
    tasks = read_tasks(text)
    expect tasks.size == filled_rows(text).size
  })

  _ = problem_in(() => {
    register = read_permits(text, none)
    expect register.rows.size == filled_rows(text).size
  })

  _ = problem_in(() => {
    hazard_table = read_hazards(text)
    expect filled_rows(text).all(row => not hazard_table.find_in(row).is_empty())
  })
}

// Returns the text of each row under the headings, apart from blank ones.
fn filled_rows(text: Str) -> List<Text> {
  rows = csv.rows(text, ',') catch _ { panic("a file that isn't CSV was accepted") }
  copy rows.map(cells => cells.join(" ")).filter(row => not is_blank(row))[1..]
}

// What a generated row may have in a cell. Each name in it ends with the row's number.
type Filling = one | two | padded | multi_line | empty | only_separator

// `cut_short` and `overlong` have the wrong number of cells. `headings_again` begins another file
// that was joined to this one.
type Shape =
  | plain
  | blank(cell_count: u8)
  | cut_short
  | overlong
  | stray_quote
  | headings_again(shift: u8, is_upper: Bool, has_bom: Bool)
  | odd_cell(column: u8, Filling)

// A generated row, with the line that it starts on, and a filling for each of `all_headings`.
data Written { number: Int, line: Int, fillings: List<Filling>, is_well_formed: Bool }

fn Filling.typed(self, number: Int) -> Text {
  match self {
    :one => "x{number}"
    :two => "x{number};y{number}"
    :padded => "\" x{number}\u{a0}\""
    :multi_line => "\"x\n{number}\""
    :empty => " "
    :only_separator => ";"
  }
}

// Returns the file and its rows that aren't blank. The columns are rotated by `rotation`.
fn write_rows(shapes: [Shape], rotation: u8, ending: Str) -> (Text, List<Written>) {
  headings = all_headings.split(',').list()
  order = List.filled_by(headings.size, at => (at + rotation) % headings.size)
  var text = "{order.map(at => headings[at]).join(",")}{ending}", rows = List<Written>()
  for number, shape in shapes {
    if shape is :blank(cell_count) {
      text.add("{" ,".repeat(cell_count % 12)}{ending}")
      continue
    }

    var fillings = List.filled(headings.size, Filling.one)
    if shape is :odd_cell(column, filling) { fillings[column % headings.size] = filling }
    is_well_formed = shape is :plain | :odd_cell(_, _)
    rows.push(Written { number, line: text.count("\n") + 1, fillings, is_well_formed })

    var cells = order.map(at => fillings[at].typed(number))
    if shape is :cut_short { cells.remove(0) }
    if shape is :overlong { cells.push("weld") }
    if shape is :stray_quote { cells[1].add("\"") }
    if shape is :headings_again(shift, is_upper, has_bom) {
      cells = order.map(at => copy headings[(at + shift) % headings.size])
      if is_upper { cells = cells.map(heading => " {heading.upper_ascii()}") }
      if has_bom { text.add("\u{feff}") }
    }

    text.add("{cells.join(",")}{ending}")
  }

  (text, rows)
}

fn Written.filling(self, column: Str) -> Filling {
  @fillings[all_headings.split(',').list().find(column) else panic("that isn't a column")]
}

fn Written.listed(self, column: Str) -> List<Text> {
  match @filling(column) {
    :one | :padded => ["x{@number}"]
    :two => ["x{@number}", "y{@number}"]
    :multi_line => ["x {@number}"]
    :empty | :only_separator => []
  }
}

// Each of `singles` needs exactly one name, and each of `lists` at least one.
fn Written.has_names(self, singles: [Str], lists: [Str]) -> Bool {
  @is_well_formed
    and singles.all(column => @listed(column).size == 1)
    and lists.all(column => not @listed(column).is_empty())
}

fn texts(listed: [Name]) -> List<Text> { listed.map(named => named.text) }

test "each row of tasks is read, or the first bad one is refused" (
  shapes: List<Shape>,
  rotation: u8,
) {
  (text, rows) = write_rows(shapes, rotation, each("\n", "\r\n"))
  bad = rows.first_where(
    row => not row.has_names(["id", "crew", "shift"], []) or row.filling("description") is :empty
  )
  tasks = read_tasks(text) catch e {
    expect bad is some(row) and e.line == row.line
    return
  }

  expect bad is none and tasks.size == rows.size
  for at, row in rows {
    task = tasks[at]
    expect texts([task.id, task.crew, task.shift])
      == row.listed("id") + row.listed("crew") + row.listed("shift")
    expect task.description
      == row.filling("description").typed(row.number).replace("\"", "").replace("\u{a0}", "").trim()
  }
}

test "each row of permits is read, or the first bad one is refused" (
  shapes: List<Shape>,
  rotation: u8,
) {
  (text, rows) = write_rows(shapes, rotation, each("\n", "\r\n"))
  bad = rows.first_where(row => not row.has_names(["id", "type"], ["crews", "shifts"]))
  register = read_permits(text, none) catch e {
    expect bad is some(row) and e.line == row.line
    return
  }

  expect bad is none and register.rows.size == rows.size
  for at, row in rows {
    issued = register.rows[at]
    expect texts([issued.id, issued.permit_type]) == row.listed("id") + row.listed("type")
    expect texts(issued.crews) == row.listed("crews")
      and texts(issued.shifts) == row.listed("shifts")
  }
}

test "each row of hazards is read, or the first bad one is refused" (
  shapes: List<Shape>,
  rotation: u8,
) {
  (text, rows) = write_rows(shapes + [Shape.plain], rotation, each("\n", "\r\n"))
  bad = rows.first_where(row => {
    not row.has_names([], ["phrase", "requires"])
      or row.filling("phrase") is :multi_line
      or row.filling("requires") is :multi_line
  })

  hazard_table = read_hazards(text) catch e {
    expect bad is some(row) and e.line == row.line
    return
  }

  expect bad is none
  for row in rows {
    for typed in row.listed("phrase") {
      expect hazard_table.find_in(typed).map(found => texts(found.permit_types))
        == [row.listed("requires")]
    }
  }
}

// Returns the line at which each of the three readers refuses the text.
fn refused_lines(text: Str) -> List<Int?> {
  [
    problem_in(() => { _ = read_hazards(text) }),
    problem_in(() => { _ = read_tasks(text) }),
    problem_in(() => { _ = read_permits(text, none) }),
  ].map(problem => try problem?.0)
}

// The two extra columns come first and last.
const noted_headings = "area,{all_headings},note"

test "two stray quotes in one column never join rows, even from among the headings" (
  first: u8,
  rows_between: u8,
  remark: Text,
) {
  headings = noted_headings.split(',').list()
  column = each(0..headings.size)
  opened = Int(first % 3)
  closed = opened + 1 + rows_between % 3

  var rows: List<List<Text>> = [headings.map(heading => copy heading)]
  for number in 1..=6 {
    var cells = List.filled<Text>(headings.size, "x{number}")
    cells[headings.size - 1] = remark.split_in(ascii_set(",\"\r\n")).join(" ")
    rows.push(cells)
  }

  ending = each("\n", "\r\n")
  expect refused_lines(rows.map(cells => cells.join(",")).join(ending)) == [none, none, none]

  rows[opened][column].insert(0, "\"")
  rows[closed][column].add("\"")
  expect refused_lines(rows.map(cells => cells.join(",")).join(ending))
    == List.filled(3, some(opened + 1))
}
