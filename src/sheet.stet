// Splits CSV text into its headings and rows.
import csv
import unicode
import ./names

// `line` is the line of the file on which the row starts.
pub data Row { line: Size, headings: Frozen<List<Text>>, cells: List<Text> }

// If the text has `damage`, `rows` has those that come before it, so that a reader can report the
// first problem in the file. Headings are in lower case.
pub data Sheet { headings: List<Text>, rows: List<Row>, damage: csv.ParseError? }

data Record { line: Size, cells: List<Text> }
data Records { list: List<Record>, damage: csv.ParseError? }

// The first row that isn't blank has the headings. Fails if they can't be read.
pub fn Sheet.of(text: Str) -> Sheet {
  Records { list, damage } = records_in(text)
  var records = list
  records.retain(record => not is_blank(record.cells))
  if records.is_empty() {
    if damage is some(error) { fail error }
    return Sheet { headings: [], rows: [], damage }
  }

  headings = headings_in(records.remove(0))
  shared_headings = Frozen.of(headings)
  var rows = List<Row>()
  for record in take records {
    if record.cells.size != headings.size {
      return Sheet {
        headings,
        rows,
        damage: csv.ParseError { line: record.line, kind: :wrong_cell_count },
      }
    }

    rows.push(Row { line: record.line, headings: shared_headings, cells: record.cells })
  }

  Sheet { headings, rows, damage }
}

// Returns none if no column has that heading.
pub fn Row.get(self, heading: Str) -> Str? {
  at = try @headings.find_where(named => named == heading)
  @cells[at]
}

fn records_in(text: Str) -> Records {
  var reader = csv.reader(text, ','), list = List<Record>()
  loop {
    has_row = reader.next() catch e { return Records { list, damage: e } }
    if not has_row { return Records { list, damage: none } }
    list.push(Record { line: reader.line, cells: reader.row })
  }
}

fn is_blank(cells: [Text]) -> Bool { cells.all(typed => names.is_blank(typed)) }

// Any number of columns may have no heading, but no other heading may be repeated.
fn headings_in(record: Record) -> List<Text> {
  headings = record.cells.map(typed => unicode.name_key(typed))
  var seen = Set<Text>()
  for heading in headings {
    if not heading.is_empty() and not seen.add(heading) {
      fail csv.ParseError { line: record.line, kind: :duplicate_column }
    }
  }

  headings
}
