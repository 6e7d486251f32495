// Splits CSV text into its headings and rows.
import csv
import system
import ../typed_text { is_blank }

// A column is found by its heading's `key`. `typed` is for showing.
pub data Heading { key: Text, typed: Text }

// `line` is the line of the file on which the row starts.
pub data Row { line: Size, headings: Frozen<List<Heading>>, cells: List<Text> }

// If the text has `damage`, `rows` has those that come before it, so that a reader can report the
// first problem in the file.
pub data Sheet { headings: List<Heading>, rows: List<Row>, damage: Damage? }

pub type Damage = bad_csv(csv.ParseError) | joined_rows(line: Size)

data Record { line: Size, cells: List<Text> }
data Records { list: List<Record>, damage: Damage? }

const line_ends = ascii_set("\r\n")

// True if the text is valid CSV, and the sheet has each of its rows that isn't blank, in order.
pub spec fn Sheet.is_all_of(self, text: Str) -> Bool {
  is_csv(text) and if csv.rows(text, ',') returns written { @has_rows(without_blanks(written)) }
}

// True if all of the row's text is under a heading, or else to the left of them all, as a row
// number is.
pub spec fn Row.has_no_stray_text(self) -> Bool {
  every at, heading in @headings {
    if is_blank(heading.key) and any earlier in @headings[..at] { not is_blank(earlier.key) } {
      @cells.get(at) is some(typed) and is_blank(typed)
    }
  }
}

// True if no row of the text, not even that of the headings, could be several that quotes joined.
pub spec fn has_no_joined_rows(text: Str) -> Bool {
  if csv.rows(text, ',') returns written {
    every cells in without_blanks(written) { not could_be_several_rows(cells) }
  }
}

// True if some cell's first line could be the rest of one row, and its last line the start of
// another.
spec fn could_be_several_rows(cells: [Text]) -> Bool {
  any at, typed in cells {
    (any end in 0..typed.size {
      is_line_end(typed[end]) and is_part_of_a_row(typed.bytes[..end], cells.size - at)
    })
      and any end in 0..typed.size {
        is_line_end(typed[end]) and is_part_of_a_row(typed.bytes[end + 1..], at + 1)
      }
  }
}

// True if it's on one line, and has enough commas for this many cells.
spec fn is_part_of_a_row(typed: [u8], cell_count: Int) -> Bool {
  (every byte in typed { not is_line_end(byte) })
    and typed.count(byte => byte == ',') + 1 >= cell_count
}

spec fn is_line_end(byte: u8) -> Bool { byte == '\n' or byte == '\r' }

spec fn is_csv(text: Str) -> Bool {
  csv.is_table(csv.without_bom(text, true), ',', system.no_limit)
}

spec fn without_blanks(written: [List<Text>]) -> [List<Text>] {
  written.filter(cells => not every typed in cells { is_blank(typed) })
}

spec fn Sheet.has_rows(self, filled: [List<Text>]) -> Bool {
  if filled.is_empty() { return @headings.is_empty() and @rows.is_empty() }
  @headings == filled[0].map(typed => Heading.of(typed))
    and @rows.map(row => row.cells) == filled[1..]
    and every row in @rows {
      row.headings == @headings and row.cells.size == @headings.size
    }
}

// The first row that isn't blank has the headings. Fails if they can't be read.
pub fn Sheet.of(text: Str) -> Sheet {
  claim if succeeds and result.damage is none {
    result.is_all_of(text) and has_no_joined_rows(text)
  }

  Records { list, damage } = records_in(text)
  from_filled(drop_blanks(list), damage)
}

fn drop_blanks(take records: List<Record>) -> List<Record> {
  claim result.map(record => record.cells)
    == without_blanks((old records).map(record => record.cells))

  records.retain(record => not record.cells.all(typed => is_blank(typed)))
  records
}

fn from_filled(take records: List<Record>, damage: Damage?) -> Sheet {
  claim if succeeds and result.damage is none {
    damage is none and result.has_rows((old records).map(record => record.cells))
  }

  claim if succeeds and result.damage is none {
    every record in old records { not could_be_several_rows(record.cells) }
  }

  // Damage before any heading leaves nothing to read.
  if records.is_empty() and damage is some(error) { fail error }

  headings: List<Heading> = if records.is_empty() { [] } else { headings_in(records.remove(0)) }
  shared_headings = Frozen.of(headings)
  var sheet = Sheet { headings, rows: [], damage }
  for at, record in take records {
    // The first of the old records had the headings.
    invariant every done in (old records).first_items(1 + at) {
      not could_be_several_rows(done.cells)
    }

    if damage_in(record, sheet.headings.size) is some(earlier) {
      sheet.damage = earlier
      break
    }

    sheet.rows.push(Row { line: record.line, headings: shared_headings, cells: record.cells })
  }

  sheet
}

// Returns none if the record is one whole row.
fn damage_in(record: Record, column_count: Int) -> Damage? {
  if record.cells.size != column_count {
    return :bad_csv(csv.ParseError { line: record.line, kind: :wrong_cell_count })
  }

  if looks_joined(record.cells) { return :joined_rows(record.line) }
  none
}

pub fn has_column(headings: [Heading], column: Str) -> Bool {
  claim result == any heading in headings { heading.key == column }

  headings.any(heading => heading.key == column)
}

// Returns none if there's no such column.
pub fn Row.get(self, column: Str) -> Str? {
  claim (result is not none) == has_column(@headings, column)
  claim if result is some(typed) {
    any at, heading in @headings { heading.key == column and @cells.get(at) == typed }
  }

  at = try @headings.find_where(heading => heading.key == column)
  @cells[at]
}

// Returns the first text that's under a blank heading, apart from any that's to the left of all the
// headings.
pub fn Row.stray_text(self) -> Str? {
  claim (result is none) == @has_no_stray_text()

  first = try @headings.find_where(heading => not is_blank(heading.key))
  for at in first..@headings.size {
    if is_blank(@headings[at].key) and not is_blank(@cells[at]) { return @cells[at] }
  }

  none
}

// Returns whether the row's cells include the headings of all these columns, in any order.
pub fn Row.spells_out(self, columns: [Text]) -> Bool {
  columns.all(column => @cells.any(typed => heading_key(typed) == column))
}

fn records_in(text: Str) -> Records {
  spec body = csv.without_bom(text, true)
  claim (result.damage is none) == is_csv(text)
  claim if csv.rows(text, ',') returns written {
    result.list.map(record => record.cells) == written
  }

  var reader = csv.reader(text, ','), list = List<Record>()
  loop {
    invariant not reader.is_exact()
      and not reader.has_failed()
      and reader.separator_byte() == ','
      and reader.names.is_empty()
      and reader.max_cells == system.no_limit
    invariant csv.is_table(body, ',', system.no_limit)
      == csv.is_table(reader.remaining(), ',', system.no_limit)
    invariant csv.table_of(body, ',')[list.size..] == csv.table_of(reader.remaining(), ',')
    invariant csv.has_same_cells(
      list.map(record => record.cells),
      csv.table_of(body, ',')[..list.size],
    )

    has_row = reader.next() catch e { return Records { list, damage: :bad_csv(e) } }
    if not has_row { return Records { list, damage: none } }
    list.push(Record { line: reader.line, cells: reader.row })
  }
}

fn Heading.of(typed: Str) -> Heading { Heading { key: heading_key(typed), typed } }

// Unlike a name, a heading keeps its Greek accents. Every column that's read has an English
// heading, so dropping them would find no more of those. It would only refuse two extra columns,
// such as "πότε" and "ποτέ", as repeats.
fn heading_key(typed: Str) -> Text { typed_text.loose_key(typed) }

// Any number of columns may have no heading, but no other heading may be repeated.
fn headings_in(record: Record) -> List<Heading> {
  claim if succeeds { result == record.cells.map(typed => Heading.of(typed)) }

  if looks_joined(record.cells) { fail Damage.joined_rows(record.line) }
  headings = record.cells.map(typed => Heading.of(typed))
  var seen = Set<Text>()
  for heading in headings {
    if not heading.key.is_empty() and not seen.add(heading.key) {
      fail Damage.bad_csv(csv.ParseError { line: record.line, kind: :duplicate_column })
    }
  }

  headings
}

// Two stray quotes in one column make valid CSV, with all that's between them in one cell. That
// cell's first line has the rest of one row, and its last line the start of another.
fn looks_joined(cells: [Text]) -> Bool {
  claim result == could_be_several_rows(cells)

  for at, typed in cells {
    first_end = typed.bytes.find_in(line_ends) else continue
    last_end = typed.bytes.find_last_where(byte => line_ends.has(byte)) else panic("it has one")
    if comma_count(typed.bytes[..first_end]) >= cells.size - 1 - at
        and comma_count(typed.bytes[last_end + 1..]) >= at {
      return true
    }
  }

  false
}

fn comma_count(typed: [u8]) -> Int { typed.count(byte => byte == ',') }
