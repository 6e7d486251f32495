// Reads one cell of a row, as text, a list, names or a date. None of them may be blank.
import time { Date }
import unicode
import ../names { Name }
import ../typed_text { is_blank }
import ./problems { bad_row }
import ./sheet { Row }

const list_separator: u8 = ';'

// True if the cell in this column has some names, and they're `listed`.
pub spec fn has_names(row: Row, column: Str, listed: [Name]) -> Bool {
  row.get(column) is some(typed)
    and not listed.is_empty()
    and listed.size == split_list(typed).size
    and every at, item in split_list(typed) { Name.of(item) == listed[at] }
}

pub spec fn has_date(row: Row, column: Str, day: Date) -> Bool {
  row.get(column) is some(typed) and Date.parse(typed_text.trim(typed)) == day
}

// Fails if the cell is blank.
pub fn cell(row: Row, column: Str) -> Str {
  typed = row.get(column) else panic("`open` checked the headings")
  if is_blank(typed) { fail bad_row(row, :blank(column)) }
  typed
}

// Returns the items of a list such as "day; night;", trimmed and without the blank ones.
pub fn split_list(typed: Str) -> List<Str> {
  typed.split(list_separator).filter(item => not is_blank(item)).map(item => unicode.trim(item))
}

// Fails if the cell has no items.
pub fn items(row: Row, column: Str) -> List<Str> {
  listed = split_list(cell(row, column))
  if listed.is_empty() { fail bad_row(row, :blank(column)) }
  listed
}

pub fn name_list(row: Row, column: Str) -> List<Name> {
  claim if succeeds { has_names(row, column, result) }

  items(row, column).map(item => Name.of(item) else panic("an item isn't blank"))
}

pub fn one_name(row: Row, column: Str) -> Name {
  claim if succeeds { has_names(row, column, [result]) }

  [only] = name_list(row, column) else fail bad_row(row, :several_names(column))
  only
}

pub fn date(row: Row, column: Str) -> Date {
  claim if succeeds { has_date(row, column, result) }

  typed = typed_text.trim(cell(row, column))
  Date.parse(typed) else fail bad_row(row, :bad_date(typed))
}
