// The checks that all three files get: that they're sound CSV, and that their headings fit them.
import unicode
import ./problems { Invalid, bad_row }
import ./sheet { Damage, Row, Sheet, has_column }

pub fn open(text: Str, columns: [Text]) -> Sheet {
  sheet = Sheet.of(text) catch e { fail damaged(e) }
  for column in columns {
    if not has_column(sheet.headings, column) {
      fail Invalid { line: none, problem: :no_column(column) }
    }
  }

  sheet
}

// Fails if the row shows that the headings don't describe the file.
pub fn refuse_misplaced(row: Row, columns: [Text]) {
  // The rows below it may have their columns in another order.
  if row.spells_out(columns) { fail bad_row(row, :headings_again) }

  // Such text is often the rest of the cell before it, which a comma split off.
  if row.stray_text() is some(typed) { fail bad_row(row, :stray_text(unicode.trim(typed))) }
}

// This is called once the rows are read, since a problem in one of them is earlier in the file.
pub fn refuse_damage(sheet: Sheet) {
  if sheet.damage is some(damage) { fail damaged(damage) }
}

fn damaged(damage: Damage) -> Invalid {
  match damage {
    :bad_csv(error) => Invalid { line: error.line, problem: :bad_csv(error.kind) }
    :joined_rows(line) => Invalid { line, problem: :joined_rows }
  }
}
