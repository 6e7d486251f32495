// Reads the register of permits.
import time { Date }
import ../permits { Period, PermitRow, Register }
import ../typed_text
import ./cells { date, has_date, has_names, name_list, one_name }
import ./layout { open, refuse_damage, refuse_misplaced }
import ./problems { Invalid, bad_row }
import ./sheet { Heading, Row, Sheet, has_column, has_no_joined_rows }

const permit_columns: List<Text> = ["id", "type", "crews", "shifts"]
const date_columns: List<Text> = ["valid from", "valid until"]

// The file has to have dates if there's a `day`, and can't if there isn't.
pub fn read_permits(text: Str, day: Date?) -> Register {
  claim if succeeds {
    result.day == day
      and has_column(Sheet.of(text).headings, "valid from") == (day is not none)
      and has_column(Sheet.of(text).headings, "valid until") == (day is not none)
  }

  claim if succeeds { leaves_nothing_unread(Sheet.of(text).headings, day) }

  // Unless the file is refused, each of its rows is one row of the register.
  claim if succeeds {
    Sheet.of(text).is_all_of(text)
      and result.rows.size == Sheet.of(text).rows.size
      and every at, row in Sheet.of(text).rows { is_permit_row_of(row, result.rows[at]) }
  }

  claim if succeeds {
    every row in Sheet.of(text).rows { row.has_no_stray_text() }
  }

  claim if succeeds { has_no_joined_rows(text) }

  sheet = open(text, permit_columns)
  check_date_columns(sheet, day)
  refuse_unread_columns(sheet, day)
  var register = Register.new(day)
  for at, row in sheet.rows {
    invariant register.rows.size == at and register.day == day
    invariant every i in 0..at { is_permit_row_of(sheet.rows[i], register.rows[i]) }

    permit_row = permit_row_in(row)
    register.add(permit_row) catch e {
      fail bad_row(row, :two_types(permit_row.id.text, e.earlier_type.text))
    }
  }

  refuse_damage(sheet)
  register
}

fn check_date_columns(sheet: Sheet, day: Date?) {
  absent = date_columns.filter(column => not has_column(sheet.headings, column))
  if day is none {
    if absent != date_columns { fail Invalid { line: none, problem: :no_day } }
  } else if not absent.is_empty() {
    fail Invalid { line: none, problem: :no_date_columns(absent) }
  }
}

// A permit that's marked revoked or expired only in an extra column would still count.
fn refuse_unread_columns(sheet: Sheet, day: Date?) {
  claim succeeds == leaves_nothing_unread(sheet.headings, day)

  has_status = has_column(sheet.headings, "status")
  for heading in sheet.headings {
    shown = typed_text.single_spaced(heading.typed)
    if not has_status and (heading.key.contains("status") or heading.key == "state") {
      fail Invalid { line: none, problem: :unread_status(shown) }
    }

    if day is none and (heading.key.contains("valid") or heading.key.contains("expir")) {
      fail Invalid { line: none, problem: :unread_date(shown) }
    }
  }
}

// True unless the headings suggest statuses or dates that wouldn't be checked.
spec fn leaves_nothing_unread(headings: [Heading], day: Date?) -> Bool {
  every heading in headings {
    (if heading.key.contains("status") or heading.key == "state" { has_column(headings, "status") })
      and if heading.key.contains("valid") or heading.key.contains("expir") { day is not none }
  }
}

fn permit_row_in(row: Row) -> PermitRow {
  claim if succeeds { is_permit_row_of(row, result) and row.has_no_stray_text() }

  refuse_misplaced(row, permit_columns)
  PermitRow {
    id: one_name(row, "id"),
    permit_type: one_name(row, "type"),
    crews: name_list(row, "crews"),
    shifts: name_list(row, "shifts"),
    status: if has_column(row.headings, "status") { one_name(row, "status") } else { none },
    period: period_in(row),
  }
}

spec fn is_permit_row_of(row: Row, permit_row: PermitRow) -> Bool {
  has_names(row, "id", [permit_row.id])
    and has_names(row, "type", [permit_row.permit_type])
    and has_names(row, "crews", permit_row.crews)
    and has_names(row, "shifts", permit_row.shifts)
    and if permit_row.status is some(status) {
      has_names(row, "status", [status])
    } else {
      not has_column(row.headings, "status")
    }
    and if permit_row.period is some(period) {
      has_date(row, "valid from", period.first) and has_date(row, "valid until", period.last)
    } else {
      not has_column(row.headings, "valid from") and not has_column(row.headings, "valid until")
    }
}

fn period_in(row: Row) -> Period? {
  if not date_columns.any(column => has_column(row.headings, column)) { return none }
  first = date(row, "valid from")
  last = date(row, "valid until")
  if last < first { fail bad_row(row, :ends_before_start(first, last)) }
  Period { first, last }
}
