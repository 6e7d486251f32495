// The permits that have been issued. A permit is all the rows of the register that have one id.
import time { Date }
import ./names { Name }
import ./type_names { TypeNames }

// Includes both days.
pub data Period { first: Date, last: Date } where first <= last

// Covers each of its crews on each of its shifts, while it's in force. Its dates are its own, but
// its status can withdraw the whole permit. `status` and `period` are none if the file has no
// columns for them.
pub data PermitRow {
  id: Name,
  permit_type: Name,
  crews: List<Name>,
  shifts: List<Name>,
  status: Name?,
  period: Period?,
}

// The permits as they stand on `day`. A permit may have several rows, such as one for each crew.
pub type Register {
  pub readonly day: Date?,
  pub readonly rows: List<PermitRow> = [],
  types: Map<Text, Name> = Map(),
  withdrawals: Map<Text, Name> = Map(),
}
  // One permit never has two types.
  claim every a in @rows {
    every b in @rows { not conflicts(a, b) }
  }

  // There are never dates without a day to check them against, or a day without dates.
  claim every row in @rows { (row.period is none) == (@day is none) }

  // These two save a search of the whole register for each row.
  claim every id: Text { @types.get(id) == type_of(id, @rows) }
  claim every id: Text { @withdrawals.get(id) == withdrawal_of(id, @rows) }

// Why a row isn't in force. `days_away` counts from the register's day to the nearer end of the
// row's dates, and is 0 if they include it or there are none.
pub data Lapse { reason: LapseReason, days_away: Int }

pub type LapseReason = withdrawn(status: Name) | ended(last: Date) | starts(first: Date)

pub data TwoTypes { earlier_type: Name }

spec fn conflicts(a: PermitRow, b: PermitRow) -> Bool {
  a.id.key == b.id.key and a.permit_type.key != b.permit_type.key
}

spec fn type_of(id: Str, rows: [PermitRow]) -> Name? {
  rows.first_where(row => row.id.key == id)?.permit_type
}

// The status of the first row that withdraws the permit with this id's key.
spec fn withdrawal_of(id: Str, rows: [PermitRow]) -> Name? {
  rows.first_where(row => row.id.key == id and row.withdraws())?.status
}

pub spec fn PermitRow.withdraws(self) -> Bool {
  @status is some(status) and status.key != "active" and status.key != "issued"
}

// The rule, written apart from the code that it checks.
pub spec fn Register.has_in_force(self, row: PermitRow) -> Bool {
  (not any other in @rows { other.id.key == row.id.key and other.withdraws() })
    and if row.period is some(period) { @day is some(day) and period.first <= day <= period.last }
}

pub fn Register.new(day: Date?) -> Register { Register { day } }

// A row has to have dates if the register has a day, and can't if it hasn't.
pub fn Register.can_judge(self, row: PermitRow) -> Bool { (row.period is none) == (@day is none) }

// Fails if the row's permit is already in the register as another type.
pub fn Register.add(edit self, row: PermitRow) {
  require @can_judge(row)

  claim @day == old @day
  claim fails == any earlier in old @rows { conflicts(earlier, row) }
  claim @rows == if fails { old @rows } else { old @rows + [row] }

  earlier_type = @types.get_or_insert(row.id.key, row.permit_type)
  if earlier_type.key != row.permit_type.key { fail TwoTypes { earlier_type } }

  if row.status is some(status) and not stands(status) and not @withdrawals.has(row.id.key) {
    @withdrawals[row.id.key] = status
  }

  @rows.push(row)
}

// Gives each row its type's own name. This comes after the rows are added, since those of one
// permit have to use the same name.
pub fn Register.with_own_names(take self, known: TypeNames) -> Register {
  // Nothing changes but the names of the types.
  claim result.day == old @day
  claim result.rows
    == (old @rows).map(row => PermitRow { ..row, permit_type: known.own_name(row.permit_type) })

  for edit row in @rows { row.permit_type = known.own_name(row.permit_type) }
  for _, edit permit_type in @types { permit_type = known.own_name(permit_type) }
  self
}

fn stands(status: Name) -> Bool { status.key is "active" | "issued" }

// Returns none if the row is in force.
pub fn Register.lapse(self, row: PermitRow) -> Lapse? {
  require @can_judge(row)

  claim never panics
  claim (result is none) == @has_in_force(row)

  by_dates = @lapse_by_dates(row)
  status = @withdrawals.get(row.id.key) else return by_dates
  Lapse { reason: :withdrawn(status), days_away: by_dates?.days_away else 0 }
}

// Returns none if the row's dates include the day, or it has none.
fn Register.lapse_by_dates(self, row: PermitRow) -> Lapse? {
  require @can_judge(row)

  claim never panics

  Period { first, last } = try row.period
  day = @day else panic("a register with dates has a day")
  if day < first {
    Lapse { reason: :starts(first), days_away: time.days_between(day, first) }
  } else if day > last {
    Lapse { reason: :ended(last), days_away: time.days_between(last, day) }
  } else {
    none
  }
}

// A row covers a task only if it matches and is in force too.
pub fn PermitRow.matches(self, permit_type: Name, crew: Name, shift: Name) -> Bool {
  @permit_type.key == permit_type.key
    and @crews.any(named => named.key == crew.key)
    and @shifts.any(included => included.key == shift.key)
}
