// The permits that have been issued.
import time { Date }
import ./names { Name }
import ./type_names { TypeNames }

// Includes both days.
pub data Period { first: Date, last: Date } where first <= last

// Covers each of its crews on each of its shifts, while it's in force. `status` and `period` are
// none if the file has no columns for them.
pub data Permit {
  id: Name,
  permit_type: Name,
  crews: List<Name>,
  shifts: List<Name>,
  status: Name?,
  period: Period?,
}

// The permits as they stand on `day`. A permit may have several entries, such as one for each crew.
pub type Register {
  pub readonly day: Date?,
  pub readonly permits: List<Permit> = [],
  types: Map<Text, Name> = Map(),
  withdrawals: Map<Text, Name> = Map(),
}
  // One permit never has two types.
  claim every a in @permits {
    every b in @permits { not conflicts(a, b) }
  }

  // There are never dates without a day to check them against, or a day without dates.
  claim every permit in @permits { (permit.period is none) == (@day is none) }

  // These two save a search of the whole register for each entry.
  claim every id: Text { @types.get(id) == type_of(id, @permits) }
  claim every id: Text { @withdrawals.get(id) == withdrawal_of(id, @permits) }

// Why an entry isn't in force.
pub type Lapse = withdrawn(status: Name) | ended(last: Date) | starts(first: Date)

pub data TwoTypes { earlier_type: Name }

spec fn conflicts(a: Permit, b: Permit) -> Bool {
  a.id.key == b.id.key and a.permit_type.key != b.permit_type.key
}

spec fn type_of(id: Str, entries: [Permit]) -> Name? {
  entries.first_where(entry => entry.id.key == id)?.permit_type
}

// The status of the first entry that withdraws the permit with this id's key.
spec fn withdrawal_of(id: Str, entries: [Permit]) -> Name? {
  entries.first_where(entry => entry.id.key == id and entry.withdraws())?.status
}

pub spec fn Permit.withdraws(self) -> Bool {
  @status is some(status) and status.key != "active" and status.key != "issued"
}

// The rule, written apart from the code that it checks.
pub spec fn Register.has_in_force(self, permit: Permit) -> Bool {
  (not any entry in @permits { entry.id.key == permit.id.key and entry.withdraws() })
    and if permit.period is some(period) {
      @day is some(day) and period.first <= day <= period.last
    }
}

pub fn Register.new(day: Date?) -> Register { Register { day } }

// An entry has to have dates if the register has a day, and can't if it hasn't.
pub fn Register.can_judge(self, permit: Permit) -> Bool {
  (permit.period is none) == (@day is none)
}

// Fails if the permit is already in the register as another type.
pub fn Register.add(edit self, permit: Permit) {
  require @can_judge(permit)

  claim @day == old @day
  claim fails == any earlier in old @permits { conflicts(earlier, permit) }
  claim @permits == if fails { old @permits } else { old @permits + [permit] }

  earlier_type = @types.get_or_insert(permit.id.key, permit.permit_type)
  if earlier_type.key != permit.permit_type.key { fail TwoTypes { earlier_type } }

  if permit.status is some(status) and not stands(status) and not @withdrawals.has(permit.id.key) {
    @withdrawals[permit.id.key] = status
  }

  @permits.push(permit)
}

// Gives each permit its type's own name. This comes after the rows are added, since those of one
// permit have to use the same name.
pub fn Register.with_own_names(take self, known: TypeNames) -> Register {
  // Nothing changes but the names of the types.
  claim result.day == old @day
  claim result.permits == (old @permits).map(permit => Permit {
    ..permit,
    permit_type: known.own_name(permit.permit_type),
  })

  for edit permit in @permits { permit.permit_type = known.own_name(permit.permit_type) }
  for _, edit permit_type in @types { permit_type = known.own_name(permit_type) }
  self
}

fn stands(status: Name) -> Bool { status.key is "active" | "issued" }

pub fn Register.is_in_force(self, permit: Permit) -> Bool { @lapse(permit) is none }

// Returns the number of days between the register's day and the entry's dates, which is 0 if they
// include it or there are none.
pub fn Register.days_away(self, permit: Permit) -> Int {
  require @can_judge(permit)

  claim never panics

  period = permit.period else return 0
  day = @day else panic("a register with dates has a day")
  if day < period.first { return time.days_between(day, period.first) }
  if day > period.last { return time.days_between(period.last, day) }
  0
}

// Returns none if the entry is in force.
pub fn Register.lapse(self, permit: Permit) -> Lapse? {
  require @can_judge(permit)

  claim never panics
  claim (result is none) == @has_in_force(permit)

  if @withdrawals.get(permit.id.key) is some(status) { return :withdrawn(status) }
  period = try permit.period
  day = @day else panic("a register with dates has a day")
  if day < period.first { return :starts(period.first) }
  if day > period.last { return :ended(period.last) }
  none
}

// This says nothing about whether the permit is in force.
pub fn Permit.covers(self, permit_type: Name, crew: Name, shift: Name) -> Bool {
  @permit_type.key == permit_type.key
    and @crews.any(named => named.key == crew.key)
    and @shifts.any(included => included.key == shift.key)
}
