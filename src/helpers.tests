import time { Date }
import ./hazards { Hazard, Phrase }
import ./names { Name }
import ./permits { Period, Permit }

pub fn name(typed: Str) -> Name { Name.of(typed) else panic("a test's name is blank") }

pub fn permit(id: Str, permit_type: Str, crews: [Str], shifts: [Str]) -> Permit {
  Permit {
    id: name(id),
    permit_type: name(permit_type),
    crews: crews.map(crew => name(crew)),
    shifts: shifts.map(shift => name(shift)),
    status: none,
    period: none,
  }
}

pub fn marked(status: Str, entry: Permit) -> Permit { Permit { ..entry, status: name(status) } }

pub fn day(typed: Str) -> Date { Date.parse(typed) else panic("a test's date isn't one") }

pub fn dated(first: Str, last: Str, entry: Permit) -> Permit {
  Permit { ..entry, period: Period { first: day(first), last: day(last) } }
}

pub fn hazard(phrase: Str, permit_types: [Str]) -> Hazard {
  Hazard {
    phrase: Phrase.of(phrase) else panic("a test's phrase has no words"),
    permit_types: permit_types.map(permit_type => name(permit_type)),
  }
}
