// What the tests of several modules share.
import time { Date }
import unicode
import ./cross_check { Assessment, Task }
import ./hazards { Hazard, Phrase }
import ./names { Name }
import ./permits { Period, PermitRow, Register }

pub const hazard_headings = "phrase,requires\n"
pub const task_headings = "id,crew,shift,description\n"
pub const permit_headings = "id,type,crews,shifts\n"

pub fn name(typed: Str) -> Name { Name.of(typed) else panic("a test's name is blank") }

pub fn permit_row(id: Str, permit_type: Str, crews: [Str], shifts: [Str]) -> PermitRow {
  PermitRow {
    id: name(id),
    permit_type: name(permit_type),
    crews: crews.map(crew => name(crew)),
    shifts: shifts.map(shift => name(shift)),
    status: none,
    period: none,
  }
}

pub fn marked(status: Str, row: PermitRow) -> PermitRow {
  PermitRow { ..row, status: name(status) }
}

pub fn day(typed: Str) -> Date { Date.parse(typed) else panic("a test's date isn't one") }

pub fn dated(first: Str, last: Str, row: PermitRow) -> PermitRow {
  PermitRow { ..row, period: Period { first: day(first), last: day(last) } }
}

pub fn hazard(phrase: Str, permit_types: [Str]) -> Hazard {
  Hazard {
    phrase: Phrase.of(phrase) else panic("a test's phrase has no words"),
    permit_types: permit_types.map(permit_type => name(permit_type)),
  }
}

// Assesses a task for crew Alpha on the day shift.
pub fn assessed(
  found: [Hazard],
  issued: [PermitRow],
  id: Str = "T1",
  description: Str = "Work",
) -> Assessment {
  var register = Register.new(none)
  for row in issued { register.add(row) }
  task = Task { id: name(id), crew: name("Alpha"), shift: name("day"), description }
  cross_check.assess(task, found, register)
}

// Returns a word for each small Greek letter, with that letter in its middle. Beside it is the word
// in capitals, which Greek writes without accents.
pub fn greek_words() -> List<(Text, Text)> {
  var words = List<(Text, Text)>()
  for code in 0x370..=0x1fff {
    c = Char.of(u32(code)) else continue
    if not unicode.is_lower(c) or unicode.script(c) is not :greek { continue }

    small = "λ{c}λ"
    var capitals = ""
    for piece in unicode.nfd(unicode.upper(small)).chars {
      if unicode.is_letter(piece) { capitals.push_char(piece) }
    }

    words.push((small, capitals))
  }

  words
}
