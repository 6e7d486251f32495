import ./helpers { dated, day, name, permit_row }

test "a row matches only its own type, crews and shifts" {
  issued = permit_row("P1", "Hot Work", ["Alpha", "Bravo"], ["day", "late"])
  expect issued.matches(name("HOT WORK"), name(each("alpha", "Bravo")), name(each("Day", "late")))
  expect not issued.matches(name("Hot"), name("Alpha"), name("day"))
  expect not issued.matches(name("Hot Work"), name("Alpha 2"), name("day"))
  expect not issued.matches(name("Hot Work"), name("Alpha"), name("night"))
}

test "a permit may have another row, but not as another type" {
  var register = Register.new(none)
  register.add(permit_row("P1", "Hot Work", ["Alpha"], ["day"]))
  register.add(permit_row("P1", "hot work", ["Bravo"], ["night"]))
  expect register.add(permit_row("p1", "Height", ["Alpha"], ["day"])) fails TwoTypes { .. }
  expect register.rows.size == 2
}

test "a row is in force from its first day to its last" {
  (today, is_in_force) = each(
    ("2026-12-30", false),
    ("2026-12-31", true),
    ("2027-01-01", true),
    ("2027-01-02", true),
    ("2027-01-03", false),
    ("2028-01-01", false),
  )
  row = dated("2026-12-31", "2027-01-02", permit_row("P1", "Hot Work", ["Alpha"], ["day"]))
  var register = Register.new(day(today))
  register.add(row)
  expect (register.lapse(row) is none) == is_in_force
}
