import ./helpers { dated, day, name, permit }

test "a permit covers only its own type, crews and shifts" {
  issued = permit("P1", "Hot Work", ["Alpha", "Bravo"], ["day", "late"])
  expect issued.covers(name("HOT WORK"), name(each("alpha", "Bravo")), name(each("Day", "late")))
  expect not issued.covers(name("Hot"), name("Alpha"), name("day"))
  expect not issued.covers(name("Hot Work"), name("Alpha 2"), name("day"))
  expect not issued.covers(name("Hot Work"), name("Alpha"), name("night"))
}

test "a permit may be entered again, but not as another type" {
  var register = Register.new(none)
  register.add(permit("P1", "Hot Work", ["Alpha"], ["day"]))
  register.add(permit("P1", "hot work", ["Bravo"], ["night"]))
  expect register.add(permit("p1", "Height", ["Alpha"], ["day"])) fails TwoTypes { .. }
  expect register.permits.size == 2
}

test "an entry is in force from its first day to its last" {
  (today, is_in_force) = each(
    ("2026-12-30", false),
    ("2026-12-31", true),
    ("2027-01-01", true),
    ("2027-01-02", true),
    ("2027-01-03", false),
    ("2028-01-01", false),
  )
  entry = dated("2026-12-31", "2027-01-02", permit("P1", "Hot Work", ["Alpha"], ["day"]))
  var register = Register.new(day(today))
  register.add(entry)
  expect register.is_in_force(entry) == is_in_force
}
