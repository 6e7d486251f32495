import ./helpers { name, permit }

test "a permit covers only its own type, crews and shifts" {
  issued = permit("P1", "Hot Work", ["Alpha", "Bravo"], ["day", "late"])
  expect issued.covers(name("HOT WORK"), name(each("alpha", "Bravo")), name(each("Day", "late")))
  expect not issued.covers(name("Hot"), name("Alpha"), name("day"))
  expect not issued.covers(name("Hot Work"), name("Alpha 2"), name("day"))
  expect not issued.covers(name("Hot Work"), name("Alpha"), name("night"))
}

test "a permit may be entered again, but not as another type" {
  var register = Register.new()
  register.add(permit("P1", "Hot Work", ["Alpha"], ["day"]))
  register.add(permit("P1", "hot work", ["Bravo"], ["night"]))
  expect register.add(permit("p1", "Height", ["Alpha"], ["day"])) fails TwoTypes { .. }
  expect register.permits.size == 2
}
