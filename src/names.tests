import ./helpers { name }

test "case, spacing and the way an accent was typed don't change a name" {
  expect name(" Steel \u{a0} FIXERS\t").key == name("steel fixers").key
  expect name("ÉQUIPE 1").key == name("e\u{301}quipe 1").key
}

test "nor does a character that can't be seen" {
  expect name(each("HW 1\u{200b}", "H\u{ad}W 1", "\u{feff} HW \u{200e} 1")).key == name("HW 1").key
}

test "anything else does" {
  expect name("Crew 1-2").key != name(each("Crew 1", "Crew 12", "Crew 1.2", "Crew 1 2")).key
}

test "a name is shown in the case that it was typed in" {
  expect name("  Hot   Work ").text == "Hot Work"
}

test "a blank isn't a name" {
  expect Name.of(each("", " ", "\u{a0}\n", "\u{200b} \u{ad}")) is none
}
