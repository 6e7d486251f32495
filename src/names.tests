import ./helpers { greek_words, name }

test "case, spacing and the way an accent was typed don't change a name" {
  expect name(" Steel \u{a0} FIXERS\t").key == name("steel fixers").key
  expect name("ÉQUIPE 1").key == name("e\u{301}quipe 1").key
}

test "a character that can't be seen doesn't change a name" {
  expect name(each("HW 1\u{200b}", "H\u{ad}W 1", "\u{feff} HW \u{200e} 1")).key == name("HW 1").key
}

test "punctuation and digits count in a name" {
  expect name("Crew 1-2").key != name(each("Crew 1", "Crew 12", "Crew 1.2", "Crew 1 2")).key
}

test "every Greek letter is the same as its capital, with or without its accents" {
  var unmatched = List<Text>()
  for (small, capitals) in greek_words() {
    for other in [capitals, unicode.upper(small), unicode.nfd(small)] {
      if name("É {other}-1").key != name("é {small}-1").key { unmatched.push(other) }
    }
  }

  expect (unmatched.size, unmatched.first_items(5)) == (0, [])
}

test "an accent counts on every other letter, even beside a Greek one" {
  set_time_limit(120s)
  var merged = List<Char>()
  for code in 0..=0x1ffff {
    c = Char.of(u32(code)) else continue
    if not unicode.is_letter(c) or unicode.is_default_ignorable(c) { continue }
    if unicode.fold_full("{c}").chars.any(part => unicode.script(part) is :greek) { continue }
    if name("ά{c}\u{301}").key == name("ά{c}").key { merged.push(c) }
  }

  expect merged == []
}

test "different Greek letters are still different names" {
  letters = "αβγδεζηθικλμνξοπρστυφχψω".char_list()
  expect Set.of(letters.map(c => name("Ομάδα {c}\u{301}").key)).size == letters.size
}

test "a name is shown in the case that it was typed in" {
  expect name("  Hot   Work ").text == "Hot Work"
}

test "a blank isn't a name" {
  expect Name.of(each("", " ", "\u{a0}\n", "\u{200b} \u{ad}")) is none
}
