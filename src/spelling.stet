// Cuts a text into words, and removes the differences of spelling that don't count.
part of hazards

// Turns "Hot-Work!" into " hot work ". With a space on both sides of every word, one such text can
// occur in another only as whole words.
fn searchable_words(text: Str) -> Text {
  claim is_padded(result)

  // Symbols go first, or folding would turn "Hilti™" into the one word "hiltitm".
  var words = " "
  for word in unicode.words(space_out(fold(blank_symbols(text)))) { words.add("{word} ") }
  words
}

const zero_width_space: Char = '\u{200b}'
const tatweel: Char = '\u{640}'  // This only stretches an Arabic word.

// Replaces everything but letters, numerals and accents with spaces. Invisible characters, such as
// a soft hyphen, are dropped, so that they can't hide a word.
fn blank_symbols(text: Str) -> Text {
  var blanked = ""
  for c in text.chars {
    if unicode.is_default_ignorable(c) and c != zero_width_space { continue }
    blanked.push_char(if is_letter_or_numeral(c) or role(c) is :accent { c } else { ' ' })
  }

  blanked
}

// A superscript digit isn't one, since it may be the mark of a footnote.
fn is_letter_or_numeral(c: Char) -> Bool {
  unicode.is_letter(c) or c is '₀'..='₉' or unicode.category(c) is :decimal_number | :letter_number
}

// Returns the words of a folded text, with only spaces between them. An accent stays with the
// character before it.
fn space_out(folded: Str) -> Text {
  var spaced = "", previous = Role.gap
  for c in folded.chars {
    if c == tatweel { continue }
    current = role(c)
    if current is not :accent {
      if current is not :joining or previous is not :joining { spaced.push(' ') }
      previous = current
    }

    if previous is not :gap { spaced.push_char(c) }
  }

  spaced
}

// A run of `joining` characters is one word, but each `lone` one is a word by itself.
type Role = joining | lone | accent | gap

fn role(c: Char) -> Role {
  category = unicode.category(c)
  if category is :nonspacing_mark | :spacing_mark { return :accent }
  if category is :decimal_number { return :joining }
  if not unicode.is_letter(c) { return :gap }
  if is_written_without_spaces(c) { return :lone }

  // Unicode calls these letters, but they're typed as apostrophes, primes and the like.
  if category is :modifier_letter and unicode.script(c) is :common { return :gap }
  :joining
}

// Nothing shows where a word ends in these scripts, so a phrase has to be found anywhere.
fn is_written_without_spaces(letter: Char) -> Bool {
  match unicode.script(letter) {
    :han | :hiragana | :katakana | :thai | :lao | :khmer | :myanmar => true
    :tai_le | :new_tai_lue | :tai_tham | :tai_viet | :ahom => true
    :javanese | :balinese | :buginese | :yi | :bopomofo => true
    :tangut | :nushu | :khitan_small_script => true
    else => letter is 'ー' | '〆' | '〱'..='〵'  // Japanese scripts share these.
  }
}

// Removes differences of case and of how a letter was typed. Turkish pairs İ with i and I with ı,
// so all four become i. The normal form splits the other Latin ligatures, but not œ and æ.
fn fold(text: Str) -> Text {
  folded = typed_text.without_greek_accents(unicode.fold_full(unicode.nfkd(text)))
  folded.replace("i\u{307}", "i").replace("ı", "i").replace("œ", "oe").replace("æ", "ae")
}
