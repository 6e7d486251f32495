// Tidies text that people typed, whether it's a name, a phrase, a date or a heading.
import unicode

// Returns whether the text has only whitespace and invisible characters.
pub fn is_blank(typed: Str) -> Bool { typed.chars.all(c => is_unseen(c)) }

// Removes the whitespace and invisible characters at each end.
pub fn trim(typed: Str) -> Str { unicode.trim_where(typed, c => is_unseen(c)) }

fn is_unseen(c: Char) -> Bool { c.is_space() or unicode.is_default_ignorable(c) }

// Trims the text, and turns each run of whitespace, including line breaks, into one space.
pub fn single_spaced(text: Str) -> Text { unicode.words(text).join(" ") }

// Returns a key that's the same for texts that differ only in case, spacing, invisible characters
// or how an accent was typed. Punctuation counts, and so does every accent.
pub fn loose_key(typed: Str) -> Text { unicode.name_key(single_spaced(visible(typed))) }

fn visible(text: Str) -> Text {
  var kept = ""
  for c in text.chars {
    if not unicode.is_default_ignorable(c) { kept.push_char(c) }
  }

  kept
}

// Greek drops its accents in capitals, so they can't count if case doesn't. Each accent has to be a
// character of its own, as it is in NFD and NFKD.
pub fn without_greek_accents(decomposed: Str) -> Text {
  var kept = "", base: Char = ' '
  for c in decomposed.chars {
    is_accent = unicode.category(c) is :nonspacing_mark | :spacing_mark
    if not is_accent { base = c }
    if not is_accent or unicode.script(base) is not :greek { kept.push_char(c) }
  }

  kept
}
