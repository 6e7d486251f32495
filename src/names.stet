// The names of crews, shifts, permits and permit types, which different people type in different
// files.
import unicode

// `text` is for showing. Two names are the same if they have the same `key`.
pub type Name { pub readonly text: Text, pub readonly key: Text }

// Returns none if `typed` is blank.
pub fn Name.of(typed: Str) -> Name? {
  if is_blank(typed) { return none }
  Name { key: key_of(typed), text: single_spaced(typed) }
}

// Punctuation counts, so that crew "1-2" is never taken for crew "1.2" or crew "12". Invisible
// characters don't, or one permit could be listed as two that look alike.
fn key_of(typed: Str) -> Text {
  key = heading_key(typed)
  if key.is_ascii() { key } else { without_greek_accents(unicode.nfd(key)) }
}

// Headings are compared as names are, except that Greek accents count.
pub fn heading_key(typed: Str) -> Text { unicode.name_key(single_spaced(visible(typed))) }

// Greek drops its accents in capitals, so they can't count if case doesn't.
pub fn without_greek_accents(decomposed: Str) -> Text {
  var kept = "", base: Char = ' '
  for c in decomposed.chars {
    is_accent = unicode.category(c) is :nonspacing_mark | :spacing_mark
    if not is_accent { base = c }
    if not is_accent or unicode.script(base) is not :greek { kept.push_char(c) }
  }

  kept
}

// Returns whether the text has only whitespace and invisible characters.
pub fn is_blank(typed: Str) -> Bool { typed.chars.all(c => is_unseen(c)) }

// Removes the whitespace and invisible characters at each end.
pub fn trim(typed: Str) -> Str { unicode.trim_where(typed, c => is_unseen(c)) }

fn is_unseen(c: Char) -> Bool { c.is_space() or unicode.is_default_ignorable(c) }

// Trims the text, and turns each run of whitespace, including line breaks, into one space.
pub fn single_spaced(text: Str) -> Text { unicode.words(text).join(" ") }

fn visible(text: Str) -> Text {
  var kept = ""
  for c in text.chars {
    if not unicode.is_default_ignorable(c) { kept.push_char(c) }
  }

  kept
}
