// The names of crews, shifts, permits and permit types, which different people type in different
// files.
import unicode

// `text` is for showing. Two names are the same if they have the same `key`.
pub type Name { pub readonly text: Text, pub readonly key: Text }

// Returns none if `typed` is blank. Punctuation counts, so that crew "1-2" is never taken for crew
// "1.2" or crew "12".
pub fn Name.of(typed: Str) -> Name? {
  text = single_spaced(typed)
  if text.is_empty() { return none }
  Name { key: unicode.name_key(text), text }
}

// Trims the text, and turns each run of whitespace, including line breaks, into one space.
pub fn single_spaced(text: Str) -> Text { unicode.words(text).join(" ") }
