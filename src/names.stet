// The names of crews, shifts, permits and permit types, which different people type in different
// files.
import unicode
import ./typed_text

// `text` is for showing. Two names are the same if they have the same `key`.
pub type Name { pub readonly text: Text, pub readonly key: Text }

// Returns none if `typed` is blank.
pub fn Name.of(typed: Str) -> Name? {
  if typed_text.is_blank(typed) { return none }
  Name { key: key_of(typed), text: typed_text.single_spaced(typed) }
}

// Punctuation counts, so that crew "1-2" is never taken for crew "1.2" or crew "12". Invisible
// characters don't, or one permit could be listed as two that look alike. Nor do Greek accents, or
// revoking "ΑΔΕΙΑ-1" would leave "Άδεια-1" in force.
fn key_of(typed: Str) -> Text {
  key = typed_text.loose_key(typed)

  // This only saves time. Most names are ASCII, which the next line would leave as it is.
  if key.is_ascii() { return key }
  typed_text.without_greek_accents(unicode.nfd(key))
}
