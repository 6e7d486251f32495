// The marks which show that a phrase or a required type was meant as several things.
import unicode
import ../typed_text

// As one type, "Entry, Gas" would be covered by a single permit that's written the same way. A sign
// doesn't count, since "Lockout/Tagout" is one type.
pub fn looks_like_several_types(typed: Str) -> Bool { has_list_punctuation(typed_text.trim(typed)) }

// As one phrase, "welding, grinding" or "welding/grinding" would silently miss a task that has
// either word alone.
pub fn looks_like_several_phrases(typed: Str) -> Bool {
  has_list_punctuation(typed) or typed_text.trim(typed).chars.any(is_joining_sign)
}

// The search drops a pattern's marks, so "weld*" would silently miss "welding".
pub fn looks_like_pattern(typed: Str) -> Bool { typed.chars.any(is_pattern_mark) }

// The normal form turns full-width and Greek marks into their plain forms.
fn has_list_punctuation(typed: Str) -> Bool {
  unicode.nfkd(typed).chars.any(c => is_comma_or_semicolon(c) or is_line_break(c))
}

// All the punctuation that Unicode calls a comma or a semicolon, in its normal form.
fn is_comma_or_semicolon(c: Char) -> Bool {
  c is ',' | ';' | '\u{3001}' | '\u{60c}' | '\u{61b}'  // plain, ideographic, Arabic
    or c is '\u{55d}' | '\u{7f8}' | '\u{1363}' | '\u{1364}'      // Armenian, N'Ko, Ethiopic
    or c is '\u{1802}' | '\u{1808}' | '\u{a4fe}' | '\u{a60d}'    // Mongolian, Lisu, Vai
    or c is '\u{a6f5}' | '\u{a6f6}' | '\u{1144d}' | '\u{1145a}'  // Bamum, Newa
    or c is '\u{16e97}' | '\u{1da87}' | '\u{1da89}'              // Medefaidrin, SignWriting
    or c is '\u{204f}' | '\u{2e41}' | '\u{2e32}' | '\u{2e35}'    // reversed, turned
    or c is '\u{2e34}' | '\u{2e49}' | '\u{2e4c}'                 // raised, stacked, medieval
}

fn is_line_break(c: Char) -> Bool { c is '\n'..='\r' | '\u{85}' | '\u{2028}' | '\u{2029}' }

// Only the plain and full-width forms count, so "Cr⁶⁺" is still a phrase.
fn is_joining_sign(c: Char) -> Bool {
  c is '/' | '\\' | '&' | '+' | '|' | '\t'
    or c is '\u{ff0f}' | '\u{ff3c}' | '\u{ff06}' | '\u{ff0b}' | '\u{ff5c}'
}

fn is_pattern_mark(c: Char) -> Bool {
  c is '*' | '?' | '=' | '(' | ')'
    or c is '\u{ff0a}' | '\u{ff1f}' | '\u{ff1d}' | '\u{ff08}' | '\u{ff09}'  // full-width
}
