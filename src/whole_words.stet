// Proves that searching the padded text is the same as comparing word by word.
part of hazards

// A phrase is in a description exactly when its words are among the description's, side by side and
// in order. So part of a word is never a match.
pub proof fn only_whole_words_match(phrase: Phrase, description: Str) {
  spec wanted = phrase.words.bytes[1..phrase.words.size - 1]
  spec text = searchable_words(description).bytes
  claim phrase.is_in(description) == has_run(text.parts(' '), wanted.parts(' '))

  if phrase.is_in(description) { match_is_a_run(text, wanted) }
  if has_run(text.parts(' '), wanted.parts(' ')) { run_is_a_match(text, wanted) }
}

// The first and last of `pieces` are the empty ones outside the padding.
spec fn has_run(pieces: [[u8]], run: [[u8]]) -> Bool {
  any at in 1..pieces.size - run.size { pieces[at..at + run.size] == run }
}

proof fn match_is_a_run(text: [u8], wanted: [u8]) {
  spec needle = [' '] + wanted + [' ']

  require text.contains(needle)

  claim has_run(text.parts(' '), wanted.parts(' '))

  prove every at in 0..=text.size {
    if appears_at(text, needle, at) { has_run(text.parts(' '), wanted.parts(' ')) }
  } by {
    spec head = text[..at]
    spec tail = text[at + needle.size..]

    // Both of the needle's outer spaces are places where the text is split.
    prove text == head + [' '] + (wanted + [' '] + tail)
  }
}

proof fn run_is_a_match(text: [u8], wanted: [u8]) {
  spec pieces = text.parts(' ')
  spec run = wanted.parts(' ')
  spec needle = [' '] + wanted + [' ']

  require has_run(pieces, run)

  claim text.contains(needle)

  parts_rejoin(text, pieces, " ")
  prove every at in 1..pieces.size - run.size {
    if pieces[at..at + run.size] == run { text.contains(needle) }
  } by {
    spec head = pieces[..at]
    spec tail = pieces[at + run.size..]

    // Joining these again puts a space on each side of the run.
    prove pieces == head + run + tail
  }
}
