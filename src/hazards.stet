// The table of hazard phrases, and the search for them in a description.
import unicode
import extra/multi_search
import ./names { Name }

// `text` is for showing, and `words` is what's searched for.
pub type Phrase { pub readonly text: Text, words: Text }

pub data Hazard { phrase: Phrase, permit_types: List<Name> }

// The searcher has one needle for each hazard, in the same order.
pub type Table { hazards: List<Hazard>, searcher: multi_search.Searcher }

// Returns none if `typed` has no words.
pub fn Phrase.of(typed: Str) -> Phrase? {
  words = searchable_words(typed)
  if words.is_blank() { return none }
  Phrase { text: names.single_spaced(typed), words }
}

// A phrase that's listed more than once requires the types of all its entries. Returns none if the
// phrases are too large to search for.
pub fn Table.of(entries: [Hazard]) -> Table? {
  var by_words = Map<Text, Hazard>()
  for entry in entries {
    edit hazard = by_words.get_or_insert(entry.phrase.words, Hazard { ..entry, permit_types: [] })
    hazard.permit_types.extend(entry.permit_types)
  }

  hazards = by_words.values()
  needles = hazards.map(hazard => hazard.phrase.words.bytes)

  // The searcher only knows the case of ASCII letters, so `searchable_words` folds case instead.
  searcher = try multi_search.compile(needles, :overlapping, ignore_case: false)
  Table { hazards, searcher }
}

// Returns each hazard whose phrase is in the description, once, in the table's order.
pub fn Table.find_in(self, description: Str) -> List<Hazard> {
  var found = Set<Int>()
  @searcher.each_end(searchable_words(description).bytes, (_, index) => { found.add(index) })
  found.keys().sorted().map(index => @hazards[index])
}

// Turns "Hot-Work!" into " hot work ". With a space on both sides of every word, one such text can
// occur in another only as whole words.
fn searchable_words(text: Str) -> Text {
  // The words are picked out first, or folding would turn "Hilti™" into the one word "hiltitm".
  var words = " "
  for word in unicode.words(fold(blank_between_words(text))) { words.add("{word} ") }
  words
}

const zero_width_space: Char = '\u{200b}'

// Replaces everything but letters, digits and their accents with spaces. Invisible characters, such
// as a soft hyphen, are dropped, so that they can't hide a word.
fn blank_between_words(text: Str) -> Text {
  var blanked = "", in_word = false
  for c in text.chars {
    if unicode.is_default_ignorable(c) and c != zero_width_space { continue }
    is_accent = unicode.category(c) is :nonspacing_mark | :spacing_mark
    in_word = unicode.is_letter(c) or unicode.is_digit(c) or (in_word and is_accent)
    blanked.push_char(if in_word { c } else { ' ' })
  }

  blanked
}

// Removes differences of case and of how a letter was typed. Turkish pairs İ with i and I with ı,
// so all four become i.
fn fold(text: Str) -> Text {
  unicode.fold_full(unicode.nfkd(text)).replace("i\u{307}", "i").replace("ı", "i")
}
