// The table of hazard phrases, and the search for them in a description.
part spelling, whole_words

import unicode
import extra/multi_search
import ./names { Name }
import ./type_names { TypeNames }
import ./typed_text

// `text` is for showing, and `words` is what's searched for.
pub type Phrase { pub readonly text: Text, words: Text }
  claim @words.size >= 2 and is_padded(@words)

// Each of `permit_types` is a type's own name.
pub data Hazard { phrase: Phrase, permit_types: List<Name> }

// The searcher has one needle for each hazard, in the same order.
pub type Table {
  pub readonly hazards: List<Hazard>,
  pub readonly type_names: TypeNames,
  searcher: multi_search.Searcher,
}
  claim are_distinct(@hazards)
  claim searcher_for(@hazards) is some(compiled) and identical(compiled, @searcher)

spec fn is_padded(words: [u8]) -> Bool {
  words.size > 0 and words[0] == ' ' and words[words.size - 1] == ' '
}

spec fn are_distinct(hazards: [Hazard]) -> Bool {
  every i, a in hazards {
    every j, b in hazards { i == j or a.phrase.words != b.phrase.words }
  }
}

// The types of all the entries that have these words.
spec fn types_for(words: Str, entries: [Hazard]) -> [Name] {
  claim every entry in entries {
    if entry.phrase.words == words {
      every named in entry.permit_types { result.has(named) }
    }
  }

  claim every named in result {
    any entry in entries {
      entry.phrase.words == words and entry.permit_types.has(named)
    }
  }

  entries.flat_map(entry => if entry.phrase.words == words { entry.permit_types } else { [] })
}

// True if `hazards` has the entries' phrases and no others, each with the types of all its entries.
pub spec fn is_merged_from(hazards: [Hazard], entries: [Hazard]) -> Bool {
  (every entry in entries {
    any hazard in hazards { hazard.phrase.words == entry.phrase.words }
  })
    and (every hazard in hazards {
      any entry in entries { entry.phrase == hazard.phrase }
    })
    and every hazard in hazards {
      hazard.permit_types == types_for(hazard.phrase.words, entries)
    }
}

pub spec fn Phrase.is_in(self, description: Str) -> Bool {
  searchable_words(description).bytes.contains(@words.bytes)
}

// Returns none if `typed` has no words.
pub fn Phrase.of(typed: Str) -> Phrase? {
  // A phrase is cut into words just as a description is, and keeps all of them.
  claim if result is some(phrase) { phrase.words == searchable_words(typed) }

  words = searchable_words(typed)
  if words.is_blank() { return none }
  Phrase { text: typed_text.single_spaced(typed), words }
}

// A phrase that's listed more than once requires the types of all its entries. Returns none if the
// phrases are too large to search for.
pub fn Table.of(entries: [Hazard], take type_names: TypeNames) -> Table? {
  claim if result is some(made) {
    is_merged_from(made.hazards, entries) and identical(made.type_names, old type_names)
  }

  hazards = merge(entries)
  searcher = try searcher_for(hazards)
  Table { hazards, type_names, searcher }
}

fn merge(entries: [Hazard]) -> List<Hazard> {
  claim is_merged_from(result, entries) and are_distinct(result)

  var by_words = Map<Text, Hazard>()
  for at, entry in entries {
    invariant every done in entries[..at] { by_words.has(done.phrase.words) }
    invariant every words, hazard in by_words {
      hazard.phrase.words == words
        and hazard.permit_types == types_for(words, entries[..at])
        and any done in entries[..at] { done.phrase == hazard.phrase }
    }

    edit hazard = by_words.get_or_insert(entry.phrase.words, Hazard { ..entry, permit_types: [] })
    hazard.permit_types.extend(entry.permit_types)
  }

  by_words.values()
}

// The library proves that `:longest` misses no match, but only tests `:overlapping`. It only knows
// the case of ASCII letters, so `searchable_words` folds case instead.
fn searcher_for(hazards: [Hazard]) -> multi_search.Searcher? {
  needles = hazards.map(hazard => hazard.phrase.words.bytes)
  multi_search.compile(needles, :longest, ignore_case: false)
}

// Returns each hazard whose phrase is in the description, once, in the table's order.
pub fn Table.find_in(self, description: Str) -> List<Hazard> {
  claim every hazard in @hazards {
    if hazard.phrase.is_in(description) { result.has(hazard) }
  }

  claim every hazard in result { @hazards.has(hazard) and hazard.phrase.is_in(description) }

  @indexes_in(searchable_words(description).bytes).keys().sorted().map(index => @hazards[index])
}

// The types that are found are exactly those of the entries whose phrases are in the description.
pub proof fn no_type_is_lost_or_added(entries: [Hazard], made: Table, description: Str) {
  require is_merged_from(made.hazards, entries)

  claim every entry in entries {
    every permit_type in entry.permit_types {
      if entry.phrase.is_in(description) {
        any hazard in made.find_in(description) { hazard.permit_types.has(permit_type) }
      }
    }
  }

  claim every hazard in made.find_in(description) {
    every permit_type in hazard.permit_types {
      any entry in entries {
        entry.phrase.is_in(description) and entry.permit_types.has(permit_type)
      }
    }
  }
}

spec fn Table.is_at(self, index: Int, text: [u8], at: Int) -> Bool {
  0 <= index < @hazards.size and appears_at(text, @hazards[index].phrase.words, at)
}

// Returns the index of each hazard whose words are in the text.
fn Table.indexes_in(self, text: [u8]) -> Set<Int> {
  claim every index in result {
    0 <= index < @hazards.size and text.contains(@hazards[index].phrase.words)
  }

  claim every index, hazard in @hazards {
    if text.contains(hazard.phrase.words) { result.has(index) }
  }

  var found = Set<Int>(), from = 0
  while @longest_match(text, from) is some(longest) {
    invariant every index in 0..@hazards.size {
      every at in 0..from {
        if @is_at(index, text, at) { found.has(index) }
      }
    }

    @add_matches_at(text, longest, edit found)
    from = longest.start + 1
  }

  found
}

// Adds `longest` and the shorter matches that start where it does, such as "hot" in "hot work".
fn Table.add_matches_at(self, text: [u8], longest: multi_search.Match, edit found: Set<Int>) {
  proved require @is_longest(longest, text)
  claim every index: Int {
    found.has(index) == ((old found).has(index) or @is_at(index, text, longest.start))
  }

  var current = longest
  loop {
    invariant current.start == longest.start and @is_match(current, text)
    invariant every index: Int {
      found.has(index)
        == ((old found).has(index)
          or (@is_at(index, text, longest.start)
            and @hazards[index].phrase.words.size > current.end - current.start))
    }

    found.add(current.index)
    shortened = text[..current.end - 1]

    // Any other match that's left is shorter, since no two hazards have the same words.
    prove every index, hazard in @hazards {
      if @is_at(index, text, current.start)
          and hazard.phrase.words.size == current.end - current.start {
        hazard.phrase.words == @hazards[current.index].phrase.words and index == current.index
      }
    }

    prove every index, hazard in @hazards {
      @is_at(index, shortened, current.start)
        == (@is_at(index, text, current.start)
          and hazard.phrase.words.size < current.end - current.start)
    }

    shorter = @longest_match(shortened, current.start) else return
    if shorter.start != current.start { return }
    current = shorter
  }
}

spec fn Table.is_match(self, found: multi_search.Match, text: [u8]) -> Bool {
  @is_at(found.index, text, found.start)
    and found.end == found.start + @hazards[found.index].phrase.words.size
}

spec fn Table.is_longest(self, found: multi_search.Match, text: [u8]) -> Bool {
  @is_match(found, text) and every index, hazard in @hazards {
    if @is_at(index, text, found.start) { found.start + hazard.phrase.words.size <= found.end }
  }
}

// Returns the longest of the first matches at or after `from`. Its claims restate the searcher's in
// terms of the hazards.
fn Table.longest_match(self, text: [u8], from: Int) -> multi_search.Match? {
  require 0 <= from <= text.size

  claim if result is some(first) { from <= first.start and @is_longest(first, text) }
  claim every index in 0..@hazards.size {
    every at in from..=text.size {
      if @is_at(index, text, at) { result is some(first) and first.start <= at }
    }
  }

  @searcher.find(text, from)
}
