// Reads the hazard table.
import ../hazards { Hazard, Phrase }
import ../names { Name }
import ../type_names { PermitType, TypeNames }
import ./cells { items, split_list }
import ./layout { open, refuse_damage, refuse_misplaced }
import ./marks
import ./problems { Invalid, bad_row }
import ./sheet { Row, Sheet, has_no_joined_rows }

const hazard_columns: List<Text> = ["phrase", "requires"]
const name_separator: u8 = '='

// What one row of the hazard table says.
data Rule { listed: List<Hazard>, types: List<PermitType> }

// What all its rows say, before repeated phrases are merged.
data Entries { listed: List<Hazard>, type_names: TypeNames }

pub fn read_hazards(text: Str) -> hazards.Table {
  claim if succeeds {
    read_entries(text) returns entries
      and hazards.is_merged_from(result.hazards, entries.listed)
      and identical(result.type_names, entries.type_names)
  }

  Entries { listed, type_names } = read_entries(text)
  if listed.is_empty() { fail Invalid { line: none, problem: :no_phrases } }
  hazards.Table.of(listed, type_names) else fail Invalid { line: none, problem: :too_many_phrases }
}

fn read_entries(text: Str) -> Entries {
  // Unless the file is refused, the entries are those of all its rows, and no others.
  claim if succeeds {
    Sheet.of(text).is_all_of(text)
      and (every row in Sheet.of(text).rows {
        rule_in(row) returns rule and every entry in rule.listed { result.listed.has(entry) }
      })
      and every entry in result.listed {
        any row in Sheet.of(text).rows { rule_in(row) returns rule and rule.listed.has(entry) }
      }
  }

  // Every name in every row stands for that row's type, and no other name stands for any.
  claim if succeeds {
    (every row in Sheet.of(text).rows {
      rule_in(row) returns rule and every named in rule.types { result.type_names.has(named) }
    })
      and every key, _ in result.type_names.own_names {
        any row in Sheet.of(text).rows {
          rule_in(row) returns rule and any named in rule.types { named.has_key(key) }
        }
      }
  }

  claim if succeeds {
    every row in Sheet.of(text).rows { row.has_no_stray_text() }
  }

  claim if succeeds {
    every row in Sheet.of(text).rows { has_no_patterns(row) }
  }

  claim if succeeds { has_no_joined_rows(text) }

  sheet = open(text, hazard_columns)
  var entries = Entries { listed: [], type_names: TypeNames.new() }
  for at, row in sheet.rows {
    invariant every done in sheet.rows[..at] {
      rule_in(done) returns rule and every named in rule.types { entries.type_names.has(named) }
    }

    // The prover can find this by itself, but only after a long search.
    invariant every done in sheet.rows[..at] { done.has_no_stray_text() and has_no_patterns(done) }

    Rule { listed, types } = rule_in(row)
    entries.listed.append(listed)
    add_types(row, types, edit entries.type_names)
  }

  refuse_damage(sheet)
  entries
}

fn add_types(row: Row, types: [PermitType], edit known: TypeNames) {
  claim if succeeds {
    every named in types { known.has(named) }
  }

  claim every key, own_name in old known.own_names { known.own_names.get(key) == own_name }
  claim every key, _ in known.own_names {
    (old known.own_names).has(key) or any named in types { named.has_key(key) }
  }

  for named in types {
    known.add(named) catch e {
      fail bad_row(row, :name_taken(e.name.text, e.earlier_type.text))
    }
  }
}

fn rule_in(row: Row) -> Rule {
  // Each of the row's phrases gets all of its types.
  claim if succeeds {
    row.get("phrase") is some(typed)
      and not result.listed.is_empty()
      and result.listed.size == split_list(typed).size
      and every at, item in split_list(typed) {
        Phrase.of(item) == result.listed[at].phrase
          and has_own_names(row, result.listed[at].permit_types)
      }
  }

  claim if succeeds { has_types(row, result.types) }
  claim if succeeds { row.has_no_stray_text() and has_no_patterns(row) }

  refuse_misplaced(row, hazard_columns)
  types = types_in(row)
  permit_types = types.map(named => named.own_name)
  Rule {
    listed: items(row, "phrase").map(typed => Hazard { phrase: phrase(row, typed), permit_types }),
    types,
  }
}

// True if `listed` has the first name of each of the row's types.
spec fn has_own_names(row: Row, listed: [Name]) -> Bool {
  row.get("requires") is some(typed)
    and not listed.is_empty()
    and listed.size == split_list(typed).size
    and every at, item in split_list(typed) { Name.of(split_names(item)[0]) == listed[at] }
}

fn types_in(row: Row) -> List<PermitType> {
  claim if succeeds { has_types(row, result) }

  // A list anywhere in the cell is reported before a blank name.
  listed = items(row, "requires")
  for typed in listed {
    if marks.looks_like_several_types(typed) { fail bad_row(row, :several_types(typed)) }
  }

  listed.map(typed => permit_type(row, typed))
}

// True if these are the row's types, in order, each with all of its names.
spec fn has_types(row: Row, types: [PermitType]) -> Bool {
  row.get("requires") is some(typed)
    and not types.is_empty()
    and types.size == split_list(typed).size
    and every at, item in split_list(typed) { is_type_of(item, types[at]) }
}

fn permit_type(row: Row, typed: Str) -> PermitType {
  claim if succeeds { is_type_of(typed, result) }

  var listed =
    split_names(typed).map(name => Name.of(name) else fail bad_row(row, :blank_type_name(typed)))
  own_name = listed.remove(0)
  PermitType { own_name, other_names: listed }
}

spec fn is_type_of(item: Str, named: PermitType) -> Bool {
  split_names(item).size == 1 + named.other_names.size
    and Name.of(split_names(item)[0]) == named.own_name
    and every at, name in named.other_names { Name.of(split_names(item)[1 + at]) == name }
}

// Returns the names in a type such as "Voltage >= 11 kV = HV", even the blank ones. The = of a <=
// or a >= is part of a name.
fn split_names(typed: Str) -> List<Str> {
  var listed = List<Str>(), start = 0
  for at, byte in typed.bytes {
    if byte != name_separator or (at > 0 and typed[at - 1] is '<' | '>') { continue }
    listed.push(typed[start..at])
    start = at + 1
  }

  listed.push(typed[start..])
  listed
}

fn phrase(row: Row, typed: Str) -> Phrase {
  claim if succeeds { Phrase.of(typed) == result and is_literal(typed) }

  if marks.looks_like_pattern(typed) { fail bad_row(row, :pattern_phrase(typed)) }
  if marks.looks_like_several_phrases(typed) { fail bad_row(row, :several_phrases(typed)) }
  Phrase.of(typed) else fail bad_row(row, :phrase_without_words(typed))
}

// True if none of the row's phrases has a mark that its writer would expect to match other words.
spec fn has_no_patterns(row: Row) -> Bool {
  row.get("phrase") is some(typed) and every item in split_list(typed) { is_literal(item) }
}

spec fn is_literal(typed: Str) -> Bool {
  typed.chars.all(c => c is not '*' | '?' | '=' | '(' | ')' | '＊' | '？' | '＝' | '（' | '）')
}
