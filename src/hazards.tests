import ./helpers { greek_words, hazard }

fn table_of(entries: [Hazard]) -> Table {
  Table.of(entries, TypeNames.new()) else panic("the table is small")
}

fn found(phrases: [Str], description: Str) -> List<Text> {
  hazard_table = table_of(phrases.map(phrase => hazard(phrase, ["Permit"])))
  hazard_table.find_in(description).map(present => present.phrase.text)
}

fn finds(phrase: Str, description: Str) -> Bool { found([phrase], description) == [phrase] }

test "a phrase is found whatever is around it or between its words" {
  before = each("", "Some ", "(", "“", "⚠\u{fe0f}", "≠", "=\u{338}")
  between = each(" ", "   ", "-", "–", "_", "\r\n", "\u{a0}", "\u{200b}", ". ")
  after = each("", " on deck", ".", "'s", "²", "™")
  expect finds("hot work", "{before}hot{between}work{after}")
}

test "part of a word is never a match" {
  expect not finds(
    "hot work",
    each("shot work", "hot works", "hotwork", "hot work2", "éhot work", "hot work\u{301}"),
  )
  expect not finds("cafe", each("café", "cafe\u{301}"))
}

test "the words have to be together and in order" {
  expect not finds("hot work", each("work hot", "hot roof work", "hot", ""))
}

test "case is ignored, in any alphabet" {
  expect finds("Hot Work", each("hot work", "HOT WORK", "hOt wOrK"))
  expect finds("échafaudage", each("ÉCHAFAUDAGE", "E\u{301}chafaudage"))
  expect finds("Schweißen", "SCHWEISSEN")
  expect finds("сварка", "СВАРКА")
  expect finds("ύψος", each("ΎΨΟΣ", "ΕΡΓΑΣΙΑ ΣΕ ΥΨΟΣ"))  // Greek capitals drop their accents.
  expect finds("ΣΚΑΛΩΣΙΑ", "σκαλωσιά")
  expect finds("iskele kazısı", "İSKELE KAZISI")
}

test "every letter that has another case matches it" {
  set_time_limit(120s)
  var unmatched = List<Text>()
  for code in 0..=0x10ffff {
    c = Char.of(u32(code)) else continue
    if not unicode.is_letter(c) { continue }
    for word in ["{c}", "x{c}", "x{c}x"] {
      for other in [
        unicode.upper(word),
        unicode.lower(word),
        word.replace("{c}", "{unicode.title_char(c)}"),
      ] {
        if other != word and not (finds(word, other) and finds(other, word)) {
          unmatched.push(other)
        }
      }
    }
  }

  expect unmatched == []
}

test "every Greek letter matches its capital, as that's written inside a word" {
  var unmatched = List<Text>()
  for (small, capitals) in greek_words() {
    if not (finds(small, capitals) and finds(capitals, small)) { unmatched.push(small) }
  }

  expect unmatched == []
}

test "what's pasted from a document can't hide a phrase" {
  expect finds("confined space", each("con\u{fb01}ned space", "con\u{ad}fined space"))
  expect finds("hot work", "ＨＯＴ　ＷＯＲＫ")
}

test "a formula, a numeral or a ligature matches its plain spelling" {
  (plain, typeset) = each(
    ("H2S", "H₂S"),
    ("CO2", "CO₂"),
    ("class IV laser", "class Ⅳ laser"),
    ("manoeuvre", "MANŒUVRE"),
    ("anaerobic", "anærobic"),
  )
  expect finds(plain, typeset) and finds(typeset, plain)
  expect not finds("CO", "CO₂")
}

test "it doesn't matter which apostrophe was typed" {
  apostrophe = each("'", "’", "\u{2bc}", "\u{2bb}", "\u{2b9}")
  expect finds("weld", "the weld{apostrophe}s root")
  expect finds("échafaudage", "monter l{apostrophe}échafaudage")
  expect finds("з'єднання", "з{apostrophe}єднання труб")
}

test "an Arabic word is found however far it's stretched" {
  expect finds("لحام", "لح\u{640}\u{640}ام")
}

test "a phrase is found in a sentence that's written without spaces" {
  expect finds("动火作业", "在三楼进行动火作业")
  expect finds("溶接", "3階で溶接を行う")
  expect finds("ガス", each("プロパンガスボンベ", "ﾌﾟﾛﾊﾟﾝｶﾞｽﾎﾞﾝﾍﾞ"))
  expect finds("งานเชื่อม", "ทำงานเชื่อมที่ชั้นสาม")
  expect finds("ᬮᬲ᭄", "ᬮᬲ᭄ᬩᭂᬲᬶ")
  expect finds("ᨒᨔ", "ᨆᨒᨔᨅᨛᨔᨗ")
  expect finds("ㄏㄢ\u{02cb}ㄐㄧㄝ", "ㄙㄢㄌㄡㄏㄢ\u{02cb}ㄐㄧㄝㄍㄨㄢˇ")
  expect finds("hot work", "三楼hot work作业")
  expect not finds("动火作业", "动火前作业")
  expect not finds("カス", "ガス")
}

// The letters in these blocks don't join a word, by Unicode's rules for word boundaries (UAX 29).
// Those rules join the letters in the last two lines, but they're written without spaces too.
fn is_in_an_unspaced_block(code: Int) -> Bool {
  code is 0xe00..=0xeff | 0x1000..=0x109f | 0x1780..=0x17ff | 0x1950..=0x19df | 0x1a20..=0x1aaf
    or code is 0x3006 | 0x3031..=0x3035 | 0x3040..=0x30ff | 0x31f0..=0x9fff | 0xf900..=0xfaff
    or code is 0xa9e0..=0xa9ff | 0xaa60..=0xaadf | 0x11700..=0x1174f | 0x16ff2..=0x1b2ff
    or code >= 0x20000
    or code is 0x1a00..=0x1a1f | 0x1b00..=0x1b7f | 0xa980..=0xa9df  // Buginese, Balinese, Javanese
    or code is 0x3100..=0x312f | 0x31a0..=0x31bf | 0xa000..=0xa48f  // Bopomofo, Yi
}

test "a letter joins a word exactly when its script is written with spaces" {
  set_time_limit(120s)
  hazard_table = table_of([hazard("weld", ["Hot"])])
  var wrong = List<Char>()
  for code in 0..=0x10ffff {
    c = Char.of(u32(code)) else continue
    if not unicode.is_letter(c) or unicode.is_default_ignorable(c) { continue }
    if unicode.nfkd("{c}") != "{c}" { continue }  // It stands for other characters.

    if not is_in_an_unspaced_block(code) {
      // Modifier letters are left open, since some are typed as punctuation.
      if unicode.category(c) is :modifier_letter { continue }
      if ["{c}weld", "weld{c}"].any(word => not hazard_table.find_in(word).is_empty()) {
        wrong.push(c)
      }
    } else if hazard_table.find_in("{c}weld{c}").is_empty()
        or not searchable_words("{c}{c}").contains(searchable_words("{c}")) {
      wrong.push(c)
    }
  }

  expect (wrong.size, wrong.first_items(5)) == (0, [])
}

test "nothing hides the word beside it, but a digit, an accent or a letter of some alphabet" {
  set_time_limit(120s)
  hazard_table = table_of([hazard("weld", ["Hot"])])
  var hiding = List<Char>()
  for code in 0..=0x10ffff {
    c = Char.of(u32(code)) else continue
    if unicode.category(c) is :unassigned | :private_use { continue }
    if unicode.nfkd("{c}").chars.any(part => is_part_of_a_word(part)) { continue }
    if hazard_table.find_in("{c}weld{c}").is_empty() { hiding.push(c) }
  }

  expect hiding == []
}

fn is_part_of_a_word(c: Char) -> Bool {
  unicode.is_digit(c)
    or unicode.category(c) is :nonspacing_mark | :spacing_mark | :other_letter
    or (unicode.is_letter(c) and unicode.script(c) is not :common)
}

test "every other form of a letter, a numeral or a subscript matches the plain one" {
  set_time_limit(120s)
  var unmatched = List<Char>()
  for code in 0..=0x10ffff {
    c = Char.of(u32(code)) else continue
    is_numeral = unicode.is_digit(c) or unicode.category(c) is :letter_number or c is '₀'..='₉'
    if not unicode.is_letter(c) and not is_numeral { continue }
    if searchable_words("x{c}x") != searchable_words(unicode.nfkd("x{c}x")) { unmatched.push(c) }
  }

  expect unmatched == []
}

test "phrases that overlap are all found, once each, in the table's order" {
  phrases: List<Str> = ["height", "work at height", "hot work", "hot", "crane"]
  expect found(phrases, "Hot work at height, then more hot work")
    == ["height", "work at height", "hot work", "hot"]
}

test "phrases that start at the same word are all found" {
  phrases: List<Str> = ["hot work", "hot work at height", "hot", "hot work at", "hot works"]
  expect found(phrases, "hot work at height")
    == ["hot work", "hot work at height", "hot", "hot work at"]
}

test "a near miss doesn't hide a later match" {
  expect finds("hot work", "shot work, hot hot work")
}

test "a phrase that's listed twice requires both types" {
  hazard_table = table_of([hazard("hot work", ["Hot"]), hazard("HOT-WORK", ["Fire Watch"])])
  expect hazard_table.find_in("hot work") == [hazard("hot work", ["Hot", "Fire Watch"])]
}

test "a phrase needs a word" { expect Phrase.of(each("", " ", "--", "\u{ad}")) is none }

test "any phrase is found in a description that quotes it" (
  before: Text,
  typed: Text,
  after: Text,
) {
  phrase = Phrase.of(typed) else return
  expect found([typed], "{before} {typed} {after}") == [phrase.text]
}

test "a phrase is found whatever its case, and however its accents were typed" (typed: Text) {
  phrase = Phrase.of(typed) else return
  description =
    each(unicode.upper(typed), unicode.lower(typed), unicode.nfc(typed), unicode.nfd(typed))
  expect found([typed], description) == [phrase.text]
}

// These words begin and end with each other, so that near misses are common.
type Word = a | b | ab | ba | aa

table Gap | text: Str {
  space   | " "
  hyphen  | "-"
  comma   | ", "
  newline | "\n"
}

fn has_run(words: [Word], run: [Word]) -> Bool {
  for start in 0..words.size {
    if words[start..].first_items(run.size) == run { return true }
  }

  false
}

test "the search agrees with comparing word by word" (
  drawn: List<(Word, Word?, Word?)>,
  written: List<(Word, Bool, Gap)>,
) {
  var phrases = List<List<Word>>()
  for (first, second, third) in drawn {
    var phrase: List<Word> = [first]
    if second is some(word) { phrase.push(word) }
    if third is some(word) { phrase.push(word) }
    phrases.push_unique(phrase)
  }

  var description = ""
  for (word, is_upper, gap) in written {
    description.add(if is_upper { word.name.upper_ascii() } else { word.name })
    description.add(gap.text)
  }

  words = written.map(item => item.0)
  texts = phrases.map(phrase => phrase.map(word => word.name).join(" "))
  var expected = List<Text>()
  for at, phrase in phrases {
    if has_run(words, phrase) { expected.push(texts[at]) }
  }

  expect found(texts.map(text => text[..]), description) == expected
}
