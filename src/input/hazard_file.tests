import unicode
import ../cross_check { Task }
import ../helpers { hazard, hazard_headings, name, permit_row, permit_headings, task_headings }
import ./permit_file { permit_problem, read_permits }
import ./problems { Problem, problem_in }
import ./task_file { read_tasks, task_problem }

pub fn hazard_problem(rows: Str) -> (Int?, Problem)? {
  problem_in(() => { _ = read_hazards("{hazard_headings}{rows}") })
}

test "a row of the hazard table may list several phrases and several types" {
  hazard_table = read_hazards("{hazard_headings}welding; hot work,Hot;Fire Watch;\ntank,Entry\n")
  expect hazard_table.find_in("Hot work in a tank")
    == [hazard("hot work", ["Hot", "Fire Watch"]), hazard("tank", ["Entry"])]
}

test "a hazard table that would let tasks through is refused" {
  expect hazard_problem("") == (none, :no_phrases)
  expect hazard_problem(each("weld,", "weld, ; ")) == (2, :blank("requires"))
  expect hazard_problem(",Hot") == (2, :blank("phrase"))
  expect hazard_problem("weld; --,Hot") == (2, :phrase_without_words("--"))
  expect hazard_problem("\"weld, grind\",Hot") == (2, :several_phrases("weld, grind"))
  expect hazard_problem("\"weld\ngrind\",Hot") == (2, :several_phrases("weld\ngrind"))
}

test "in one row, a listed type is reported first, then a blank name, a phrase and a taken name" {
  expect hazard_problem("weld*,\"Hot =; Entry, Gas\"") == (2, :several_types("Entry, Gas"))
  expect hazard_problem("weld*,A = X; B = X; Hot =") == (2, :blank_type_name("Hot ="))
  expect hazard_problem("weld*,A = X; B = X") == (2, :pattern_phrase("weld*"))
}

// Phrases and types that look like lists or patterns.

test "a list of phrases isn't taken for one phrase, whichever line break it has" {
  typed = "weld{each("\r", "\r\n", "\u{b}", "\u{c}", "\u{85}", "\u{2028}", "\u{2029}")}grind"
  expect hazard_problem("\"{typed}\",Hot") == (2, :several_phrases(typed))
}

test "a list of phrases isn't taken for one phrase, whichever comma or semicolon it has" {
  typed = "weld{each("，", "、", "､", "،", "；", "؛", "\u{37e}")}grind"
  expect hazard_problem("{typed},Hot") == (2, :several_phrases(typed))
}

test "a list isn't taken for one item when its comma is Ethiopic or Armenian" {
  typed = "Entry{each("፣", "፤", "՝")} Gas"
  expect hazard_problem("tank,{typed}") == (2, :several_types(typed))
  expect hazard_problem("{typed},Hot") == (2, :several_phrases(typed))
}

const line_breaks = "\n\u{b}\u{c}\r\u{85}\u{2028}\u{2029}"

// The punctuation that has COMMA or SEMICOLON in its name in Unicode, apart from the plain ;. The
// last line has the Greek question mark and the digits with a comma, whose normal forms have one.
const commas_and_semicolons = ",\u{55d}\u{60c}\u{61b}\u{7f8}\u{1363}\u{1364}\u{1802}\u{1808}"
  + "\u{204f}\u{2e32}\u{2e34}\u{2e35}\u{2e41}\u{2e49}\u{2e4c}\u{3001}\u{a4fe}\u{a60d}\u{a6f5}"
  + "\u{a6f6}\u{fe10}\u{fe11}\u{fe14}\u{fe50}\u{fe51}\u{fe54}\u{ff0c}\u{ff1b}\u{ff64}"
  + "\u{1144d}\u{1145a}\u{16e97}\u{1da87}\u{1da89}"
  + "\u{37e}🄁🄂🄃🄄🄅🄆🄇🄈🄉🄊"

// Five signs, their full-width forms, and a tab.
const joining_signs = "/\\&+|\u{ff0f}\u{ff3c}\u{ff06}\u{ff0b}\u{ff5c}\t"

// Five marks, and their full-width forms.
const pattern_marks = "*?=()\u{ff0a}\u{ff1f}\u{ff1d}\u{ff08}\u{ff09}"

// Tries each character in Unicode that isn't a letter, and returns those whose row is refused
// though they aren't in `marks`, or is read though they are.
fn misjudged_marks(marks: Str, row_with: fn(Str) -> Text) -> List<Char> {
  var misjudged = List<Char>()
  for code in 0..=0x10ffff {
    c = Char.of(u32(code)) else continue
    if unicode.is_letter(c) or unicode.category(c) is :unassigned | :private_use { continue }
    row = row_with("{c}".replace("\"", "\"\""))
    is_refused = problem_in(() => { _ = read_entries("{hazard_headings}{row}") }) is not none
    if is_refused != marks.contains("{c}") { misjudged.push(c) }
  }

  misjudged
}

test "a phrase is refused exactly when it has one of the marks of a list or a pattern" {
  marks = "{line_breaks}{commas_and_semicolons}{joining_signs}{pattern_marks}"
  expect misjudged_marks(marks, mark => "\"weld{mark}grind\",Hot") == []
}

test "a required type is refused exactly when it has a comma, a semicolon or a line break" {
  marks = "{line_breaks}{commas_and_semicolons}"
  expect misjudged_marks(marks, mark => "tank,\"Hot; Entry{mark}Gas\"") == []
}

test "a pattern's mark counts anywhere in a phrase, but in no other cell" {
  mark = "{pattern_marks.char_list()[each(0..10)]}"
  at = each(0..=8)
  typed = "{"hot work"[..at]}{mark}{"hot work"[at..]}"
  expect hazard_problem("cut,Hot\nburn; {typed}; weld,Hot") is some((3, refused))
    and refused.message().starts_with("\"{typed}\" looks like a pattern")

  row = List.filled(4, typed).join(",")
  expect hazard_problem("weld,Hot{mark}Work") is none
  expect task_problem(row) is none and permit_problem(row) is none
}

test "a sign counts at either end of a phrase, but a tab has to be inside it" {
  typed = each("weld/", "& grind")
  expect hazard_problem("{typed},Hot") == (2, :several_phrases(typed))
  expect hazard_problem("\tweld\t;{each("", "\u{200b}")}\tgrind,Hot") is none
}

test "a line break beside a ; only pads a required type" {
  padding = each("\n", " \r\n ", "\u{2028}", "\u{200b}\n\u{200b}")
  hazard_table = read_hazards("{hazard_headings}tank,\"Entry{padding};{padding}Gas{padding}\"")
  expect hazard_table.hazards[0].permit_types.map(named => named.key)
    == [name("Entry").key, name("Gas").key]
}

test "a line break behind an invisible character doesn't pad a phrase" {
  typed = "\u{200b}\nweld"
  expect hazard_problem("\"{typed}\",Hot") == (2, :several_phrases(typed))
}

// A type's other names.

test "a hazard has each type's own name, and the table has them all" {
  equals = each("=", " = ", "\t=\u{a0}")
  hazard_table = read_hazards("{hazard_headings}tank,Entry{equals}CS{equals}Tank  Entry; Gas")
  expect hazard_table.hazards == [hazard("tank", ["Entry", "Gas"])]
  expect hazard_table.type_names.own_names.map((key, own_name) => (copy key, own_name.text))
    == [("entry", "Entry"), ("cs", "Entry"), ("tank entry", "Entry"), ("gas", "Gas")]
}

test "a name can't be blank on either side of an =" {
  typed = each("=", "= HW", "Hot =", "Hot == HW", "Hot = = HW", "Hot = HW =", "Hot = \u{200b}")
  expect hazard_problem("weld,Gas; {typed} ; Entry") == (2, :blank_type_name(typed))
}

test "a comma or a line break among a type's names is refused, even beside an =" {
  mark = each(",", "、", "\n", "\u{2028}")
  typed = each("Hot = HW{mark}Fire", "Hot{mark}= HW", "Hot ={mark}HW")
  expect hazard_problem("weld,\"{typed}\"") == (2, :several_types(typed))
}

test "a type's names may be repeated, even its own" {
  expect hazard_problem("weld,Hot = HW = hw = HOT; Hot = HW\ncut,hot = Fire = HW\nburn,Hot") is none
}

test "one name can't stand for two types" {
  (rows, line, typed, earlier_type) = each(
    ("weld,Hot = HW\nroof,Height = hw", 3, "hw", "Hot"),
    ("weld,Hot = HW\nroof,Height = H\u{ad}W", 3, "H\u{ad}W", "Hot"),
    ("tank,Entry = CS; Gas = CS", 2, "CS", "Entry"),
    ("tank,Entry = Gas; Gas", 2, "Gas", "Entry"),
    ("tank,Gas\nsewer,Entry = Gas", 3, "Gas", "Gas"),
    ("weld,Hot = HW\ncut,HW = Hot", 3, "HW", "Hot"),
    ("weld,Hot = HW\ncut,HW = Fire", 3, "HW", "Hot"),
  )
  expect hazard_problem(rows) == (line, :name_taken(typed, earlier_type))
}

test "a name that's taken is reported in its turn" {
  taken = "weld,Hot = HW\nroof,Height = HW\n"
  expect hazard_problem("tank,\n{taken}") == (2, :blank("requires"))
  expect hazard_problem("{taken}tank,{each("", "\"Gas")}") == (3, :name_taken("HW", "Hot"))
}

test "only a plain = in a required type gives another name" {
  expect read_hazards("{hazard_headings}weld,Hot ＝ HW").hazards == [hazard("weld", ["Hot ＝ HW"])]
  expect hazard_problem("a = b,Hot") == (2, :pattern_phrase("a = b"))

  typed = each("a = b", "=")
  row = List.filled(4, typed).join(",")
  expect read_permits("{permit_headings}{row}", none).rows
    == [permit_row(typed, typed, [typed], [typed])]
  expect read_tasks("{task_headings}{row}")
    == [Task { id: name(typed), crew: name(typed), shift: name(typed), description: typed }]
}

// Returns every text of up to `length` of these pieces.
fn texts_of(pieces: [Str], length: Int) -> List<Text> {
  if length == 0 { return [""] }
  var all: List<Text> = [""]
  for rest in texts_of(pieces, length - 1) { all.append(pieces.map(piece => "{piece}{rest}")) }
  all
}

test "a type has the names that were written, however its signs are mixed" {
  var misread = List<Text>()
  for signs in texts_of(["=", "<", ">", "＞", "＝", " ", "\u{200b}", "é"], 4) {
    for typed in ["{signs}b", "a{signs}"] {
      // # stands for an = that's part of a name.
      hidden = typed.replace("<=", "<#").replace(">=", ">#")
      written = hidden.split('=').map(part => Name.of(part.replace("#", "=")))
      entries = read_entries("{hazard_headings}weld,{typed}") catch e {
        if not written.has(none) or e.problem is not :blank_type_name(_) { misread.push(typed) }
        continue
      }

      if written.has(none)
          or written[0] != entries.listed[0].permit_types[0]
          or Set.of(written.filter_map(named => named?.key))
            != Set.of(entries.type_names.own_names.keys()) {
        misread.push(typed)
      }
    }
  }

  expect (misread.size, misread.first_items(5)) == (0, [])
}
