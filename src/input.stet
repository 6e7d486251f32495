// Reads the three CSV files. A row that can't be understood is a failure, since skipping it could
// let a task pass.
import csv
import unicode
import ./cross_check { Task }
import ./hazards { Hazard, Phrase }
import ./names { Name, is_blank }
import ./permits { Permit, Register }

// `line` is none for a problem with the whole file.
pub data Invalid { line: Int?, problem: Problem }

pub type Problem =
  | bad_csv(csv.ErrorKind)
  | no_column(Text)
  | blank(column: Text)
  | several_names(column: Text)
  | phrase_without_words(Text)
  | ambiguous_phrase(Text)
  | two_types(id: Text, earlier_type: Text)
  | no_phrases
  | too_many_phrases

pub fn Problem.message(self) -> Text {
  match self {
    :bad_csv(kind) => "{kind.message()}"
    :no_column(column) => "there's no \"{column}\" column"
    :blank(column) => "\"{column}\" is blank"
    :several_names(column) => "\"{column}\" takes one name, not a list"
    :phrase_without_words(phrase) => "the phrase \"{phrase}\" has no words"
    :ambiguous_phrase(phrase) =>
      "\"{phrase}\" looks like a list; put ; between phrases, or a space between words"
    :two_types(id, earlier_type) =>
      "permit {id} is already listed as {earlier_type}, and a permit has only one type"
    :no_phrases => "there are no hazard phrases, so every task would pass"
    :too_many_phrases => "there are too many phrases to search for"
  }
}

const list_separator: u8 = ';'

pub fn read_hazards(text: Str) -> hazards.Table {
  var entries = List<Hazard>()
  each_row(text, ["phrase", "requires"], row => {
    permit_types = name_list(row, "requires")
    for typed in items(row, "phrase") {
      entries.push(Hazard { phrase: phrase(typed), permit_types })
    }
  })

  if entries.is_empty() { fail Invalid { line: none, problem: :no_phrases } }
  hazards.Table.of(entries) else fail Invalid { line: none, problem: :too_many_phrases }
}

pub fn read_tasks(text: Str) -> List<Task> {
  var tasks = List<Task>()
  each_row(text, ["id", "crew", "shift", "description"], row => {
    tasks.push(Task {
      id: one_name(row, "id"),
      crew: one_name(row, "crew"),
      shift: one_name(row, "shift"),
      description: cell(row, "description"),
    })
  })

  tasks
}

pub fn read_permits(text: Str) -> Register {
  var register = Register.new()
  each_row(text, ["id", "type", "crews", "shifts"], row => {
    permit = Permit {
      id: one_name(row, "id"),
      permit_type: one_name(row, "type"),
      crews: name_list(row, "crews"),
      shifts: name_list(row, "shifts"),
    }

    register.add(permit) catch e { fail Problem.two_types(permit.id.text, e.earlier_type.text) }
  })

  register
}

// Calls `handle` for each row under the headings, apart from those with nothing in them.
fn each_row(text: Str, columns: [Str], handle: fn(csv.Reader) fails Problem) {
  var reader = csv.named_reader(text, ',') catch e { fail bad_csv(e) }
  reader.rename_columns(heading => unicode.name_key(heading)) catch e { fail bad_csv(e) }
  for column in columns {
    if not reader.names.any(heading => heading == column) {
      fail Invalid { line: none, problem: :no_column(column) }
    }
  }

  loop {
    has_row = reader.next() catch e { fail bad_csv(e) }
    if not has_row { return }
    if reader.row.all(typed => is_blank(typed)) { continue }
    handle(reader) catch problem { fail Invalid { line: reader.line, problem } }
  }
}

fn bad_csv(error: csv.ParseError) -> Invalid {
  Invalid { line: error.line, problem: :bad_csv(error.kind) }
}

// Returns the cell without the whitespace around it. Fails if it's blank.
fn cell(row: csv.Reader, column: Str) -> Str {
  typed = row.get(column) else panic("each_row checked the headings")
  if is_blank(typed) { fail Problem.blank(column) }
  unicode.trim(typed)
}

// Returns the items of a list such as "day; night;", none of which is blank. Fails if it has none.
fn items(row: csv.Reader, column: Str) -> List<Str> {
  listed = cell(row, column).split(list_separator).filter(item => not is_blank(item))
  if listed.is_empty() { fail Problem.blank(column) }
  listed
}

fn name_list(row: csv.Reader, column: Str) -> List<Name> {
  items(row, column).map(item => Name.of(item) else panic("an item isn't blank"))
}

fn one_name(row: csv.Reader, column: Str) -> Name {
  [only] = name_list(row, column) else fail Problem.several_names(column)
  only
}

fn phrase(typed: Str) -> Phrase {
  trimmed = unicode.trim(typed)

  // As one phrase, "welding, grinding" would silently miss a task that has either word alone.
  if looks_like_list(trimmed) { fail Problem.ambiguous_phrase(trimmed) }
  Phrase.of(trimmed) else fail Problem.phrase_without_words(trimmed)
}

// The normal form turns full-width and Greek marks into their plain forms.
fn looks_like_list(typed: Str) -> Bool {
  unicode.nfkd(typed).chars.any(c => is_comma_or_semicolon(c) or is_line_break(c))
}

// The last three are the ideographic comma, and the Arabic comma and semicolon.
fn is_comma_or_semicolon(c: Char) -> Bool { c is ',' | ';' | '\u{3001}' | '\u{60c}' | '\u{61b}' }

fn is_line_break(c: Char) -> Bool { c is '\n'..='\r' | '\u{85}' | '\u{2028}' | '\u{2029}' }
