// A model of the spec, which shares no code with the program. There are few words, so that phrases
// often overlap, nearly match, or are listed twice.
import server/scenarios { CommandResult }
import ../helpers { hazard_headings, permit_headings, task_headings }
import ../main { Day, list_refusal, refusal }

type Word = hot | work | works
type PermitType = fire | entry | height
type Crew = a | ab
type Shift = day | night

table Gap | text: Str {
  space   | " "
  hyphen  | "-"
  slash   | " / "
}

// What a type may also be called. The last is another type's own name, unless it's given to `fire`.
type OtherName = hw | cs | wah | fire

// How the person who wrote a row typed it.
data Style { is_upper: Bool, gap: Gap }

data ModelPhrase { first: Word, second: Word?, third: Word? }

data ModelRule {
  phrase: ModelPhrase,
  other_phrase: ModelPhrase?,
  permit_type: PermitType,
  second_type: PermitType?,
  other_names: (OtherName?, OtherName?),  // These go to the last of its types.
  style: Style,
}

data ModelTask { crew: Crew, shift: Shift, words: List<Word>, style: Style }

// Two of these with the same type, other name and `is_spare` are rows of one permit.
data ModelPermitRow {
  permit_type: PermitType,
  other_name: OtherName?,  // If there is one, it's typed in place of the type.
  is_spare: Bool,
  crew: Crew,
  other_crew: Crew,
  shift: Shift,
  other_shift: Shift,
}

// A phrase and the types that it requires, with the spelling of each.
data Listing { words: List<Word>, text: Text, permit_types: List<(PermitType, Text)> }

fn Style.spell(self, names: [Str]) -> Text {
  joined = names.join(@gap.text)
  if @is_upper { joined.upper_ascii() } else { joined }
}

fn ModelPhrase.words(self) -> List<Word> {
  [some(@first), @second, @third].filter_map(word => word)
}

fn ModelRule.listings(self) -> List<Listing> {
  permit_types = [some(@permit_type), @second_type].filter_map(permit_type => permit_type)
  [some(@phrase), @other_phrase].filter_map(phrase => phrase).map(phrase => Listing {
    words: phrase.words(),
    text: @style.spell(phrase.words().map(word => word.name)),
    permit_types: permit_types.map(permit_type => (permit_type, @style.spell([permit_type.name]))),
  })
}

// Returns the refusal for the first phrase that has a slash between its words.
fn model_refusal(rules: [ModelRule]) -> CommandResult? {
  for at, rule in rules {
    listing = rule.listings().first_where(listing => listing.text.has('/')) else continue
    return list_refusal(at + 2, listing.text)
  }

  none
}

fn ModelRule.without_slashes(self) -> ModelRule {
  if @style.gap is not :slash { return self }
  ModelRule { ..self, style: Style { ..@style, gap: :hyphen } }
}

fn ModelRule.spelled_other_names(self) -> List<Text> {
  [@other_names.0, @other_names.1].filter_map(other_name => @style.spell([(try other_name).name]))
}

fn ModelRule.without_other_names(self) -> ModelRule {
  ModelRule { ..self, other_names: (none, none) }
}

// Returns each name in the rule, with its type and the spelling of that type's own name.
fn ModelRule.meanings(self) -> List<(Text, PermitType, Text)> {
  permit_types = @listings()[0].permit_types
  (last_type, last_spelling) = permit_types[permit_types.size - 1]
  permit_types.map(((permit_type, spelling)) => (spelling, permit_type, spelling))
    + @spelled_other_names().map(name => (name, last_type, last_spelling))
}

// Returns the refusal for the first name that's given to a second type.
fn model_clash(rules: [ModelRule]) -> CommandResult? {
  var earlier = List<(Text, PermitType, Text)>()
  for at, rule in rules {
    for (name, permit_type, spelling) in rule.meanings() {
      if earlier.first_where(other => other.0.equals_no_case_ascii(name) and other.1 != permit_type)
          is some(other) {
        reason = "is already a name of {other.2}, and one name can't stand for two types"
        return refusal("hazards.csv, line {at + 2}: \"{name}\" {reason}")
      }

      earlier.push((name, permit_type, spelling))
    }
  }

  none
}

// Drops the other names that clash, going down the table.
fn without_clashes(rules: [ModelRule]) -> List<ModelRule> {
  var kept = rules.map(rule => rule.without_other_names())
  for at, rule in rules {
    kept[at] = rule
    if model_clash(kept) is not none { kept[at] = rule.without_other_names() }
  }

  kept
}

fn ModelTask.description(self) -> Text { "Do {@style.spell(@words.map(word => word.name))}." }

fn ModelTask.mentions(self, phrase: [Word]) -> Bool {
  for start in 0..@words.size {
    if @words[start..].first_items(phrase.size) == phrase { return true }
  }

  false
}

fn ModelPermitRow.id(self) -> Text {
  "P{Int(@permit_type)}{Int(@is_spare)}{@other_name?.name else ""}".upper_ascii()
}

fn ModelPermitRow.typed(self) -> Str { @other_name?.name else @permit_type.name }

// `known` has all the names of one type, in lower case.
fn ModelPermitRow.covers(self, known: [Text], task: ModelTask) -> Bool {
  known.any(name => name == @typed())
    and [@crew, @other_crew].has(task.crew)
    and [@shift, @other_shift].has(task.shift)
}

fn day_of(rules: [ModelRule], tasks: [ModelTask], issued: [ModelPermitRow]) -> Day {
  var hazard_rows: Text = hazard_headings
  for rule in rules {
    listings = rule.listings()
    phrases = listings.map(listing => listing.text).join("; ")
    required = listings[0].permit_types.map(named => named.1).join("; ")
    hazard_rows.add("{phrases},{required}")
    for name in rule.spelled_other_names() { hazard_rows.add(" = {name}") }
    hazard_rows.add("\n")
  }

  var task_rows: Text = task_headings
  for at, task in tasks {
    task_rows.add("T{at},{task.crew.name},{task.shift.name},{task.description()}\n")
  }

  var permit_rows: Text = permit_headings
  for row in issued {
    crews = "{row.crew.name};{row.other_crew.name}"
    shifts = "{row.shift.name};{row.other_shift.name}"
    permit_rows.add("{row.id()},{row.typed()},{crews},{shifts}\n".upper_ascii())
  }

  Day { hazards: hazard_rows, tasks: task_rows, permits: permit_rows }
}

// Returns each phrase that the task mentions, once, with the types from all of its listings.
fn phrases_in(task: ModelTask, rules: [ModelRule]) -> List<Listing> {
  mentioned =
    rules.flat_map(rule => rule.listings()).filter(listing => task.mentions(listing.words))
  var found = List<Listing>()
  for listing in mentioned {
    if found.any(earlier => earlier.words == listing.words) { continue }
    permit_types =
      mentioned.filter(other => other.words == listing.words).flat_map(other => other.permit_types)
    found.push(Listing { ..listing, permit_types })
  }

  found
}

fn quoted(found: [Listing]) -> Text { found.map(listing => "\"{listing.text}\"").join(", ") }

// Returns what the report should say about a task, and whether it passes.
fn model_block(
  id: Str,
  task: ModelTask,
  rules: [ModelRule],
  issued: [ModelPermitRow],
) -> (Text, Bool) {
  found = phrases_in(task, rules)
  meanings = rules.flat_map(rule => rule.meanings())
  var seen = List<PermitType>(), covered_lines = "", missing_lines = ""
  for (permit_type, spelling) in found.flat_map(listing => listing.permit_types) {
    if seen.has(permit_type) { continue }
    seen.push(permit_type)

    known = meanings.filter(named => named.1 == permit_type).map(named => named.0.lower_ascii())
    var ids = List<Text>()
    for row in issued {
      if row.covers(known, task) { ids.push_unique(row.id()) }
    }

    if ids.is_empty() {
      reasons = found.filter(listing => listing.permit_types.any(named => named.0 == permit_type))
      missing_lines.add("      MISSING: {spelling}, for {quoted(reasons)}\n")
    } else {
      covered_lines.add("      covered: {spelling}, by {ids.join(", ")}\n")
    }
  }

  passes = missing_lines.is_empty()
  block = """
    {if passes { "PASS" } else { "FAIL" }}  {id} (crew {task.crew.name}, shift {task.shift.name})
          task:    {task.description()}
          phrases: {if found.is_empty() { "none" } else { quoted(found) }}
    {covered_lines}{missing_lines}

    """
  (block, passes)
}

fn model_result(rules: [ModelRule], tasks: [ModelTask], issued: [ModelPermitRow]) -> CommandResult {
  var stdout = "", failed = List<Text>()
  for at, task in tasks {
    (block, passes) = model_block("T{at}", task, rules, issued)
    stdout.add(block)
    if not passes { failed.push("T{at}") }
  }

  stdout.add(if tasks.size == 1 { "1 task" } else { "{tasks.size} tasks" })
  stdout.add(": {tasks.size - failed.size} passed, {failed.size} failed")
  stdout.add(if failed.is_empty() { "\n" } else { " ({failed.join(", ")})\n" })
  CommandResult { exit_code: if failed.is_empty() { 0 } else { 1 }, stdout }
}

test "the whole report and the exit code match a model of the spec" (
  first_rule: ModelRule,
  other_rules: List<ModelRule>,
  tasks: List<ModelTask>,
  issued: List<ModelPermitRow>,
) with scenarios {
  drawn = other_rules + [first_rule]  // An empty table is refused.
  var rules = drawn.map(rule => rule.without_other_names())
  if model_refusal(rules) is some(refused) {
    expect day_of(rules, tasks, issued).check() == refused
    rules = rules.map(rule => rule.without_slashes())
  }

  plain = issued.map(row => ModelPermitRow { ..row, other_name: none })
  expect day_of(rules, tasks, plain).check() == model_result(rules, tasks, plain)

  // The same day is checked again, with its other names.
  rules = drawn.map(rule => rule.without_slashes())
  if model_clash(rules) is some(refused) {
    expect day_of(rules, tasks, issued).check() == refused
    rules = without_clashes(rules)
  }

  expect day_of(rules, tasks, issued).check() == model_result(rules, tasks, issued)
}
