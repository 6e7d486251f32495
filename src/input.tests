import ./helpers { hazard, name, permit }

const hazard_headings = "phrase,requires\n"
const task_headings = "id,crew,shift,description\n"
const permit_headings = "id,type,crews,shifts\n"

test "a row of the hazard table may list several phrases and several types" {
  hazard_table = read_hazards("{hazard_headings}welding; hot work,Hot;Fire Watch;\ntank,Entry\n")
  expect hazard_table.find_in("Hot work in a tank")
    == [hazard("hot work", ["Hot", "Fire Watch"]), hazard("tank", ["Entry"])]
}

test "a permit lists its crews and shifts" {
  expect read_permits("{permit_headings}P1,Hot, Alpha ; Bravo ,day;night\n").permits
    == [permit("P1", "Hot", ["Alpha", "Bravo"], ["day", "night"])]
}

test "a spreadsheet's export is read, whatever the order and case of its columns" {
  text = "\u{feff}Description, Shift ,Area,CREW,Id\r\n\"Weld,\nthen \"\"grind\"\"\",day,,A,T1\r\n,,,,\r\n\r\n"
  description = "Weld,\nthen \"grind\""
  expect read_tasks(text)
    == [Task { id: name("T1"), crew: name("A"), shift: name("day"), description }]
}

test "a blank row is ignored, however many cells it has, even above the headings" {
  blank = each("  ", ",", ",,,", ", ,,,,", "\"\"")
  tasks = read_tasks("{blank}\n{task_headings}{blank}\nT1,A,day,Weld\n{blank}")
  expect tasks.map(task => task.id.text) == ["T1"]
}

test "a day may have no tasks or no permits" {
  expect read_tasks(task_headings).is_empty()
  expect read_permits(permit_headings).permits.is_empty()
}

fn problem_in(parse: fn() fails Invalid) -> (Int?, Problem)? {
  parse() catch e { return (e.line, e.problem) }
  none
}

fn hazard_problem(rows: Str) -> (Int?, Problem)? {
  problem_in(() => { _ = read_hazards("{hazard_headings}{rows}") })
}

fn task_problem(rows: Str) -> (Int?, Problem)? {
  problem_in(() => { _ = read_tasks("{task_headings}{rows}") })
}

fn permit_problem(rows: Str) -> (Int?, Problem)? {
  problem_in(() => { _ = read_permits("{permit_headings}{rows}") })
}

test "a hazard table that would let tasks through is refused" {
  expect hazard_problem("") == (none, :no_phrases)
  expect hazard_problem(each("weld,", "weld, ; ")) == (2, :blank("requires"))
  expect hazard_problem(",Hot") == (2, :blank("phrase"))
  expect hazard_problem("weld; --,Hot") == (2, :phrase_without_words("--"))
  expect hazard_problem("\"weld, grind\",Hot") == (2, :ambiguous_phrase("weld, grind"))
  expect hazard_problem("\"weld\ngrind\",Hot") == (2, :ambiguous_phrase("weld\ngrind"))
}

test "a list of phrases isn't taken for one phrase, whichever line break it has" {
  typed = "weld{each("\r", "\r\n", "\u{b}", "\u{c}", "\u{85}", "\u{2028}", "\u{2029}")}grind"
  expect hazard_problem("\"{typed}\",Hot") == (2, :ambiguous_phrase(typed))
}

test "a list of phrases isn't taken for one phrase, whichever comma or semicolon it has" {
  typed = "weld{each("，", "、", "､", "،", "；", "؛", "\u{37e}")}grind"
  expect hazard_problem("{typed},Hot") == (2, :ambiguous_phrase(typed))
}

test "a task needs an id, one crew, one shift and a description" {
  expect task_problem(",A,day,Weld") == (2, :blank("id"))
  expect task_problem("T1, ,day,Weld") == (2, :blank("crew"))
  expect task_problem("T1,A,,Weld") == (2, :blank("shift"))
  expect task_problem("T1,A,day,\"Weld\nit\"\n\nT2,A,day,\u{a0}") == (5, :blank("description"))
  expect task_problem("T1,A;B,day,Weld") == (2, :several_names("crew"))
  expect task_problem("T1,A,day;night,Weld") == (2, :several_names("shift"))
}

test "a permit needs one type, and a blank never means every crew or shift" {
  expect permit_problem("P1,Hot;Entry,A,day") == (2, :several_names("type"))
  expect permit_problem("P1,Hot,A,day\np1,Entry,A,day") == (3, :two_types("p1", "Hot"))
  expect permit_problem("P1,Hot,,day") == (2, :blank("crews"))
  expect permit_problem("P1,Hot,A,") == (2, :blank("shifts"))
}

test "an invisible character can't give a permit a second type, or fill a blank cell" {
  expect permit_problem("P1,Hot,A,day\nP1\u{200b},Gas,A,day")
    == (3, :two_types("P1\u{200b}", "Hot"))
  expect task_problem("T1,A,day,\u{200b}") == (2, :blank("description"))
}

test "a stray comma or quote can't hide part of a description" {
  expect task_problem("T1,A,day,Sweep, then weld") == (2, :bad_csv(:wrong_cell_count))
  expect task_problem("T1,A,day,\"Sweep\nT2,A,day,Weld\n") == (2, :bad_csv(:unclosed_quote))
}

test "the problem that's reported is the first in the file" {
  expect task_problem("T1,,day,Weld\nT2,A,day{each("", ",\"Weld")}") == (2, :blank("crew"))
  expect task_problem("T1,A,day\nT2,,day,Weld\n\"") == (2, :bad_csv(:wrong_cell_count))
  expect read_tasks("id,\"crew") fails Invalid { line: 1, problem: :bad_csv(:unclosed_quote) }
}

test "a column may be neither missing nor repeated" {
  expect read_tasks(each("", hazard_headings)) fails Invalid { problem: :no_column("id"), .. }
  expect read_tasks(permit_headings) fails Invalid { problem: :no_column("crew"), .. }
  expect read_tasks("id,crew,shift,description,Description\n") fails Invalid {
    problem: :bad_csv(:duplicate_column),
    ..,
  }
}

// The valid text has every column, so that all three readers get past its headings.
test "damaged input is read or refused, and never panics" (position: u16, inserted: Text) {
  valid =
    "id,crew,shift,description,type,crews,shifts,phrase,requires\n1,A,d,\"x, y\",H,A;B,d,x;y,H\n"
  at = Int(position) % valid.size
  text = "{valid[..at]}{inserted}{valid[at + 1..]}"
  _ = problem_in(() => { _ = read_hazards(text) })
  _ = problem_in(() => { _ = read_tasks(text) })
  _ = problem_in(() => { _ = read_permits(text) })
}
