// The report for the morning briefing.
import printf
import time { Date }
import ./cross_check { Assessment, LapsedRow, Requirement }
import ./hazards { Hazard }
import ./typed_text

const max_lapsed_shown = 3

// True if the line names this permit type, and says rightly whether it's missing.
spec fn reports(line: Str, needed: Requirement) -> Bool {
  if needed.is_missing() {
    line.starts_with("      MISSING: {needed.permit_type.text}, for ")
  } else {
    line.starts_with("      covered: {needed.permit_type.text}, by ")
  }
}

pub fn render(assessments: [Assessment], day: Date?) -> Text {
  // The report has every line, in order, and nothing else.
  claim result.bytes == report_lines(assessments, day)
    .flat_map(line => "{printf.replace_control_chars(line)}\n".bytes)

  // Text from the files mustn't be able to redraw the terminal and hide a failure.
  var report = ""
  for line in report_lines(assessments, day) {
    report.add("{printf.replace_control_chars(line)}\n")
  }

  report
}

fn report_lines(assessments: [Assessment], day: Date?) -> List<Text> {
  // After the heading, each task has one block, in order.
  claim result
    == heading(day)
      + assessments.flat_map(assessment => task_lines(assessment) + [""])
      + [summary(assessments)]

  var lines = heading(day)
  for assessment in assessments {
    lines.append(task_lines(assessment))
    lines.push("")
  }

  lines.push(summary(assessments))
  lines
}

fn heading(day: Date?) -> List<Text> {
  if day is some(checked) { ["Permits checked for {checked}", ""] } else { [] }
}

fn task_lines(assessment: Assessment) -> List<Text> {
  // The block begins with the task's own verdict, and no other line can be taken for one.
  spec own = assessment.task
  spec who = "{own.id.text} (crew {own.crew.text}, shift {own.shift.text})"
  claim result.size > 0
    and result[0] == if assessment.passes() { "PASS  {who}" } else { "FAIL  {who}" }
  claim every line in result[1..] { line.starts_with("      ") }

  // Each required type has a line, which says MISSING exactly when it is. No other line says that.
  claim every needed in assessment.requirements {
    any line in result { reports(line, needed) }
  }

  claim every line in result {
    if line.starts_with("      MISSING") or line.starts_with("      covered") {
      any needed in assessment.requirements { reports(line, needed) }
    }
  }

  task = assessment.task
  verdict = if assessment.passes() { "PASS" } else { "FAIL" }
  lines: List<Text> = [
    "{verdict}  {task.id.text} (crew {task.crew.text}, shift {task.shift.text})",
    "      task:    {typed_text.single_spaced(task.description)}",
    "      phrases: {if assessment.found.is_empty() { "none" } else { phrases(assessment.found) }}",
  ]

  lines + permit_lines(assessment)
}

// The missing types come last, where they stand out.
fn permit_lines(assessment: Assessment) -> List<Text> {
  claim every needed in assessment.requirements {
    any line in result { reports(line, needed) }
  }

  claim every line in result {
    line.starts_with("               not in force: ")
      or any needed in assessment.requirements { reports(line, needed) }
  }

  covered = assessment.requirements.filter(needed => not needed.is_missing())
  missing = assessment.requirements.filter(needed => needed.is_missing())
  covered.map(needed => covered_line(needed))
    + missing.flat_map(needed => missing_lines(needed, assessment.found))
}

fn phrases(found: [Hazard]) -> Text { found.map(hazard => "\"{hazard.phrase.text}\"").join(", ") }

fn covered_line(needed: Requirement) -> Text {
  claim result.starts_with("      covered: {needed.permit_type.text}, by ")

  // A permit with several rows may cover a task more than once.
  var seen = Set<Text>(), ids = List<Str>()
  for row in needed.covered_by {
    if seen.add(row.id.key) { ids.push(row.id.text) }
  }

  "      covered: {needed.permit_type.text}, by {ids.join(", ")}"
}

fn missing_lines(needed: Requirement, found: [Hazard]) -> List<Text> {
  var lines: List<Text> = [missing_line(needed, found)]
  if not needed.not_in_force.is_empty() { lines.push(not_in_force_line(needed.not_in_force)) }
  lines
}

fn missing_line(needed: Requirement, found: [Hazard]) -> Text {
  claim result.starts_with("      MISSING: {needed.permit_type.text}, for ")

  reasons =
    found.filter(hazard => hazard.permit_types.any(named => named.key == needed.permit_type.key))
  "      MISSING: {needed.permit_type.text}, for {phrases(reasons)}"
}

fn not_in_force_line(lapsed: [LapsedRow]) -> Text {
  claim result.starts_with("               not in force: ")

  // A permit with several rows is listed once, by the first of them.
  var seen = Set<Text>(), shown = List<Text>()
  for row in lapsed {
    if seen.add(row.id.key) and shown.size < max_lapsed_shown { shown.push(explained(row)) }
  }

  others = seen.size - shown.size
  more = if others > 0 { " and {others.with_commas()} more" } else { "" }
  "               not in force: {shown.join(", ")}{more}"
}

fn explained(row: LapsedRow) -> Text {
  match row.lapse.reason {
    :withdrawn(status) => "{row.id.text} ({status.text})"
    :ended(last) => "{row.id.text} (ended {last})"
    :starts(first) => "{row.id.text} (starts {first})"
  }
}

fn summary(assessments: [Assessment]) -> Text {
  spec passes = assessments.count(assessment => assessment.passes())
  spec failures = assessments.size - passes
  spec totals = "{passes.with_commas()} passed, {failures.with_commas()} failed"
  claim result.starts_with("{assessments.size.with_noun("task")}: {totals}")

  failed =
    assessments.filter(assessment => not assessment.passes()).map(failure => failure.task.id.text)
  passed = assessments.size - failed.size
  outcome = "{passed.with_commas()} passed, {failed.size.with_commas()} failed"
  counts = "{assessments.size.with_noun("task")}: {outcome}"
  if failed.is_empty() { counts } else { "{counts} ({failed.join(", ")})" }
}
