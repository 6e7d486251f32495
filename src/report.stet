// The report for the morning briefing.
import printf
import ./cross_check { Assessment, Requirement }
import ./hazards { Hazard }
import ./names

pub fn render(assessments: [Assessment]) -> Text {
  var lines = List<Text>()
  for assessment in assessments {
    lines.append(task_lines(assessment))
    lines.push("")
  }

  lines.push(summary(assessments))

  // Text from the files mustn't be able to redraw the terminal and hide a failure.
  var report = ""
  for line in lines { report.add("{printf.replace_control_chars(line)}\n") }
  report
}

fn task_lines(assessment: Assessment) -> List<Text> {
  task = assessment.task
  verdict = if assessment.passes() { "PASS" } else { "FAIL" }
  var lines: List<Text> = [
    "{verdict}  {task.id.text} (crew {task.crew.text}, shift {task.shift.text})",
    "      task:    {names.single_spaced(task.description)}",
    "      phrases: {if assessment.found.is_empty() { "none" } else { phrases(assessment.found) }}",
  ]

  for needed in assessment.requirements {
    if not needed.is_missing() { lines.push("      covered: {covered(needed)}") }
  }

  for needed in assessment.requirements {
    if needed.is_missing() {
      lines.push("      MISSING: {missing(needed, assessment.found)}")
    }
  }

  lines
}

fn phrases(found: [Hazard]) -> Text { found.map(hazard => "\"{hazard.phrase.text}\"").join(", ") }

fn covered(needed: Requirement) -> Text {
  // A permit with several entries may cover a task more than once.
  var seen = Set<Text>(), ids = List<Str>()
  for permit in needed.covered_by {
    if seen.add(permit.id.key) { ids.push(permit.id.text) }
  }

  "{needed.permit_type.text}, by {ids.join(", ")}"
}

fn missing(needed: Requirement, found: [Hazard]) -> Text {
  reasons =
    found.filter(hazard => hazard.permit_types.any(named => named.key == needed.permit_type.key))
  "{needed.permit_type.text}, for {phrases(reasons)}"
}

fn summary(assessments: [Assessment]) -> Text {
  failed =
    assessments.filter(assessment => not assessment.passes()).map(failure => failure.task.id.text)
  passed = assessments.size - failed.size
  outcome = "{passed.with_commas()} passed, {failed.size.with_commas()} failed"
  counts = "{assessments.size.with_noun("task")}: {outcome}"
  if failed.is_empty() { counts } else { "{counts} ({failed.join(", ")})" }
}
