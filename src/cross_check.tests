import ./helpers { assessed, hazard, marked, name, permit_row }

fn Assessment.missing(self) -> List<Text> {
  @requirements.filter(needed => needed.is_missing()).map(needed => needed.permit_type.text)
}

test "a task with no hazards needs no permit" { expect assessed([], []).passes() }

test "a task passes with a permit of each type, and all that cover it are listed" {
  assessment = assessed(
    [hazard("weld", ["Hot", "Fire Watch"])],
    [
      permit_row("P1", "Hot", ["Alpha"], ["day"]),
      permit_row("P2", "Hot", ["Bravo"], ["day"]),
      permit_row("P3", "fire watch", ["Bravo", "ALPHA"], ["night", "Day"]),
      permit_row("P4", "Hot", ["Alpha"], ["day"]),
      permit_row("P5", "Height", ["Alpha"], ["day"]),
    ],
  )
  expect assessment.passes()
  expect assessment.requirements.map(needed => needed.covered_by.map(by => by.id.text).join(" "))
    == ["P1 P4", "P3"]
}

test "every missing type is named, once" {
  found = [hazard("weld", ["Hot", "Gas"]), hazard("tank", ["Entry", "GAS", "Rescue"])]
  assessment = assessed(found, [permit_row("P1", "Entry", ["Alpha"], ["day"])])
  expect not assessment.passes()
  expect assessment.missing() == ["Hot", "Gas", "Rescue"]
}

test "only an active or issued permit covers a task" {
  found = [hazard("weld", ["Hot"])]
  issued = permit_row("P1", "Hot", ["Alpha"], ["day"])
  expect assessed(found, [marked(each("active", " ISSUED ", "Act\u{ad}ive"), issued)]).passes()

  other = each("Revoked", "Inactive", "Not issued", "Active?", "Active, extended", "Approved")
  expect assessed(found, [marked(other, issued)]).missing() == ["Hot"]
}

test "any row withdraws the whole of its own permit, wherever it is" {
  var issued = ["P1", "P2"].map(id => marked("Active", permit_row(id, "Hot", ["Alpha"], ["day"])))
  issued.insert(each(0..=2), marked("Revoked", permit_row("p1", "Hot", ["Bravo"], ["night"])))
  [needed] = assessed([hazard("weld", ["Hot"])], issued).requirements else panic("one is required")
  expect needed.covered_by.map(by => by.id.text) == ["P2"]
}

test "the crew from one permit and the shift from another don't add up" {
  issued = [
    permit_row("P1", "Hot", ["Alpha"], ["night"]),
    permit_row(each("P1", "P2"), "Hot", ["Bravo"], ["day"]),
  ]
  expect assessed([hazard("weld", ["Hot"])], issued).missing() == ["Hot"]
}
