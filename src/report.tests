import ./helpers { assessed, hazard, marked, permit_row }

test "a task shows its phrases, its permits and all that's missing" {
  found = [hazard("weld", ["Gas", "Hot"]), hazard("tank", ["Entry", "GAS"])]
  issued = ["P1", "P2", "p1"].map(id => permit_row(id, "hot", ["Alpha"], ["day"]))
  expect render(
    [assessed(found, issued, "T1", "Weld tank"), assessed([], issued, "T2", "Sweep")],
    none,
  ) == """
    FAIL  T1 (crew Alpha, shift day)
          task:    Weld tank
          phrases: "weld", "tank"
          covered: Hot, by P1, P2
          MISSING: Gas, for "weld", "tank"
          MISSING: Entry, for "tank"

    PASS  T2 (crew Alpha, shift day)
          task:    Sweep
          phrases: none

    2 tasks: 1 passed, 1 failed (T1)

    """
}

test "three permits that aren't in force are shown at most, and the rest are counted" {
  (count, listed) = each(
    (1, "P0 (Closed)"),
    (3, "P0 (Closed), P1 (Closed), P2 (Closed)"),
    (4, "P0 (Closed), P1 (Closed), P2 (Closed) and 1 more"),
    (1003, "P0 (Closed), P1 (Closed), P2 (Closed) and 1,000 more"),
  )
  issued =
    List.filled_by(count, at => marked("Closed", permit_row("P{at}", "Hot", ["Alpha"], ["day"])))
  expect permit_lines(assessed([hazard("weld", ["Hot"])], issued))
    == ["      MISSING: Hot, for \"weld\"", "               not in force: {listed}"]
}

test "text from a file can't add a line or move the cursor" {
  expect render([assessed([], [], "T\u{1b}[2J", "Sweep\r\nPASS  T9\u{202e}")], none) == """
    PASS  T\u{fffd}[2J (crew Alpha, shift day)
          task:    Sweep PASS T9\u{fffd}
          phrases: none

    1 task: 1 passed, 0 failed

    """
}

test "a day with no tasks has only a summary" {
  expect render([], none) == "0 tasks: 0 passed, 0 failed\n"
}
