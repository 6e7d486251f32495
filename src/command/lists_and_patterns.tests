// Phrases and required types that look like lists or patterns.
import server/scenarios { CommandResult }
import ../helpers { hazard_headings, permit_headings, task_headings }
import ../main { Day, list_refusal, refusal }

test "two phrases with a sign between them aren't taken for one" with scenarios {
  (rows, line, typed) = each(
    ("welding/grinding,Hot Work\n", 2, "welding/grinding"),
    ("scaffold,Work at Height\nhot work; cutting & welding,Hot Work\n", 3, "cutting & welding"),
  )
  expect Day { hazards: "{hazard_headings}{rows}" }.check() == list_refusal(line, typed)
}

test "a phrase that's written as a pattern can't let a task pass" with scenarios {
  typed = each("weld*", "scaffold(s)", "cutting = brazing", "weld*/cut*", "*")
  hazards = "{hazard_headings}scaffold,Work at Height\nhot work; {typed},Hot Work\n"
  advice = "list each form, with ; between them"
  expect Day { hazards }.check()
    == refusal("hazards.csv, line 3: \"{typed}\" looks like a pattern; {advice}")
}

test "one permit can't count as two types that are written as one" with scenarios {
  (typed, shown) = each(
    ("Confined Space, Gas Test", "Confined Space, Gas Test"),
    ("Confined Space\nGas Test", "Confined Space\\x0aGas Test"),
  )
  hazards = "{hazard_headings}manhole,\"{typed}\"\n"
  tasks = "{task_headings}T1,Drainage,day,Clear manhole 4\n"
  permits = "{permit_headings}CS-1,\"{typed}\",Drainage,day\n"
  expect Day { hazards, tasks, permits }.check()
    == refusal("hazards.csv, line 2: \"{shown}\" looks like a list; put ; between types")
}

test "a type may have a slash, and a description or a permit any mark of a list" with scenarios {
  hazards =
    "{hazard_headings}lock-out tag-out,Lockout/Tagout\nmanhole,\"Confined Space;\nGas Test\"\n"
  tasks = "{task_headings}T1,M&E,day,Lock-out/tag-out of the pump in manhole 4\n"
  permits =
    "{permit_headings}LT-1,Lockout/Tagout,M&E,day\nCS-1,\"Confined Space, Gas Test\",M&E,day\n"
  stdout = """
    FAIL  T1 (crew M&E, shift day)
          task:    Lock-out/tag-out of the pump in manhole 4
          phrases: "lock-out tag-out", "manhole"
          covered: Lockout/Tagout, by LT-1
          MISSING: Confined Space, for "manhole"
          MISSING: Gas Test, for "manhole"

    1 task: 0 passed, 1 failed (T1)

    """
  expect Day { hazards, tasks, permits }.check() == CommandResult { exit_code: 1, stdout }
}
