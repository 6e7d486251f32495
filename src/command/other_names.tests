// The other names that the hazard table gives a permit type.
import server/scenarios { CommandResult }
import ../helpers { hazard_headings, permit_headings, task_headings }
import ../main { Day, refusal, welding_task }

test "a permit covers a task under any of its type's names" with scenarios {
  hazards = "{hazard_headings}welding,Hot Work = HW = Hot Works\n"
  tasks = "{task_headings}{welding_task}T2,Drainage,day,Welding a pipe\n"
  permits = """
    id,type,crews,shifts
    P1,hw,Steel,day
    P2,Hot  Works,Drainage,day
    P3,Hot Work,Steel,day
    P4,HOT WORKS,Steel,day
    """
  stdout = """
    PASS  T1 (crew Steel, shift day)
          task:    Welding rails
          phrases: "welding"
          covered: Hot Work, by P1, P3, P4

    PASS  T2 (crew Drainage, shift day)
          task:    Welding a pipe
          phrases: "welding"
          covered: Hot Work, by P2

    2 tasks: 2 passed, 0 failed

    """
  expect Day { hazards, tasks, permits }.check() == CommandResult { stdout }
}

test "other names hold for the whole table, whichever rows give them" with scenarios {
  hazards =
    "{hazard_headings}welding,Hot Work\ngrinding,hot work=HW\nbrazing,HOT WORK = Hot Works = hw\n"
  tasks = "{task_headings}{welding_task}T2,Drainage,day,Welding and grinding\n"
  permits = "{permit_headings}P1,HW,Steel,day\nP2,Hot Works,Drainage,day\n"
  stdout = """
    PASS  T1 (crew Steel, shift day)
          task:    Welding rails
          phrases: "welding"
          covered: Hot Work, by P1

    PASS  T2 (crew Drainage, shift day)
          task:    Welding and grinding
          phrases: "welding", "grinding"
          covered: Hot Work, by P2

    2 tasks: 2 passed, 0 failed

    """
  expect Day { hazards, tasks, permits }.check() == CommandResult { stdout }
}

test "a permit under another name still needs the task's crew and shift" with scenarios {
  hazards = "{hazard_headings}manhole,Confined Space = CS; Gas Test = GT\n"
  tasks = "{task_headings}T1,Drainage,night,Clear manhole 4\n"
  permits = """
    id,type,crews,shifts
    P1,CS,Drainage,night
    P2,GT,Drainage,day
    P3,GT,Steel,night
    P4,Gas Test = GT,Drainage,night
    """
  stdout = """
    FAIL  T1 (crew Drainage, shift night)
          task:    Clear manhole 4
          phrases: "manhole"
          covered: Confined Space, by P1
          MISSING: Gas Test, for "manhole"

    1 task: 0 passed, 1 failed (T1)

    """
  expect Day { hazards, tasks, permits }.check() == CommandResult { exit_code: 1, stdout }
}

test "permits that aren't in force are listed together, whatever their type's name" with scenarios {
  hazards = "{hazard_headings}welding,Hot Work = HW = Hot Works\n"
  permits = """
    id,type,crews,shifts,status,valid from,valid until
    P1,Hot Work,Steel,day,Active,2027-01-01,2027-01-04
    P2,HW,Steel,day,Active,2027-01-08,2027-01-09
    P3,Hot Work,Steel,day,Active,2027-01-05,2027-01-06
    P4,Hot Works,Steel,day,Suspended,2027-01-07,2027-01-07
    """
  stdout = """
    Permits checked for 2027-01-07

    FAIL  T1 (crew Steel, shift day)
          task:    Welding rails
          phrases: "welding"
          MISSING: Hot Work, for "welding"
                   not in force: P4 (Suspended), P2 (starts 2027-01-08), P3 (ended 2027-01-06) and 1 more

    1 task: 0 passed, 1 failed (T1)

    """
  expect Day { hazards, permits, options: "--date 2027-01-07" }.check()
    == CommandResult { exit_code: 1, stdout }
}

test "a type with >= or <= in it is one name" with scenarios {
  hazards = """
    phrase,requires
    switchgear,Voltage >= 1 kV
    substation,Voltage >= 11 kV = HV
    lamps,Voltage<=50 V
    """
  tasks = """
    id,crew,shift,description
    T1,Sparks,day,Switchgear and lamps in the substation
    T2,Civils,day,Dig in the substation
    """
  permits = """
    id,type,crews,shifts
    P1,Voltage >= 1 kV,Sparks; Civils,day
    P2,HV,Sparks,day
    P3,1 kV,Civils,day
    P4,11 kV,Civils,day
    P5,voltage<=50 v,Sparks,day
    """
  stdout = """
    PASS  T1 (crew Sparks, shift day)
          task:    Switchgear and lamps in the substation
          phrases: "switchgear", "substation", "lamps"
          covered: Voltage >= 1 kV, by P1
          covered: Voltage >= 11 kV, by P2
          covered: Voltage<=50 V, by P5

    FAIL  T2 (crew Civils, shift day)
          task:    Dig in the substation
          phrases: "substation"
          MISSING: Voltage >= 11 kV, for "substation"

    2 tasks: 1 passed, 1 failed (T2)

    """
  expect Day { hazards, tasks, permits }.check() == CommandResult { exit_code: 1, stdout }
}

test "a blank or a list among a type's names is refused" with scenarios {
  (rows, message) = each(
    (
      "welding,Hot Work = HW\nmanhole,Confined Space = ; Gas Test\n",
      "line 3: \"Confined Space =\" needs a name on each side of every =",
    ),
    ("welding,= HW\n", "line 2: \"= HW\" needs a name on each side of every ="),
    (
      "welding,\"Hot Work = HW, Hot Works\"\n",
      "line 2: \"Hot Work = HW, Hot Works\" looks like a list; put ; between types",
    ),
  )
  permits = "{permit_headings}P1,{each("Hot Work", "HW")},Steel,day\n"
  expect Day { hazards: "{hazard_headings}{rows}", permits }.check()
    == refusal("hazards.csv, {message}")
}

test "one permit can't count as two types that share a name" with scenarios {
  typed = each("HW", "hw")
  hazards = "{hazard_headings}welding,Hot Work = HW\nrails,{each("Height Work = ", "")}{typed}\n"
  message = "\"{typed}\" is already a name of Hot Work, and one name can't stand for two types"
  expect Day { hazards, permits: "{permit_headings}P1,HW,Steel,day\n" }.check()
    == refusal("hazards.csv, line 3: {message}")
}

test "the rows of one permit have to use one name for its type" with scenarios {
  hazards = "{hazard_headings}welding,Hot Work = HW\n"
  permits = "{permit_headings}P1,HW,Steel,day\nP1,Hot Work,Drainage,day\n"
  expect Day { hazards, permits }.check() == refusal(
    "permits.csv, line 3: permit P1 is already listed as HW, and a permit has only one type"
  )
}
