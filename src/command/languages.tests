// Names and phrases in other languages than English.
import server/scenarios { CommandResult }
import ../helpers { hazard_headings, permit_headings, task_headings }
import ../main { Day, refusal }

test "a Greek name or id is the same in capitals, but other accents still count" with scenarios {
  hazards = "{hazard_headings}welding,Θερμή Εργασία\n"
  tasks = """
    id,crew,shift,description
    T1,Steel,day,Welding rails
    T2,Ομάδα Α,day,Welding pipes
    T3,Équipe,day,Welding posts
    """
  permits = """
    id,type,crews,shifts,status
    Άδεια-1,Θερμή Εργασία,Steel,day,Active
    ΑΔΕΙΑ-1,ΘΕΡΜΗ ΕΡΓΑΣΙΑ,Steel,day,Revoked
    ΑΔΕΙΑ-2,ΘΕΡΜΗ ΕΡΓΑΣΙΑ,ΟΜΑΔΑ Α; EQUIPE,day,Active
    """
  stdout = """
    FAIL  T1 (crew Steel, shift day)
          task:    Welding rails
          phrases: "welding"
          MISSING: Θερμή Εργασία, for "welding"
                   not in force: Άδεια-1 (Revoked)

    PASS  T2 (crew Ομάδα Α, shift day)
          task:    Welding pipes
          phrases: "welding"
          covered: Θερμή Εργασία, by ΑΔΕΙΑ-2

    FAIL  T3 (crew Équipe, shift day)
          task:    Welding posts
          phrases: "welding"
          MISSING: Θερμή Εργασία, for "welding"

    3 tasks: 1 passed, 2 failed (T1, T3)

    """
  expect Day { hazards, tasks, permits }.check() == CommandResult { exit_code: 1, stdout }
}

test "capitals can't give a permit with a Greek id a second type" with scenarios {
  tasks = "{task_headings}T1,Drainage,day,Clear manhole 4\n"
  permits = "{permit_headings}Άδεια-1,Confined Space,Drainage,day\nΑΔΕΙΑ-1,Gas Test,Drainage,day\n"
  reason = "is already listed as Confined Space, and a permit has only one type"
  expect Day { tasks, permits }.check() == refusal("permits.csv, line 3: permit ΑΔΕΙΑ-1 {reason}")
}

test "Greek accents count in a heading, though not in a phrase" with scenarios {
  hazards = "{hazard_headings}ύψος,Work at Height\n"
  tasks = "id,crew,shift,description,πότε,ποτέ\nT1,Steel,day,ΕΡΓΑΣΙΑ ΣΕ ΥΨΟΣ,a,b\n"
  stdout = """
    FAIL  T1 (crew Steel, shift day)
          task:    ΕΡΓΑΣΙΑ ΣΕ ΥΨΟΣ
          phrases: "ύψος"
          MISSING: Work at Height, for "ύψος"

    1 task: 0 passed, 1 failed (T1)

    """
  expect Day { hazards, tasks }.check() == CommandResult { exit_code: 1, stdout }
}

test "a phrase in Javanese or Yi is found inside a sentence" with scenarios {
  hazards = "{hazard_headings}ꦭꦱ꧀; ꀀꀁ,Hot Work\n"
  tasks = "{task_headings}T1,Steel,day,ꦭꦱ꧀ꦮꦼꦱꦶ\nT2,Steel,day,ꀀꀁꀃ\n"
  stdout = """
    FAIL  T1 (crew Steel, shift day)
          task:    ꦭꦱ꧀ꦮꦼꦱꦶ
          phrases: "ꦭꦱ꧀"
          MISSING: Hot Work, for "ꦭꦱ꧀"

    FAIL  T2 (crew Steel, shift day)
          task:    ꀀꀁꀃ
          phrases: "ꀀꀁ"
          MISSING: Hot Work, for "ꀀꀁ"

    2 tasks: 0 passed, 2 failed (T1, T2)

    """
  expect Day { hazards, tasks }.check() == CommandResult { exit_code: 1, stdout }
}
