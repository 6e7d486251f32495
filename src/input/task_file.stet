// Reads the day's tasks.
import unicode
import ../cross_check { Task }
import ./cells { cell, has_names, one_name }
import ./layout { open, refuse_damage, refuse_misplaced }
import ./sheet { Row, Sheet, has_no_joined_rows }

const task_columns: List<Text> = ["id", "crew", "shift", "description"]

pub fn read_tasks(text: Str) -> List<Task> {
  // Unless the file is refused, each of its rows is one task.
  claim if succeeds {
    Sheet.of(text).is_all_of(text)
      and result.size == Sheet.of(text).rows.size
      and every at, row in Sheet.of(text).rows { is_task_of(row, result[at]) }
  }

  claim if succeeds {
    every row in Sheet.of(text).rows { row.has_no_stray_text() }
  }

  claim if succeeds { has_no_joined_rows(text) }

  sheet = open(text, task_columns)
  tasks = sheet.rows.map(row => task_in(row))
  refuse_damage(sheet)
  tasks
}

fn task_in(row: Row) -> Task {
  claim if succeeds { is_task_of(row, result) and row.has_no_stray_text() }

  refuse_misplaced(row, task_columns)
  Task {
    id: one_name(row, "id"),
    crew: one_name(row, "crew"),
    shift: one_name(row, "shift"),
    description: unicode.trim(cell(row, "description")),
  }
}

spec fn is_task_of(row: Row, task: Task) -> Bool {
  has_names(row, "id", [task.id])
    and has_names(row, "crew", [task.crew])
    and has_names(row, "shift", [task.shift])
    and row.get("description") is some(typed)
    and task.description == unicode.trim(typed)
}
