// Decides which permits each task needs, and whether it has them.
import time
import ./hazards { Hazard }
import ./names { Name }
import ./permits { Lapse, PermitRow, Register }
import ./type_names { TypeNames }

pub data Task { id: Name, crew: Name, shift: Name, description: Text }

// A permit type that a task needs, with all the rows of that type that cover the task. If there are
// none, `not_in_force` has the rows that would have but for their status or dates.
pub data Requirement {
  permit_type: Name,
  covered_by: List<PermitRow>,
  not_in_force: List<LapsedRow>,
}

pub data LapsedRow { id: Name, lapse: Lapse }

pub data Assessment { task: Task, found: List<Hazard>, requirements: List<Requirement> }

pub fn Requirement.is_missing(self) -> Bool { @covered_by.is_empty() }

pub fn Assessment.passes(self) -> Bool { not @requirements.any(needed => needed.is_missing()) }

// The spec's rule, written apart from the code that it checks.
spec fn authorizes(row: PermitRow, permit_type: Name, task: Task, register: Register) -> Bool {
  register.has_in_force(row) and is_for(row, permit_type, task)
}

spec fn is_for(row: PermitRow, permit_type: Name, task: Task) -> Bool {
  row.permit_type.key == permit_type.key
    and (any crew in row.crews { crew.key == task.crew.key })
    and (any shift in row.shifts { shift.key == task.shift.key })
}

spec fn has_permit(task: Task, permit_type: Name, register: Register) -> Bool {
  any row in register.rows { authorizes(row, permit_type, task, register) }
}

spec fn may_start(task: Task, found: [Hazard], register: Register) -> Bool {
  every hazard in found {
    every permit_type in hazard.permit_types { has_permit(task, permit_type, register) }
  }
}

spec fn requires(found: [Hazard], permit_type: Name) -> Bool {
  any hazard in found { hazard.permit_types.has(permit_type) }
}

// Lists each type once, in the spelling that comes first.
fn required_types(found: [Hazard]) -> List<Name> {
  claim every listed in result { requires(found, listed) }
  claim every hazard in found {
    every permit_type in hazard.permit_types {
      any listed in result { listed.key == permit_type.key }
    }
  }

  var required = List<Name>()
  for hazard in found {
    for permit_type in hazard.permit_types {
      if not required.any(listed => listed.key == permit_type.key) { required.push(permit_type) }
    }
  }

  required
}

fn requirement(task: Task, permit_type: Name, register: Register) -> Requirement {
  claim never panics
  claim result.permit_type == permit_type
  claim result.is_missing() == not has_permit(task, permit_type, register)
  claim every row in result.covered_by {
    register.rows.has(row) and authorizes(row, permit_type, task, register)
  }

  var covered_by = List<PermitRow>(), lapsed = List<LapsedRow>()
  for row in register.rows {
    if not row.matches(permit_type, task.crew, task.shift) { continue }
    if register.lapse(row) is some(lapse) {
      lapsed.push(LapsedRow { id: row.id, lapse })
    } else {
      covered_by.push(row)
    }
  }

  not_in_force = if covered_by.is_empty() { nearest_first(lapsed) } else { [] }
  Requirement { permit_type, covered_by, not_in_force }
}

// Ties keep the file's order.
fn nearest_first(take lapsed: List<LapsedRow>) -> List<LapsedRow> {
  claim never panics

  lapsed.sort_by_int(row => row.lapse.days_away)
  lapsed
}

// `found` has the hazards whose phrases are in the task's description, and `register` has to call
// each type by its own name.
pub fn assess(task: Task, found: [Hazard], register: Register) -> Assessment {
  claim result.task == task and result.found == found
  claim result.passes() == may_start(task, found, register)

  // Every required type is listed, and no other. It's marked missing exactly when it is.
  claim every hazard in found {
    every permit_type in hazard.permit_types {
      any needed in result.requirements { needed.permit_type.key == permit_type.key }
    }
  }

  claim every needed in result.requirements {
    requires(found, needed.permit_type)
      and needed.is_missing() == not has_permit(task, needed.permit_type, register)
  }

  // Nobody is sent to work on a permit that was never issued, isn't in force, or is for something
  // or someone else.
  claim every needed in result.requirements {
    every row in needed.covered_by {
      register.rows.has(row) and authorizes(row, needed.permit_type, task, register)
    }
  }

  requirements = required_types(found).map(permit_type => requirement(task, permit_type, register))
  Assessment { task, found, requirements }
}

pub fn assess_day(
  tasks: [Task],
  hazard_table: hazards.Table,
  take register: Register,
) -> List<Assessment> {
  // No task is dropped, and each is judged by the phrases in its own description.
  claim result.size == tasks.size
  claim every at, task in tasks {
    result[at] == assess(
      task,
      hazard_table.find_in(task.description),
      (old register).with_own_names(hazard_table.type_names),
    )
  }

  renamed = register.with_own_names(hazard_table.type_names)
  tasks.map(task => assess(task, hazard_table.find_in(task.description), renamed))
}

// The whole rule, in terms of the hazard table as it was written, where a phrase may be repeated.
pub proof fn table_decides_the_verdict(
  entries: [Hazard],
  hazard_table: hazards.Table,
  task: Task,
  register: Register,
) {
  require hazards.is_merged_from(hazard_table.hazards, entries)

  spec assessment = assess(task, hazard_table.find_in(task.description), register)
  claim assessment.passes() == every entry in entries {
    if entry.phrase.is_in(task.description) {
      every permit_type in entry.permit_types { has_permit(task, permit_type, register) }
    }
  }

  // Nobody starts work without a permit that the table asks for, and they're told which it is.
  claim every entry in entries {
    every permit_type in entry.permit_types {
      if entry.phrase.is_in(task.description) and not has_permit(task, permit_type, register) {
        any needed in assessment.requirements {
          needed.permit_type.key == permit_type.key and needed.is_missing()
        }
      }
    }
  }

  hazards.no_type_is_lost_or_added(entries, hazard_table, task.description)
}

// Renaming the permits lets a type be covered by those that were typed with any of its names, under
// the same rules as before, and by no others.
pub proof fn every_name_of_a_type_counts(
  task: Task,
  permit_type: Name,
  register: Register,
  known: TypeNames,
) {
  claim has_permit(task, permit_type, register.with_own_names(known)) == any row in register.rows {
    known.means(row.permit_type, permit_type) and authorizes(row, row.permit_type, task, register)
  }
}

// Nobody is stopped, or let through, by which of its type's names a permit was typed with.
pub proof fn choice_of_name_is_ignored(
  task: Task,
  found: [Hazard],
  a: Register,
  b: Register,
  known: TypeNames,
) {
  require a.day == b.day and a.rows.size == b.rows.size
  require every at, row in a.rows {
    b.rows[at] == PermitRow { ..row, permit_type: b.rows[at].permit_type }
      and known.own_name(row.permit_type).key == known.own_name(b.rows[at].permit_type).key
  }

  claim assess(task, found, a.with_own_names(known)).passes()
    == assess(task, found, b.with_own_names(known)).passes()

  // Once they're renamed, the two registers agree row by row.
  spec first = a.with_own_names(known)
  spec second = b.with_own_names(known)
  prove every at, row in first.rows {
    second.rows[at] == PermitRow { ..row, permit_type: second.rows[at].permit_type }
      and second.rows[at].permit_type.key == row.permit_type.key
  }

  prove every permit_type: Name {
    has_permit(task, permit_type, first) == has_permit(task, permit_type, second)
  }
}

// A permit that's listed under two requirements, even for different tasks, counts as the same type.
pub proof fn one_permit_is_one_type(
  register: Register,
  a: Task,
  b: Task,
  xs: [Hazard],
  ys: [Hazard],
) {
  claim every first in assess(a, xs, register).requirements {
    every second in assess(b, ys, register).requirements {
      if first.covered_by.any(p => second.covered_by.any(q => p.id.key == q.id.key)) {
        first.permit_type.key == second.permit_type.key
      }
    }
  }
}

// Nobody works under a permit that any row has withdrawn, or on a day outside its row's dates.
pub proof fn no_lapsed_permit_is_counted(task: Task, found: [Hazard], register: Register) {
  claim every needed in assess(task, found, register).requirements {
    every row in needed.covered_by {
      (every other in register.rows {
        if other.id.key == row.id.key and other.status is some(status) {
          status.key is "active" | "issued"
        }
      })
        and if register.day is some(day) {
          row.period is some(period)
            and time.days_between(period.first, day) >= 0
            and time.days_between(day, period.last) >= 0
        }
    }
  }
}

// Sorting the register, or repeating a row, changes no verdict.
pub proof fn order_of_rows_is_ignored(task: Task, found: [Hazard], a: Register, b: Register) {
  require a.day == b.day
  require (every row in a.rows { b.rows.has(row) }), every row in b.rows { a.rows.has(row) }

  claim assess(task, found, a).passes() == assess(task, found, b).passes()

  // The two registers agree on what is in force.
  prove every row in a.rows { a.has_in_force(row) == b.has_in_force(row) }
}
