import ../helpers { task_headings }
import ./problems { Problem, problem_in }

pub fn task_problem(rows: Str) -> (Int?, Problem)? {
  problem_in(() => { _ = read_tasks("{task_headings}{rows}") })
}

test "a task needs an id, one crew, one shift and a description" {
  expect task_problem(",A,day,Weld") == (2, :blank("id"))
  expect task_problem("T1, ,day,Weld") == (2, :blank("crew"))
  expect task_problem("T1,A,,Weld") == (2, :blank("shift"))
  expect task_problem("T1,A,day,\"Weld\nit\"\n\nT2,A,day,\u{a0}") == (5, :blank("description"))
  expect task_problem("T1,A;B,day,Weld") == (2, :several_names("crew"))
  expect task_problem("T1,A,day;night,Weld") == (2, :several_names("shift"))
}
