// Returns the line and the problem for which `parse` refuses its file, if it does.
pub fn problem_in(parse: fn() fails Invalid) -> (Int?, Problem)? {
  parse() catch e { return (e.line, e.problem) }
  none
}
