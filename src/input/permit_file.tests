import ../helpers { dated, day, permit_row, permit_headings }
import ./problems { Problem, problem_in }

pub fn permit_problem(rows: Str) -> (Int?, Problem)? {
  problem_in(() => { _ = read_permits("{permit_headings}{rows}", none) })
}

test "a permit lists its crews and shifts" {
  expect read_permits("{permit_headings}P1,Hot, Alpha ; Bravo ,day;night\n", none).rows
    == [permit_row("P1", "Hot", ["Alpha", "Bravo"], ["day", "night"])]
}

test "a permit needs one type, and a blank never means every crew or shift" {
  expect permit_problem("P1,Hot;Entry,A,day") == (2, :several_names("type"))
  expect permit_problem("P1,Hot,A,day\np1,Entry,A,day") == (3, :two_types("p1", "Hot"))
  expect permit_problem("P1,Hot,,day") == (2, :blank("crews"))
  expect permit_problem("P1,Hot,A,") == (2, :blank("shifts"))
}

// Statuses.

fn status_problem(rows: Str) -> (Int?, Problem)? {
  problem_in(() => {
    _ = read_permits("id,type,crews,shifts,Status\n{rows}", none)
  })
}

test "a status is one name, and a blank never means active" {
  expect status_problem("P1,Hot,A,day,{each("Active", " On hold ", "Active;")}") is none
  expect status_problem("P1,Hot,A,day,{each("", " \u{200b}", ";")}") == (2, :blank("status"))
  expect status_problem("P1,Hot,A,day,Active; Revoked") == (2, :several_names("status"))
}

test "a withdrawn row is checked like any other" {
  expect status_problem("P1,Hot,,day,Closed") == (2, :blank("crews"))
  expect status_problem("P1,Hot,A,day,Closed\nP1,Gas,A,day,Active") == (3, :two_types("P1", "Hot"))
}

// Dates.

const dated_headings = "id,type,crews,shifts,Valid Until,VALID  FROM\n"

fn read_dated(rows: Str) -> Register { read_permits("{dated_headings}{rows}", day("2027-01-07")) }

fn date_problem(first: Str, last: Str) -> (Int?, Problem)? {
  problem_in(() => { _ = read_dated("P1,Hot,A,day,{last},{first}") })
}

test "a row's dates are read from their own columns, and may be padded" {
  padding = each("", " ", "\t", "\u{a0}", "\u{200e}")
  expect read_dated("P1,Hot,A,day,9999-12-31{padding},{padding}2028-02-29").rows
    == [dated("2028-02-29", "9999-12-31", permit_row("P1", "Hot", ["A"], ["day"]))]
}

test "a date has to be a real day, written as YYYY-MM-DD" {
  typed = each(
    "07/01/2027",
    "2027-1-7",
    "20270107",
    "2027-02-29",
    "2100-02-29",
    "2027-04-31",
    "2027-13-01",
    "2027-01-00",
    "+027-01-07",
    "2027-01-07 06:00",
    "2027-01-07T06:00:00Z",
    "2027-01-07;",
    "2027-01-07; 2027-01-08",
    "２０２７-01-07",
  )
  expect date_problem(typed, "9999-12-31") == (2, :bad_date(typed))
  expect date_problem("2000-01-01", typed) == (2, :bad_date(typed))
}

test "a blank date never means that there's no limit" {
  expect date_problem(each("", " "), "2027-01-07") == (2, :blank("valid from"))
  expect date_problem("2027-01-07", each("", "\u{200b}")) == (2, :blank("valid until"))
}

test "a row may last one day, but can't end before it starts" {
  expect date_problem("2027-01-01", "2027-01-01") is none
  expect date_problem("2027-01-01", "2026-12-31")
    == (2, :ends_before_start(day("2027-01-01"), day("2026-12-31")))
}

// The headings of statuses and dates.

test "a day needs both date columns, and either column needs a day, even with no rows" {
  (column, other) = each(("valid from", "valid until"), ("valid until", "valid from"))
  text = "id,type,crews,shifts,{column}\n"
  expect read_permits(text, none) fails Invalid { line: none, problem: :no_day }
  expect problem_in(() => { _ = read_permits(text, day("2027-01-07")) })
    == (none, :no_date_columns([other]))
}

test "an extra heading is refused exactly when it suggests a status or dates that aren't read" {
  stem = each("status", "state", "valid", "expir", "stat", "vali", "expi", "end date")
  plain = "{each("", "permit ", "in")}{stem}{each("", "ment", "_on")}"
  if plain == "status" { return }
  heading = each(plain, plain.upper_ascii(), "{plain[..2].upper_ascii()}\u{ad}{plain[2..]}")
  (has_status, has_day) = (each(false, true), each(false, true))

  var columns: List<Text> = ["id", "type", "crews", "shifts"]
  if has_status { columns.push("Status") }
  if has_day { columns.extend(["valid from", "valid until"]) }
  columns.insert(each(0, columns.size), " {heading} ")
  checked_day = if has_day { some(day("2027-01-07")) } else { none }
  problem = problem_in(() => { _ = read_permits(columns.join(","), checked_day) })

  if (not has_status and (stem == "status" or plain == "state"))
      or (not has_day and stem is "valid" | "expir") {
    expect problem is some((none, refused)) and refused.message().starts_with("\"{heading}\"")
  } else {
    expect problem is none
  }
}
