// What can be wrong with a file, and how each problem is explained. A row that can't be understood
// is always one, since skipping it could let a task pass.
import csv
import time { Date }
import ./sheet { Row }

// `line` is none for a problem with the whole file.
pub data Invalid { line: Int?, problem: Problem }

pub type Problem =
  | bad_csv(csv.ErrorKind)
  | joined_rows
  | no_column(Text)
  | headings_again
  | stray_text(Text)
  | blank(column: Text)
  | several_names(column: Text)
  | phrase_without_words(Text)
  | several_phrases(Text)
  | pattern_phrase(Text)
  | several_types(Text)
  | blank_type_name(Text)
  | name_taken(name: Text, earlier_type: Text)
  | two_types(id: Text, earlier_type: Text)
  | no_date_columns(List<Text>)
  | no_day
  | unread_status(heading: Text)
  | unread_date(heading: Text)
  | bad_date(Text)
  | ends_before_start(first: Date, last: Date)
  | no_phrases
  | too_many_phrases

pub fn Problem.message(self) -> Text {
  match self {
    :bad_csv(kind) => "{kind.message()}"
    :joined_rows => "a stray quote may have joined rows; if the cell is meant, put it on one line"
    :no_column(column) => "there's no \"{column}\" column"
    :headings_again => "the headings are repeated here, but a file has only one list"
    :stray_text(typed) => "\"{typed}\" has no heading, so it wouldn't be checked"
    :blank(column) => "\"{column}\" is blank"
    :several_names(column) => "\"{column}\" takes one name, not a list"
    :phrase_without_words(phrase) => "the phrase \"{phrase}\" has no words"
    :several_phrases(phrase) =>
      "\"{phrase}\" looks like a list; put ; between phrases, or a space between words"
    :pattern_phrase(phrase) =>
      "\"{phrase}\" looks like a pattern; list each form, with ; between them"
    :several_types(permit_type) => "\"{permit_type}\" looks like a list; put ; between types"
    :blank_type_name(permit_type) => "\"{permit_type}\" needs a name on each side of every ="
    :name_taken(name, earlier_type) =>
      "\"{name}\" is already a name of {earlier_type}, and one name can't stand for two types"
    :two_types(id, earlier_type) =>
      "permit {id} is already listed as {earlier_type}, and a permit has only one type"
    :no_date_columns(columns) =>
      "there's no \"{columns.join("\" or \"")}\" column, which --date needs"
    :no_day => "the permits have dates, so give --date with the day to check them for"
    :unread_status(heading) => "\"{heading}\" looks like the status column; head it \"status\", "
      + "or if it holds something else, reword it"
    :unread_date(heading) =>
      "\"{heading}\" looks like a date column; head the dates \"valid from\" and \"valid until\" "
        + "and give --date, or if it holds something else, reword it"
    :bad_date(typed) => "\"{typed}\" isn't a real day written as YYYY-MM-DD"
    :ends_before_start(first, last) => "the row ends on {last}, before it starts on {first}"
    :no_phrases => "there are no hazard phrases, so every task would pass"
    :too_many_phrases => "there are too many phrases to search for"
  }
}

pub fn bad_row(row: Row, take problem: Problem) -> Invalid { Invalid { line: row.line, problem } }
