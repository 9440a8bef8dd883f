import csv

// A mistake in one of the clerk's files.
pub data Problem { line: Int, message: Text }

pub fn Problem.from_csv(error: csv.ParseError, line: Int) -> Problem {
  Problem { line, message: "{error.kind.message()}" }
}
