// Two stray quotes, such as ditto marks, make one valid CSV cell of everything between them. These
// checks tell such a cell from one that really has several lines.
import time
import unicode
import ./problem { Problem }

const joined = "a quote joins this row to the next, so one of them would be lost"

// A header can have any width, so all that shows a row in it is the row's date.
pub fn check_header(headings: [Text], line: Int) {
  text = headings.join(",")
  if text.has('\n') and text.replace("\n", ",").split(',').any(part => is_date(part)) {
    fail Problem { line, message: joined }
  }
}

// `date_at` is the position of the date's column.
pub fn check_row(row: [Text], date_at: Size, line: Int) {
  require date_at < row.size

  for at, cell in row {
    if joins_rows(cell, at, date_at, row.size) { fail Problem { line, message: joined } }
  }
}

// Is true if the cell in column `at` holds the end of one row and the start of another. A long
// description has commas too, so there also has to be a date in the right place.
fn joins_rows(cell: Str, at: Size, date_at: Size, width: Size) -> Bool {
  (_, some(last_line)) = cell.cut_last('\n') else return false
  row_end = cell.cut('\n').0.split(',').list()
  row_start = last_line.split(',').list()
  if row_end.size < width - at or row_start.size <= at { return false }

  is_date(if date_at > at { row_end[row_end.size - (width - date_at)] } else { row_start[date_at] })
}

fn is_date(text: Str) -> Bool { time.Date.parse(unicode.trim(text)) is not none }
