// Two stray quotes, such as ditto marks, make one valid CSV cell of everything between them. These
// checks tell such a cell from one that really has several lines, by a *mark* that every row has,
// such as its date.
import ./problem { Problem }

const joined = "a quote joins this row to the next, so one of them would be lost"

// A header can have any width, so all that shows a row in it is a line with the row's mark.
pub fn check_header(headings: [Text], line: Int, has_mark: fn([Str]) -> Bool) {
  text = headings.join(",")
  if text.has('\n') and text.split('\n').any(part => has_mark(part.split(',').list())) {
    fail Problem { line, message: joined }
  }
}

// `mark_at` is the position of the mark's column.
pub fn check_row(row: [Text], mark_at: Size, line: Int, is_mark: fn(Str) -> Bool) {
  require mark_at < row.size

  for at, cell in row {
    if joins_rows(cell, at, mark_at, row.size, is_mark) { fail Problem { line, message: joined } }
  }
}

// Is true if the cell in column `at` holds the end of one row and the start of another. A long
// description has commas too, so there also has to be a mark in the right place.
fn joins_rows(cell: Str, at: Size, mark_at: Size, width: Size, is_mark: fn(Str) -> Bool) -> Bool {
  (_, some(last_line)) = cell.cut_last('\n') else return false
  row_end = cell.cut('\n').0.split(',').list()
  row_start = last_line.split(',').list()
  if row_end.size < width - at or row_start.size <= at { return false }

  is_mark(if mark_at > at { row_end[row_end.size - (width - mark_at)] } else { row_start[mark_at] })
}
