// What the clerk's CSV files have in common: a header that names the columns, and rows of its
// width, each on one line.
import csv
import unicode
import ./problem { Problem }

// Each line is parsed by itself. Otherwise two stray quotes, such as ditto marks, would make one
// valid cell of all the rows between them.
pub type Reader { lines: List<Str>, pub readonly line: Size, pub readonly row: List<Text> }
  claim @line <= @lines.size

pub fn Reader.new(text: Str) -> Reader {
  claim result.remaining() == rows_of(text)

  Reader { lines: text.lines(), line: 0, row: [] }
}

// Moves to the next row that isn't blank, or returns false if there's none.
pub fn next_row(edit reader: Reader) -> Bool {
  spec rows = (old reader).remaining()
  claim if succeeds { result == (rows.size > 0) }
  claim if succeeds and result {
    are_cells(rows[0], reader.row) and rows[1..] == reader.remaining()
  }

  while reader.line < reader.lines.size {
    invariant reader.remaining() == rows

    reader.row = cells_on(reader.lines[reader.line], reader.line + 1)
    reader.line += 1
    if not reader.row.all(cell => cell.is_blank()) { return true }
  }

  false
}

const one_line = "keep each row on one line, and look for a stray quote"

fn cells_on(content: Str, line: Int) -> List<Text> {
  claim if succeeds { are_cells(csv.cells_of(content, ','), result) }

  var parser = csv.reader_with_blank_lines(content, ',')
  has_row = parser.next() catch e {
    if e.kind is :unclosed_quote {
      fail Problem { line, message: "a quote isn't closed: {one_line}" }
    }

    fail Problem.from_csv(e, line)
  }

  if parser.row.any(cell => cell.has('\r')) {
    fail Problem { line, message: "a cell has a line break: {one_line}" }
  }

  if has_row { parser.row } else { [""] }
}

pub fn find_column(headings: [Text], name: Str, line: Int) -> Size {
  claim if succeeds {
    result < headings.size and is_heading(headings[result], name)
  }

  at = headings.find_where(heading => unicode.name_key(heading) == name)
    else fail Problem { line, message: "there's no column named {name}" }
  if headings[at + 1..].any(heading => unicode.name_key(heading) == name) {
    fail Problem { line, message: "two columns have the same name" }
  }

  at
}

pub fn check_width(row: [Text], width: Size, line: Int) {
  if row.size != width {
    fail Problem { line, message: "a row has a different number of cells than the header" }
  }
}

pub spec fn Reader.remaining(self) -> [List<List<u8>>] { rows_on(@lines[@line..]) }

pub spec fn rows_of(text: Str) -> [List<List<u8>>] { rows_on(text.lines()) }

// One row for each line that has a filled cell, whatever is on the other lines. The bytes of its
// cells are as the csv library's own specification gives them.
spec fn rows_on(lines: [Str]) -> [List<List<u8>>] {
  lines.map(line => csv.cells_of(line, ',')).filter(row => not is_blank(row))
}

spec fn is_blank(row: [List<u8>]) -> Bool {
  every cell in row {
    every c in utf8_chars(cell) { is_blank_char(c) }
  }
}

// Is true if `value` is the row's cell in this column, without the spaces around it.
pub spec fn has_cell(header: [List<u8>], row: [List<u8>], column: Str, value: [u8]) -> Bool {
  any at in 0..min(header.size, row.size) {
    is_heading(header[at], column) and is_text(row[at]) and unicode.trim(row[at]) == value
  }
}

spec fn is_heading(typed: [u8], column: Str) -> Bool {
  opaque
  is_text(typed) and unicode.name_key(typed) == column
}

spec fn is_text(bytes: [u8]) -> Bool { bytes.size <= Size.max_items() and is_utf8(bytes) }

pub spec fn are_cells(row: [List<u8>], cells: [Text]) -> Bool {
  row.size == cells.size and every at, cell in cells { row[at] == cell }
}
