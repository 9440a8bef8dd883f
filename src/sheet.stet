// What the clerk's CSV files have in common: a header that names the columns, and rows of its
// width.
import csv
import unicode
import ./problem { Problem }

// Moves to the next row that isn't blank, or returns false if there's none.
pub fn next_row(edit reader: csv.Reader) -> Bool {
  proved require is_plain(reader)

  spec rows = filled_rows((old reader).remaining())
  claim is_plain(reader)
  claim if succeeds { result == (rows.size > 0) }
  claim if succeeds and result {
    are_cells(rows[0], reader.row) and rows[1..] == filled_rows(reader.remaining())
  }

  while reader.next() {
    invariant is_plain(reader) and filled_rows(reader.remaining()) == rows

    if not reader.row.all(cell => cell.is_blank()) { return true }
  }

  false
}

pub fn find_column(headings: [Text], name: Str, line: Int) -> Size {
  claim if succeeds {
    result < headings.size and is_heading(headings[result], name)
  }

  at = headings.find_where(heading => unicode.name_key(heading) == name)
    else fail Problem { line, message: "there's no column named {name}" }
  if headings[at + 1..].any(heading => unicode.name_key(heading) == name) {
    fail Problem { line, message: "two columns have the same name" }
  }

  at
}

pub fn check_width(row: [Text], width: Size, line: Int) {
  if row.size != width {
    fail Problem { line, message: "a row has a different number of cells than the header" }
  }
}

spec fn is_plain(reader: csv.Reader) -> Bool {
  reader.separator_byte() == ',' and not reader.is_exact()
}

pub spec fn rows_of(text: Str) -> [List<List<u8>>] { rows_on(text.lines()) }

// One row for each line that has a filled cell, whatever is on the other lines. The bytes of its
// cells are as the csv library's own specification gives them.
pub spec fn rows_on(lines: [Str]) -> [List<List<u8>>] {
  lines.map(line => csv.cells_of(line, ',')).filter(row => not is_blank(row))
}

// The bytes of each cell in each row that isn't blank, as the csv library's own specification gives
// them.
pub spec fn filled_rows(text: [u8]) -> [List<List<u8>>] {
  csv.table_of(text, ',').filter(row => not is_blank(row))
}

spec fn is_blank(row: [List<u8>]) -> Bool {
  every cell in row {
    every c in utf8_chars(cell) { is_blank_char(c) }
  }
}

// Is true if `value` is the row's cell in this column, without the spaces around it.
pub spec fn has_cell(header: [List<u8>], row: [List<u8>], column: Str, value: [u8]) -> Bool {
  any at in 0..min(header.size, row.size) {
    is_heading(header[at], column) and is_text(row[at]) and unicode.trim(row[at]) == value
  }
}

spec fn is_heading(typed: [u8], column: Str) -> Bool {
  opaque
  is_text(typed) and unicode.name_key(typed) == column
}

spec fn is_text(bytes: [u8]) -> Bool { bytes.size <= Size.max_items() and is_utf8(bytes) }

pub spec fn are_cells(row: [List<u8>], cells: [Text]) -> Bool {
  row.size == cells.size and every at, cell in cells { row[at] == cell }
}
