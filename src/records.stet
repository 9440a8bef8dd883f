// Reads the CSV files of found items and of claims.
import csv
import time
import unicode
import ./problem { Problem }
import ./quotes
import ./words { Word }

// A found item or a claim. The texts are as they were typed.
pub data Record {
  id: Text,
  description: Text,
  description_words: List<Word>,
  place: Text,
  place_words: List<Word>,
  date: time.Date,
}

pub spec fn Record.has_its_own_words(self) -> Bool {
  words.split(@description) returns _
    and words.split(@place) returns _
    and @description_words == words.split(@description)
    and @place_words == words.split(@place)
}

// The date columns differ so that the two files can't be swapped, which would reverse the rule
// about dates.
pub table Source | date_column: Str {
  items          | "found_on"
  claims         | "lost_on"
}

// Fails at the first bad row. Skipping one could hide the item that makes a claim a close call.
pub fn read(text: Str, source: Source) -> List<Record> {
  // No record is left out, added or changed.
  claim if succeeds {
    rows_of(text) is [header, ..] and are_records_of(result, header, rows_of(text)[1..], source)
  }

  claim if succeeds {
    every record in result { record.has_its_own_words() }
  }

  // An id names just one record.
  claim if succeeds { result.all_distinct(record => record.id) }

  read_rows(text, source) catch csv.ParseError(e) { fail Problem.from_csv(e, e.line) }
}

fn read_rows(text: Str, source: Source) -> List<Record> {
  claim if succeeds {
    rows_of(text) is [header, ..] and are_records_of(result, header, rows_of(text)[1..], source)
  }

  claim if succeeds {
    every record in result { record.has_its_own_words() }
  }

  claim if succeeds { result.all_distinct(record => record.id) }

  var reader = read_header(text, source)
  var records = List<Record>(), lines_by_id = Map<Text, Int>()
  spec header = rows_of(text)[0]
  spec var done = rows_of(text)[..0]
  while reader.next() {
    invariant reader.separator_byte() == ',' and not reader.is_exact()
    invariant are_headings(header, reader.names)
    invariant done + csv.table_of(reader.remaining(), ',') == rows_of(text)[1..]
    invariant are_records_of(records, header, done, source)
    invariant every record in records { lines_by_id.has(record.id) and record.has_its_own_words() }
    invariant records.all_distinct(record => record.id)

    spec row = rows_of(text)[1 + done.size]
    spec done = done + [row]
    prove are_cells(row, reader.row)
    if reader.row.all(cell => cell.is_blank()) { continue }

    date_at = reader.names.find(source.date_column) else panic("the header has been checked")
    quotes.check_row(reader.row, date_at, reader.line)

    record = read_record(reader, source)
    if lines_by_id.get(record.id) is some(earlier) {
      fail Problem { line: reader.line, message: "the id {record.id} is also on line {earlier}" }
    }

    lines_by_id[record.id] = reader.line
    prove is_record_of(record, header, row, source)
    records.push(record)
  }

  records
}

// Returns a reader of the rows below the header.
fn read_header(text: Str, source: Source) -> csv.Reader {
  claim if succeeds { result.separator_byte() == ',' and not result.is_exact() }
  claim if succeeds {
    rows_of(text).size > 0 and are_headings(rows_of(text)[0], result.names)
  }

  claim if succeeds {
    rows_of(text).size > 0 and rows_of(text)[1..] == csv.table_of(result.remaining(), ',')
  }

  var reader = csv.named_reader(text, ',')
  proof csv.table_splits_at_first_record(reader.names, csv.without_bom(text, true), ',')
  quotes.check_header(reader.names, 1)

  reader.rename_columns(name => unicode.name_key(name))
  for column in ["id", "description", "place", source.date_column] {
    if not reader.names.has(column) {
      fail Problem { line: 1, message: "there's no column named {column}" }
    }
  }

  reader
}

fn read_record(reader: csv.Reader, source: Source) -> Record {
  line = reader.line
  id = cell(reader, "id")
  if id.is_empty() { fail Problem { line, message: "the id is blank" } }

  description = cell(reader, "description")
  description_words = words.split(description)
  if description_words.is_empty() {
    fail Problem { line, message: "the description has no words" }
  }

  typed_date = cell(reader, source.date_column)
  date = time.Date.parse(typed_date)
    else fail Problem { line, message: "expected a date as YYYY-MM-DD, not \"{typed_date}\"" }

  place = cell(reader, "place")
  Record { id, description, description_words, place, place_words: words.split(place), date }
}

fn cell(reader: csv.Reader, column: Str) -> Text {
  unicode.trim(reader.get(column) else panic("the header has been checked"))
}

// The bytes of each cell in each row, as the csv library's own specification gives them.
spec fn rows_of(text: Str) -> [List<List<u8>>] { csv.table_of(csv.without_bom(text, true), ',') }

// Is true if each row that isn't blank has its record, in the same order.
spec fn are_records_of(
  records: [Record],
  header: [List<u8>],
  rows: [List<List<u8>>],
  source: Source,
) -> Bool {
  filled = rows.filter(row => not is_blank(row))
  records.size == filled.size
    and every at, record in records { is_record_of(record, header, filled[at], source) }
}

spec fn is_blank(row: [List<u8>]) -> Bool {
  every cell in row {
    every c in utf8_chars(cell) { is_blank_char(c) }
  }
}

spec fn is_record_of(record: Record, header: [List<u8>], row: [List<u8>], source: Source) -> Bool {
  opaque
  has_cell(header, row, "id", record.id)
    and has_cell(header, row, "description", record.description)
    and has_cell(header, row, "place", record.place)
    and has_cell(header, row, source.date_column, time.date_text(record.date))
}

// Is true if `value` is the row's cell in this column, without the spaces around it.
spec fn has_cell(header: [List<u8>], row: [List<u8>], column: Str, value: [u8]) -> Bool {
  any at in 0..min(header.size, row.size) {
    is_heading(header[at], column) and is_text(row[at]) and unicode.trim(row[at]) == value
  }
}

spec fn is_heading(typed: [u8], column: Str) -> Bool {
  opaque
  is_text(typed) and unicode.name_key(typed) == column
}

spec fn is_text(bytes: [u8]) -> Bool { bytes.size <= Size.max_items() and is_utf8(bytes) }

spec fn are_headings(header: [List<u8>], columns: [Text]) -> Bool {
  header.size == columns.size and every at, column in columns { is_heading(header[at], column) }
}

spec fn are_cells(row: [List<u8>], cells: [Text]) -> Bool {
  row.size == cells.size and every at, cell in cells { row[at] == cell }
}
