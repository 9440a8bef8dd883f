// Reads the CSV files of found items and of claims.
import time
import unicode
import ./problem { Problem }
import ./sheet { are_cells, find_column, has_cell, next_row, rows_of }
import ./words { Word }

// A found item or a claim. The texts are as they were typed.
pub data Record {
  id: Text,
  description: Text,
  description_words: List<Word>,
  place: Text,
  place_words: List<Word>,
  date: time.Date,
}

pub spec fn Record.has_its_own_words(self) -> Bool {
  words.split(@description) returns _
    and words.split(@place) returns _
    and @description_words == words.split(@description)
    and @place_words == words.split(@place)
}

// The date columns differ so that the two files can't be swapped, which would reverse the rule
// about dates.
pub table Source | date_column: Str {
  items          | "found_on"
  claims         | "lost_on"
}

// Fails at the first bad row. Skipping one could hide the item that makes a claim a close call.
pub fn read(text: Str, source: Source) -> List<Record> {
  // No record is left out, added or changed.
  claim if succeeds {
    rows_of(text) is [header, ..] and are_records_of(result, header, rows_of(text)[1..], source)
  }

  claim if succeeds {
    every record in result { record.has_its_own_words() }
  }

  // A year such as 0027 would hide an item from its owner, and 9999 would offer it to anyone.
  claim if succeeds {
    every record in result { 2000 <= record.date.year <= 2099 }
  }

  // An id names just one record.
  claim if succeeds { result.all_distinct(record => record.id) }

  var reader = sheet.Reader.new(text)
  if not next_row(edit reader) {
    fail Problem { line: 1, message: "there's no column named id" }
  }

  columns = read_header(reader.row, source, reader.line)
  var records = List<Record>(), lines_by_id = Map<Text, Int>()
  spec header = rows_of(text)[0]
  spec var done = rows_of(text)[..0]
  while next_row(edit reader) {
    // The rows that are done and those that remain are the whole file.
    invariant done + reader.remaining() == rows_of(text)[1..]

    // Each row that's done has its record.
    invariant are_records_of(records, header, done, source)
    invariant every record in records { lines_by_id.has(record.id) and record.has_its_own_words() }

    spec row = rows_of(text)[1 + done.size]
    spec done = done + [row]
    prove are_cells(row, reader.row)

    record = read_record(reader.row, columns, reader.line)
    if lines_by_id.get(record.id) is some(earlier) {
      fail Problem { line: reader.line, message: "the id {record.id} is also on line {earlier}" }
    }

    lines_by_id[record.id] = reader.line
    prove is_record_of(record, header, row, source)
    records.push(record)
  }

  records
}

// How many columns the header has, and the positions of those that are read.
data Columns { count: Size, id: Size, description: Size, place: Size, date: Size }

fn read_header(headings: [Text], source: Source, line: Int) -> Columns {
  Columns {
    count: headings.size,
    id: find_column(headings, "id", line),
    description: find_column(headings, "description", line),
    place: find_column(headings, "place", line),
    date: find_column(headings, source.date_column, line),
  }
}

fn read_record(row: [Text], columns: Columns, line: Int) -> Record {
  sheet.check_width(row, columns.count, line)

  id = unicode.trim(row[columns.id])
  if id.is_empty() { fail Problem { line, message: "the id is blank" } }

  description = unicode.trim(row[columns.description])
  description_words = words.split(description)
  if description_words.is_empty() {
    fail Problem { line, message: "the description has no words" }
  }

  typed_date = unicode.trim(row[columns.date])
  date = time.Date.parse(typed_date)
    else fail Problem { line, message: "expected a date as YYYY-MM-DD, not \"{typed_date}\"" }
  if not is_plausible(date) {
    fail Problem { line, message: "expected a date from 2000-01-01 to 2099-12-31, not \"{date}\"" }
  }

  place = unicode.trim(row[columns.place])
  Record { id, description, description_words, place, place_words: words.split(place), date }
}

fn is_plausible(date: time.Date) -> Bool { 2000 <= date.year <= 2099 }

// Is true if each row has its record, in the same order.
spec fn are_records_of(
  records: [Record],
  header: [List<u8>],
  rows: [List<List<u8>>],
  source: Source,
) -> Bool {
  records.size == rows.size
    and every at, record in records { is_record_of(record, header, rows[at], source) }
}

spec fn is_record_of(record: Record, header: [List<u8>], row: [List<u8>], source: Source) -> Bool {
  opaque
  has_cell(header, row, "id", record.id)
    and has_cell(header, row, "description", record.description)
    and has_cell(header, row, "place", record.place)
    and has_cell(header, row, source.date_column, time.date_text(record.date))
}
