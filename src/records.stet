// Reads the CSV files of found items and of claims.
import csv
import time
import unicode
import ./problem { Problem }
import ./words { Word }

// A found item or a claim. The texts are as they were typed.
pub data Record {
  id: Text,
  description: Text,
  description_words: List<Word>,
  place: Text,
  place_words: List<Word>,
  date: time.Date,
}

// The date columns differ so that the two files can't be swapped, which would reverse the rule
// about dates.
pub table Source | date_column: Str {
  items          | "found_on"
  claims         | "lost_on"
}

// Fails at the first bad row. Skipping one could hide the item that makes a claim a close call.
pub fn read(text: Str, source: Source) -> List<Record> {
  read_rows(text, source) catch csv.ParseError(e) { fail Problem.from_csv(e, e.line) }
}

fn read_rows(text: Str, source: Source) -> List<Record> {
  var reader = csv.named_reader(text, ',')
  reader.rename_columns(name => unicode.name_key(name))
  for column in ["id", "description", "place", source.date_column] {
    if not reader.names.has(column) {
      fail Problem { line: 1, message: "there's no column named {column}" }
    }
  }

  var records = List<Record>(), lines_by_id = Map<Text, Int>()
  while reader.next() {
    if reader.row.all(cell => cell.is_blank()) { continue }

    record = read_record(reader, source)
    if lines_by_id.get(record.id) is some(earlier) {
      fail Problem { line: reader.line, message: "the id {record.id} is also on line {earlier}" }
    }

    lines_by_id[record.id] = reader.line
    records.push(record)
  }

  records
}

fn read_record(reader: csv.Reader, source: Source) -> Record {
  line = reader.line
  id = cell(reader, "id")
  if id.is_empty() { fail Problem { line, message: "the id is blank" } }

  description = cell(reader, "description")
  description_words = words.split(description)
  if description_words.is_empty() {
    fail Problem { line, message: "the description has no words" }
  }

  typed_date = cell(reader, source.date_column)
  date = time.Date.parse(typed_date)
    else fail Problem { line, message: "expected a date as YYYY-MM-DD, not \"{typed_date}\"" }

  place = cell(reader, "place")
  Record { id, description, description_words, place, place_words: words.split(place), date }
}

fn cell(reader: csv.Reader, column: Str) -> Text {
  unicode.trim(reader.get(column) else panic("the header has been checked"))
}
