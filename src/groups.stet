// Reads the layout that the clerk's lists share: entries with commas between them. For synonyms and
// nearby places, each line is a group of two or more.
import csv
import unicode
import ./problem { Problem }
import ./words { Word }

pub data Group { line: Int, entries: List<List<Word>> }

pub fn read(text: Str) -> List<Group> {
  var groups = List<Group>()
  for index, content in text.lines() {
    if group_on(content, index + 1) is some(group) { groups.push(group) }
  }

  groups
}

// Returns none for a comment or a blank line.
pub fn group_on(content: Str, line: Int) -> Group? {
  entries = entries_on(content, line)
  if entries.is_empty() { return none }
  if entries.size == 1 {
    fail Problem { line, message: "expected two or more entries, with commas between them" }
  }

  for entry in entries { check_has_words(entry, line) }

  Group { line, entries }
}

// Returns the words of each entry on one line of a list. A comment or a blank line has no entries.
pub fn entries_on(content: Str, line: Int) -> List<List<Word>> {
  // What the clerk can't see, such as the byte-order mark of a file that was added to this one,
  // makes no difference to a comment.
  visible = unicode.split_where(content, c => unicode.is_default_ignorable(c)).join("")
  if is_comment(visible) or has_comment_mark(visible) {
    // A file whose lines end in CR alone is all one line here, and mustn't pass for a comment.
    if content.trim().has('\r') {
      fail Problem { line, message: "a CR isn't followed by an LF" }
    }

    if is_comment(visible) { return [] }

    // It can't just be cut off, since it could be part of a place's name.
    fail Problem { line, message: "a comment needs its own line" }
  }

  rows = csv.rows(content, ',') catch e { fail Problem.from_csv(e, line) }

  // A spreadsheet pads its short rows with empty cells.
  rows.flatten().filter(cell => not cell.is_blank()).map(cell => words.split(cell))
}

pub fn check_has_words(entry: [Word], line: Int) {
  if entry.is_empty() {
    fail Problem { line, message: "an entry has no letters or digits" }
  }
}

// A comment needs its space, since a line may begin with a place such as "#12 bus".
fn is_comment(line: Str) -> Bool { unicode.words(line).first() == "#" }

fn has_comment_mark(line: Str) -> Bool {
  var follows_hash = false
  for c in line.chars {
    if follows_hash and c.is_space() { return true }
    follows_hash = c == '#'
  }

  false
}
