// Reads the layout that the clerk's lists of synonyms, nearby places and ignored words share: lines
// of entries with commas between them, and comments.
import csv
import unicode
import ./problem { Problem }
import ./words { Word }

// The words between two commas.
pub type Entry = List<Word>

// Gives `handle` the entries and the number of each line but a comment or a blank one. It's called
// before the next line is read, so that the earliest mistake is the one that's reported.
pub fn each_line(text: Str, handle: fn(take List<Entry>, Int) fails Problem) {
  for index, content in text.lines() {
    entries = entries_on(content, index + 1)
    if not entries.is_empty() { handle(entries, index + 1) }
  }
}

// A line of synonyms or of nearby places relates its entries, so it needs at least two.
pub fn check_group(entries: [Entry], line: Int) {
  if entries.size < 2 {
    fail Problem { line, message: "expected two or more entries, with commas between them" }
  }

  for entry in entries { check_has_words(entry, line) }
}

// `subject` is what the message calls the entry, such as "a synonym".
pub fn only_word(entry: Entry, subject: Str, line: Int) -> read Word {
  check_has_words(entry, line)
  if entry.size > 1 {
    phrase = entry.map(part => part.spelling).join(" ")
    fail Problem { line, message: "{subject} has to be one word, not \"{phrase}\"" }
  }

  entry[0]
}

fn check_has_words(entry: Entry, line: Int) {
  if entry.is_empty() {
    fail Problem { line, message: "an entry has no letters or digits" }
  }
}

// A comment or a blank line has no entries.
pub fn entries_on(content: Str, line: Int) -> List<Entry> {
  // What the clerk can't see, such as the byte-order mark of a file that was added to this one,
  // makes no difference to a comment.
  visible = unicode.split_where(content, c => unicode.is_default_ignorable(c)).join("")
  if is_comment(visible) or has_comment_mark(visible) {
    // A file whose lines end in CR alone is all one line here, and mustn't pass for a comment.
    if content.trim().has('\r') {
      fail Problem { line, message: "a CR isn't followed by an LF" }
    }

    if is_comment(visible) { return [] }

    // It can't just be cut off, since it could be part of a place's name.
    fail Problem { line, message: "a comment needs its own line" }
  }

  rows = csv.rows(content, ',') catch e { fail Problem.from_csv(e, line) }

  // A spreadsheet pads its short rows with empty cells.
  rows.flatten().filter(cell => not cell.is_blank()).map(cell => words.split(cell))
}

// A comment needs its space, since a line may begin with a place such as "#12 bus".
fn is_comment(line: Str) -> Bool { unicode.words(line).first() == "#" }

fn has_comment_mark(line: Str) -> Bool {
  var follows_hash = false
  for c in line.chars {
    if follows_hash and c.is_space() { return true }
    follows_hash = c == '#'
  }

  false
}
