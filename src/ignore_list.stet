// Reads the words that the clerk says tell this office nothing about an object.
import ./groups
import ./problem { Problem }
import ./words { Word }

pub fn read(text: Str) -> List<Word> {
  var ignored = List<Word>()
  for index, content in text.lines() {
    line = index + 1
    for entry in groups.entries_on(content, line) { ignored.push(only_word(entry, line)) }
  }

  ignored
}

fn only_word(entry: [Word], line: Int) -> Word {
  groups.check_has_words(entry, line)
  [word] = entry else {
    phrase = entry.map(part => part.spelling).join(" ")
    fail Problem { line, message: "an entry has to be one word, not \"{phrase}\"" }
  }

  word
}
