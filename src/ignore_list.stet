// Reads the words that the clerk says tell this office nothing about an object.
import ./groups
import ./problem { Problem }
import ./words { Word }

pub fn read(text: Str) -> List<Word> {
  // Every entry is one word, and is ignored.
  claim if succeeds {
    every index, content in text.lines() {
      groups.entries_on(content, index + 1) returns entries
        and every entry in entries { entry is [word] and result.has(word) }
    }
  }

  // No other word is.
  claim if succeeds {
    every word in result {
      any index, content in text.lines() {
        groups.entries_on(content, index + 1) returns entries
          and any entry in entries { entry == [word] }
      }
    }
  }

  var ignored = List<Word>()
  for index, content in text.lines() {
    line = index + 1
    for entry in groups.entries_on(content, line) { ignored.push(only_word(entry, line)) }
  }

  ignored
}

fn only_word(entry: [Word], line: Int) -> Word {
  groups.check_has_words(entry, line)
  [word] = entry else {
    phrase = entry.map(part => part.spelling).join(" ")
    fail Problem { line, message: "an entry has to be one word, not \"{phrase}\"" }
  }

  word
}
