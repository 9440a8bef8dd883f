// Reads the words that the clerk says tell this office nothing about an object.
import ./lists
import ./words { Word }

pub fn read(text: Str) -> List<Word> {
  // Every entry is one word, and is ignored.
  claim if succeeds {
    every index, content in text.lines() {
      lists.entries_on(content, index + 1) returns entries
        and every entry in entries { entry is [word] and result.has(word) }
    }
  }

  // No other word is.
  claim if succeeds {
    every word in result {
      any index, content in text.lines() {
        lists.entries_on(content, index + 1) returns entries
          and any entry in entries { entry == [word] }
      }
    }
  }

  var ignored = List<Word>()
  lists.each_line(text, (entries, line) => {
    invariant every index in 0..line - 1 {
      lists.entries_on(text.lines()[index], index + 1) returns earlier
        and every entry in earlier { entry is [word] and ignored.has(word) }
    }

    for entry in entries { ignored.push(lists.only_word(entry, "an entry", line)) }
  })

  ignored
}
