// The words that mean the same thing: those that the clerk lists, and gray and grey, which always
// do.
import ./lists { Entry }
import ./words { Word }

// Maps each listed stem to its meaning, which is the one stem that stands for its whole group.
pub type Synonyms { meanings: Map<Text, Text> }
  claim every _, meaning in @meanings { @meanings.has(meaning) }

  // These are one color, whatever the clerk lists.
  claim @meaning("gray") == @meaning("grey")

// What's known before the clerk lists anything: grey is another spelling of gray.
fn Synonyms.built_in() -> Synonyms {
  Synonyms { meanings: Map.of(["gray", "grey"], spelling => (spelling, "gray")) }
}

// Groups that share a stem become one. Otherwise that stem would have two meanings, and swapping it
// for a synonym could change a ranking.
pub fn Synonyms.of(groups: [List<Text>]) -> Synonyms {
  claim every group in groups {
    every stem in group { result.meaning(stem) == result.meaning(group[0]) }
  }

  // Nothing else is joined. However the stems are divided in two without dividing a group, or gray
  // from grey, each stem's meaning is on its own side.
  claim every side: Set<Text> {
    if divides_no_group(side, groups) and side.has("gray") == side.has("grey") {
      result.stays_within(side)
    }
  }

  var synonyms = Synonyms.built_in()
  for group in groups {
    for stem in group { synonyms.join(group[0], stem) }
  }

  synonyms
}

spec fn divides_no_group(side: Set<Text>, groups: [List<Text>]) -> Bool {
  every group in groups {
    every stem in group { side.has(stem) == side.has(group[0]) }
  }
}

spec fn Synonyms.stays_within(self, side: Set<Text>) -> Bool {
  every stem: Text { side.has(@meaning(stem)) == side.has(stem) }
}

// A stem that isn't listed means itself.
pub fn Synonyms.meaning(self, stem: Str) -> Text { @meanings.get(stem) else stem }

pub fn Synonyms.meanings_of(self, words: [Word]) -> List<Text> {
  // No word is dropped, and only its stem decides what it means.
  claim result.size == words.size and every at, word in words { result[at] == @meaning(word.stem) }

  words.map(word => @meaning(word.stem))
}

pub fn Synonyms.is_listed(self, stem: Str) -> Bool { @meanings.has(stem) }

fn Synonyms.join(edit self, first: Str, second: Str) {
  // All that meant the same as `second` now means the same as `first`, and nothing else changes.
  claim every stem: Text {
    @meaning(stem)
      == if (old self).meaning(stem) == (old self).meaning(second) {
        (old self).meaning(first)
      } else {
        (old self).meaning(stem)
      }
  }

  kept = @meaning(first)
  dropped = @meaning(second)
  if kept != dropped and @meanings.has(dropped) {
    for _, edit meaning in @meanings {
      if meaning == dropped { meaning = kept }
    }
  }

  @meanings[first] = kept
  @meanings[second] = kept
}

pub fn read(text: Str) -> Synonyms {
  // No line has just one entry. Every entry is one word, which means the same as the first on its
  // line.
  claim if succeeds {
    every index, content in text.lines() {
      lists.entries_on(content, index + 1) returns entries
        and entries.size != 1
        and every entry in entries {
          entry is [word]
            and entries[0] is [first]
            and result.meaning(word.stem) == result.meaning(first.stem)
        }
    }
  }

  var groups = List<List<Text>>()
  lists.each_line(text, (entries, line) => {
    invariant every index in 0..line - 1 {
      lists.entries_on(text.lines()[index], index + 1) returns earlier
        and earlier.size != 1
        and (earlier.is_empty() or any group in groups { are_stems_of(group, earlier) })
    }

    lists.check_group(entries, line)
    groups.push(stems_of(entries, line))
  })

  Synonyms.of(groups)
}

fn stems_of(entries: [Entry], line: Int) -> List<Text> {
  claim if succeeds { are_stems_of(result, entries) }

  entries.map(entry => lists.only_word(entry, "a synonym", line).stem)
}

spec fn are_stems_of(stems: [Text], entries: [Entry]) -> Bool {
  stems.size == entries.size
    and every at, entry in entries { entry is [word] and word.stem == stems[at] }
}
