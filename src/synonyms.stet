// The words that the clerk says mean the same thing.
import ./groups
import ./problem { Problem }
import ./words { Word }

// Maps each listed stem to its meaning, which is the one stem that stands for its whole group.
pub type Synonyms { meanings: Map<Text, Text> }
  claim every _, meaning in @meanings { @meanings.has(meaning) }

  // These are one color, whatever the clerk lists.
  claim @meaning("gray") == @meaning("grey")

// Groups that share a stem become one. Otherwise that stem would have two meanings, and swapping it
// for a synonym could change a ranking.
pub fn Synonyms.of(groups: [List<Text>]) -> Synonyms {
  claim every group in groups {
    every stem in group { result.meaning(stem) == result.meaning(group[0]) }
  }

  // Nothing else is joined. However the stems are divided in two without dividing a group, or gray
  // from grey, each stem's meaning is on its own side.
  claim every side: Set<Text> {
    if divides_no_group(side, groups) and side.has("gray") == side.has("grey") {
      result.stays_within(side)
    }
  }

  var synonyms = Synonyms { meanings: Map.of_pairs([("gray", "gray"), ("grey", "gray")]) }
  for group in groups {
    for stem in group { synonyms.join(group[0], stem) }
  }

  synonyms
}

spec fn divides_no_group(side: Set<Text>, groups: [List<Text>]) -> Bool {
  every group in groups {
    every stem in group { side.has(stem) == side.has(group[0]) }
  }
}

spec fn Synonyms.stays_within(self, side: Set<Text>) -> Bool {
  every stem: Text { side.has(@meaning(stem)) == side.has(stem) }
}

// A stem that isn't listed means itself.
pub fn Synonyms.meaning(self, stem: Str) -> Text { @meanings.get(stem) else stem }

pub fn Synonyms.meanings_of(self, words: [Word]) -> List<Text> {
  // No word is dropped, and only its stem decides what it means.
  claim result.size == words.size and every at, word in words { result[at] == @meaning(word.stem) }

  words.map(word => @meaning(word.stem))
}

pub fn Synonyms.is_listed(self, stem: Str) -> Bool { @meanings.has(stem) }

fn Synonyms.join(edit self, first: Str, second: Str) {
  // All that meant the same as `second` now means the same as `first`, and nothing else changes.
  claim every stem: Text {
    @meaning(stem)
      == if (old self).meaning(stem) == (old self).meaning(second) {
        (old self).meaning(first)
      } else {
        (old self).meaning(stem)
      }
  }

  kept = @meaning(first)
  dropped = @meaning(second)
  if kept != dropped and @meanings.has(dropped) {
    for _, edit meaning in @meanings {
      if meaning == dropped { meaning = kept }
    }
  }

  @meanings[first] = kept
  @meanings[second] = kept
}

pub fn read(text: Str) -> Synonyms {
  // Every entry is one word, which means the same as the first on its line.
  claim if succeeds {
    every index, content in text.lines() {
      groups.group_on(content, index + 1) returns found
        and if found is some(group) {
          every entry in group.entries {
            entry is [word]
              and group.entries[0] is [first]
              and result.meaning(word.stem) == result.meaning(first.stem)
          }
        }
    }
  }

  // Each line has all its checks before the next is read, so that the first mistake is reported.
  var listed = List<List<Text>>()
  for index, content in text.lines() {
    invariant every earlier in 0..index {
      groups.group_on(text.lines()[earlier], earlier + 1) returns found
        and if found is some(group) {
          any stems in listed { are_stems_of(stems, group) }
        }
    }

    if groups.group_on(content, index + 1) is some(group) { listed.push(stems_of(group)) }
  }

  Synonyms.of(listed)
}

fn stems_of(group: groups.Group) -> List<Text> {
  claim if succeeds { are_stems_of(result, group) }

  group.entries.map(entry => {
    [word] = entry else {
      phrase = entry.map(part => part.spelling).join(" ")
      fail Problem { line: group.line, message: "a synonym has to be one word, not \"{phrase}\"" }
    }

    word.stem
  })
}

spec fn are_stems_of(stems: [Text], group: groups.Group) -> Bool {
  stems.size == group.entries.size
    and every at, entry in group.entries { entry is [word] and word.stem == stems[at] }
}
