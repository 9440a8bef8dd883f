// Finds the stem that a word shares with its plurals, possessives and contractions. The spec
// functions that its claims name are in stems_spec.stet.
part stems_spec

import unicode

// These aren't the plurals of their first two letters.
const words_in_s = "ass bus gas has his its mrs was yes"

// These keep their ending, or "case" would be the same word as "CA", and "prose" as "pro". "glasse"
// is the stem of "glasses".
const stems_in_se = "base bose browse case chaise cleanse copse corpse dose ease else erase expose "
  + "fuse glasse goose hose jose lapse loose lose moose muse nose pose prose rise rose ruse tease "
  + "tense these use vase vise wise"

// Gives a regular English plural, a possessive or a contraction the same stem as the word that it's
// made from. A stem needn't be a word, so "hoodie" and "hoodies" both become "hoody", and "lens"
// and "lenses" both become "len".
pub fn stem_of(spelling: Str) -> Text {
  claim result
    == if has_digit(bare_word(spelling)) {
      bare_word(spelling)
    } else {
      plain_stem(bare_word(spelling))
    }

  bare = without_endings(spelling).replace("'", "")
  if has_digit(bare) { return bare }

  var stem = without_plural_s(bare)

  // Spelling can't tell "lenses" from "purses", so "purse" loses its ending as "lens" does.
  while stem.size > 2 and stem.ends_with("se") and not stems_in_se.words().has(stem) {
    invariant drop_se(stem) == drop_se(drop_s(bare))

    stem = without_plural_s(stem.trim_suffix("e"))
  }

  if stem.size > 3 and stem.strip_suffix("ie") is some(start) { return "{start}y" }
  if ["che", "she", "xe"].any(ending => stem.ends_with(ending)) and stem.size > 3 {
    return stem.trim_suffix("e")
  }

  stem
}

// Drops the endings of possessives and contractions, so that "I'd" isn't taken for "ID".
fn without_endings(spelling: Str) -> Str {
  claim result == drop_endings(spelling)

  // An 's may follow a contraction, as in "I'd's", so each turn looks behind one.
  var word = spelling
  while before_contraction(word.trim_suffix("'s")) is some(start) {
    invariant drop_endings(word) == drop_endings(spelling)

    word = start
  }

  // The loop only drops an 's that follows a contraction, which leaves the word's own possessive.
  word.trim_suffix("'s")
}

// Returns none if the word doesn't end in a contraction.
fn before_contraction(word: Str) -> Str? {
  start = word.strip_suffix("'d")
    else word.strip_suffix("'ll")
    else word.strip_suffix("'m")
    else word.strip_suffix("'re")
    else word.strip_suffix("'ve")
    else return none

  // A word that stands alone has lost any closing apostrophe by now, so it has to here too. In
  // "'Jo's''d", that apostrophe would otherwise hide the possessive.
  start.trim_chars("'")
}

// Such a word has no plural, since an "A10s" is a different phone from an "A10".
fn has_digit(word: Str) -> Bool {
  claim if word.bytes.any(byte => byte.is_digit()) { result }
  claim if result { word.bytes.any(byte => byte.is_digit() or byte > 127) }

  word.chars.any(c => unicode.is_digit(c))
}

// "IDs" is a plural, but "dress" and an iPhone's "XS" aren't.
fn without_plural_s(word: Str) -> Str {
  claim result == drop_s(word)

  rest = word.strip_suffix("s") else return word
  is_plural = if rest.size == 2 {
    rest.bytes.all(byte => byte.is_letter()) and not words_in_s.words().has(word)
  } else {
    rest.size > 2 and not rest.ends_with("s")
  }

  if is_plural { rest } else { word }
}
