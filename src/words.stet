// Splits what people type into words that can be compared.
part plurals

import text_search
import unicode

// `spelling` is for showing, and `stem` is for comparing: "keys" and "key" have the same stem.
pub data Word { spelling: Text, stem: Text }

// Returns the words of `text` in order, without their case, accents or punctuation. A currency sign
// is a word of its own.
pub fn split(text: Str) -> List<Word> { pieces(text).flat_map(piece => words_in(piece)) }

// Every ASCII character but a letter, a digit, an apostrophe or a dollar sign.
const separators = ascii_set_where(c => c is not 'a'..='z' | 'A'..='Z' | '0'..='9' | '\'' | '$')

// Each piece is read by itself, so replacing one can't change the words around it. Most have one
// word or none, but a currency sign or other punctuation, such as a dash, can leave several.
pub fn pieces(text: Str) -> List<Str> { text.split_in(separators) }

pub fn words_in(piece: Str) -> List<Word> {
  claim every word in result { word.stem == stem_of(word.spelling) }

  var words = List<Word>()
  plain = simplify(piece)
  for part in unicode.split_where(plain, c => not is_in_word(c)) {
    // This drops the accents that `simplify` can't take apart, as in "ø". It comes after the split,
    // since it would also turn some punctuation into apostrophes.
    folded = text_search.fold(part)
    spelling = folded.trim_chars("'")
    if not spelling.is_empty() { words.push(Word { spelling, stem: stem_of(spelling) }) }
  }

  words
}

// Drops case, accents and invisible characters, and makes curly apostrophes straight.
fn simplify(text: Str) -> Text {
  if text.is_ascii() and not text.has('$') { return text.lower_ascii() }

  decomposed = unicode.nfkd(unicode.fold_full(unicode.nfkd(with_signs_apart(text))))
  var plain = ""
  for c in decomposed.chars {
    is_accent = c is '\u{300}'..='\u{36f}'
    if is_accent or unicode.is_default_ignorable(c) { continue }
    plain.push_char(if c is '’' | 'ʼ' { '\'' } else { c })
  }

  unicode.nfc(plain)
}

// A sign that's kept, or is about to be spelled out, mustn't join a word: "£20" is two, and "9½"
// isn't "91/2". A trademark sign says nothing about an object, so it's dropped.
fn with_signs_apart(text: Str) -> Text {
  var apart = ""
  for c in text.chars {
    if c is '™' | '℠' {
      apart.push(' ')
    } else if is_sign(c) {
      apart.add(" {c} ")
    } else {
      apart.push_char(c)
    }
  }

  apart
}

fn is_sign(c: Char) -> Bool {
  is_fraction = c is '¼'..='¾' | '⅐'..='⅟' | '↉'

  // Chinese radicals are classed as symbols, but stand for letters in text that's copied from a
  // PDF.
  is_radical = c is '\u{2e9f}' | '\u{2ef3}' | '\u{2f00}'..='\u{2fd5}'
  is_fraction or (unicode.category(c).label.starts_with("S") and not is_radical)
}

fn is_in_word(c: Char) -> Bool {
  // Many scripts write their vowels as marks.
  is_mark = unicode.category(c).label.starts_with("M")
  is_currency = unicode.category(c) == :currency_symbol
  unicode.is_letter(c) or unicode.is_digit(c) or is_mark or is_currency or c == '\''
}

// These aren't the plurals of their first two letters.
const words_in_s = "ass bus gas has his its mrs was yes"

// These keep their ending, or "case" would be the same word as "CA", and "prose" as "pro". "glasse"
// is the stem of "glasses".
const stems_in_se = "base bose browse case chaise cleanse copse corpse dose ease else erase expose "
  + "fuse glasse goose hose jose lapse loose lose moose muse nose pose prose rise rose ruse tease "
  + "tense these use vase vise wise"

// Gives a regular English plural, a possessive or a contraction the same stem as its noun. A stem
// needn't be a word, so "hoodie" and "hoodies" both become "hoody", and "lens" and "lenses" both
// become "len".
pub fn stem_of(spelling: Str) -> Text {
  claim result
    == if has_digit(noun_in(spelling)) { noun_in(spelling) } else { plain_stem(noun_in(spelling)) }

  noun = without_endings(spelling).replace("'", "")
  if has_digit(noun) { return noun }

  var stem = without_plural_s(noun)

  // Spelling can't tell "lenses" from "purses", so "purse" loses its ending as "lens" does.
  while stem.size > 2 and stem.ends_with("se") and not stems_in_se.words().has(stem) {
    invariant drop_se(stem) == drop_se(drop_s(noun))

    stem = without_plural_s(stem.trim_suffix("e"))
  }

  if stem.size > 3 and stem.strip_suffix("ie") is some(start) { return "{start}y" }
  if ["che", "she", "xe"].any(ending => stem.ends_with(ending)) and stem.size > 3 {
    return stem.trim_suffix("e")
  }

  stem
}

// Drops the endings of possessives and contractions, so that "I'd" isn't taken for "ID".
fn without_endings(spelling: Str) -> Str {
  claim result == drop_endings(spelling)

  var word = spelling
  while before_contraction(word.trim_suffix("'s")) is some(start) {
    invariant drop_endings(word) == drop_endings(spelling)

    word = start
  }

  word.trim_suffix("'s")
}

fn before_contraction(word: Str) -> Str? {
  start = word.strip_suffix("'d")
    else word.strip_suffix("'ll")
    else word.strip_suffix("'m")
    else word.strip_suffix("'re")
    else word.strip_suffix("'ve")
    else return none
  start.trim_chars("'")
}

// Such a word has no plural, since an "A10s" is a different phone from an "A10".
fn has_digit(word: Str) -> Bool {
  claim if word.bytes.any(byte => byte.is_digit()) { result }
  claim if result { word.bytes.any(byte => byte.is_digit() or byte > 127) }

  word.chars.any(c => unicode.is_digit(c))
}

// "IDs" is a plural, but "dress" and an iPhone's "XS" aren't.
fn without_plural_s(word: Str) -> Str {
  claim result == drop_s(word)

  rest = word.strip_suffix("s") else return word
  is_plural = if rest.size == 2 {
    rest.bytes.all(byte => byte.is_letter()) and not words_in_s.words().has(word)
  } else {
    rest.size > 2 and not rest.ends_with("s")
  }

  if is_plural { rest } else { word }
}
