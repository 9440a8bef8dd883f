// Splits what people type into words that can be compared.
import text_search
import unicode
import ./stems { stem_of }

// `spelling` is for showing, and `stem` is for comparing: "keys" and "key" have the same stem.
pub data Word { spelling: Text, stem: Text }

// Returns the words of `text` in order, without their case, accents or punctuation. A currency sign
// is a word of its own.
pub fn split(text: Str) -> List<Word> { pieces(text).flat_map(piece => words_in(piece)) }

// Every ASCII character but a letter, a digit, an apostrophe or a dollar sign.
const separators = ascii_set_where(c => c is not 'a'..='z' | 'A'..='Z' | '0'..='9' | '\'' | '$')

// Each piece is read by itself, so replacing one can't change the words around it. Most have one
// word or none, but a currency sign or other punctuation, such as a dash, can leave several.
pub fn pieces(text: Str) -> List<Str> { text.split_in(separators) }

pub fn words_in(piece: Str) -> List<Word> {
  claim every word in result { word.stem == stem_of(word.spelling) }

  var words = List<Word>()
  plain = simplify(piece)
  for part in unicode.split_where(plain, c => not is_in_word(c)) {
    // This drops the accents that `simplify` can't take apart, as in "ø". It comes after the split,
    // since it would also turn some punctuation into apostrophes.
    folded = text_search.fold(part)
    spelling = folded.trim_chars("'")
    if not spelling.is_empty() { words.push(Word { spelling, stem: stem_of(spelling) }) }
  }

  words
}

// Drops case, accents and invisible characters, and makes curly apostrophes straight.
fn simplify(text: Str) -> Text {
  if text.is_ascii() and not text.has('$') { return text.lower_ascii() }

  decomposed = unicode.nfkd(unicode.fold_full(unicode.nfkd(with_signs_apart(text))))
  var plain = ""
  for c in decomposed.chars {
    is_accent = c is '\u{300}'..='\u{36f}'
    if is_accent or unicode.is_default_ignorable(c) { continue }
    plain.push_char(if c is '’' | 'ʼ' { '\'' } else { c })
  }

  unicode.nfc(plain)
}

// A sign that's kept, or is about to be spelled out, mustn't join a word: "£20" is two, and "9½"
// isn't "91/2". A trademark sign says nothing about an object, so it's dropped.
fn with_signs_apart(text: Str) -> Text {
  var apart = ""
  for c in text.chars {
    if c is '™' | '℠' {
      apart.push(' ')
    } else if is_sign(c) {
      apart.add(" {c} ")
    } else {
      apart.push_char(c)
    }
  }

  apart
}

fn is_sign(c: Char) -> Bool {
  is_fraction = c is '¼'..='¾' | '⅐'..='⅟' | '↉'

  // Chinese radicals are classed as symbols, but stand for letters in text that's copied from a
  // PDF.
  is_radical = c is '\u{2e9f}' | '\u{2ef3}' | '\u{2f00}'..='\u{2fd5}'
  is_fraction or (unicode.category(c).label.starts_with("S") and not is_radical)
}

fn is_in_word(c: Char) -> Bool {
  // Many scripts write their vowels as marks.
  is_mark = unicode.category(c).label.starts_with("M")
  is_currency = unicode.category(c) == :currency_symbol
  unicode.is_letter(c) or unicode.is_digit(c) or is_mark or is_currency or c == '\''
}
