// Splits what people type into words that can be compared.
import unicode

// `spelling` is for showing, and `stem` is for comparing: "keys" and "key" have the same stem.
pub data Word { spelling: Text, stem: Text }

// Returns the words of `text` in order, without their case, accents or punctuation.
pub fn split(text: Str) -> List<Word> {
  var words = List<Word>()
  plain = simplify(text)
  for part in unicode.split_where(plain, c => not is_in_word(c)) {
    spelling = part.trim_chars("'")
    if not spelling.is_empty() { words.push(Word { spelling, stem: stem_of(spelling) }) }
  }

  words
}

// Drops case, accents and invisible characters, and makes curly apostrophes straight.
fn simplify(text: Str) -> Text {
  var plain = ""
  decomposed = unicode.nfkd(unicode.fold_full(unicode.nfkd(text)))
  for c in decomposed.chars {
    is_accent = c is '\u{300}'..='\u{36f}'
    if is_accent or unicode.is_default_ignorable(c) { continue }
    plain.push_char(if c == '’' { '\'' } else { c })
  }

  unicode.nfc(plain)
}

fn is_in_word(c: Char) -> Bool {
  // Many scripts write their vowels as marks.
  is_mark = unicode.category(c).label.starts_with("M")
  unicode.is_letter(c) or unicode.is_digit(c) or is_mark or c == '\''
}

// Gives a regular English plural or possessive the same stem as its noun. A stem needn't be a word,
// so "hoodie" and "hoodies" both become "hoody", and "glasses" stays apart from "glass".
pub fn stem_of(spelling: Str) -> Text {
  noun = spelling.trim_suffix("'s").replace("'", "")
  if noun.size <= 3 or noun.ends_with("ss") { return noun }

  singular = noun.trim_suffix("s")
  if singular.size > 3 and singular.strip_suffix("ie") is some(start) { return "{start}y" }
  if ["che", "she", "xe"].any(ending => singular.ends_with(ending)) and singular.size > 3 {
    return singular.trim_suffix("e")
  }

  singular
}
