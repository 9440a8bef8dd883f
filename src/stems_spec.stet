// The specification of stems, and the proofs that they join the plurals in README.md's table to
// their singulars and contractions to their first words, keep model numbers apart, and join no
// other words.
part of stems

// A plural of a form that's covered has the stem of its singular.
pub proof fn plurals_share_a_stem(plural: Str, singular: Str) {
  require is_plural_of(plural, singular) and not singular.has('\'')
  require not has_digit(singular) and not has_digit(plural)

  claim stem_of(plural) == stem_of(singular)

  prove bare_word(plural) == plural and bare_word(singular) == singular

  plurals_share_a_plain_stem(plural, singular)
}

// A contraction is the word that it begins with, even if that's a possessive or another
// contraction. No spelling is empty, or begins or ends with an apostrophe.
pub proof fn contractions_share_a_stem(contraction: Str, word: Str, ending: Str) {
  require ending is "'d" | "'ll" | "'m" | "'re" | "'ve"
  require contraction.bytes == word.bytes + ending.bytes
  require not word.is_empty() and word.trim_chars("'") == word

  claim stem_of(contraction) == stem_of(word)
}

// Two words have the same stem only if the table leads from each of them to one spelling.
pub proof fn other_words_stay_apart(one: Str, other: Str) {
  claim if stem_of(one) == stem_of(other) {
    leads_to(bare_word(one), stem_of(one)) and leads_to(bare_word(other), stem_of(one))
  }

  leads_to_its_stem(bare_word(one))

  // The other word comes to the same stem by a chain of its own.
  leads_to_its_stem(bare_word(other))
}

// A word with a digit, such as a model number, is the same as no other word but its possessive
// and its contractions.
pub proof fn model_numbers_stay_apart(model: Str, other: Str) {
  require bare_word(model).any(byte => byte.is_digit())

  claim (stem_of(model) == stem_of(other)) == (bare_word(model) == bare_word(other))

  // A word with no digit can't come to this stem by losing its ending.
  stems_gain_no_digit(bare_word(other))
}

// README.md's table, a row at a time. It's for words with no digit.
spec fn is_plural_of(plural: [u8], singular: [u8]) -> Bool {
  size = singular.size
  (size >= 3 and not singular.ends_with("s") and plural == singular + "s")
    or (size >= 3
      and (singular.ends_with("ch") or singular.ends_with("sh") or singular.ends_with("x"))
      and plural == singular + "es")
    or (size >= 3 and singular.ends_with("y") and plural == singular[..size - 1] + "ies")
    or (size >= 2
      and singular.ends_with("s")
      and plural == singular + "es"
      and not is_among(singular + "e", stems_in_se))
    or (size == 2
      and singular.all(byte => byte.is_letter())
      and plural == singular + "s"
      and not is_among(plural, words_in_s))
}

// Is true if `word` is a plural of `other`, or they have the same plural, as "hoodie" and "hoody"
// do.
spec fn is_form_of(word: [u8], other: [u8]) -> Bool {
  is_plural_of(word, other) or (is_plural_of(word + "s", word) and is_plural_of(word + "s", other))
}

// Is true if a chain of such forms goes from `word` to `stem`.
spec fn leads_to(word: [u8], stem: [u8]) -> Bool {
  decreases word.size

  if word == stem { return true }
  if word.size < 3 { return false }

  shorter = word[..word.size - 1]
  with_y = word[..word.size - 2] + "y"
  (is_form_of(word, shorter) and leads_to(shorter, stem))
    or (is_form_of(word, with_y) and leads_to(with_y, stem))
}

// What's left without the endings of possessives and contractions, or any other apostrophe.
spec fn bare_word(spelling: Str) -> [u8] { drop_endings(spelling).replace("'", "") }

spec fn drop_endings(spelling: Str) -> Str {
  decreases spelling.size

  word = spelling.trim_suffix("'s")
  if before_contraction(word) is some(start) { drop_endings(start) } else { word }
}

spec fn is_among(word: [u8], list: Str) -> Bool {
  opaque
  list.word_list().has(word)
}

// The rest restates `stem_of`, so that the lemmas needn't follow its loop.
spec fn plain_stem(bare: [u8]) -> [u8] { drop_e(drop_se(drop_s(bare))) }

spec fn drop_s(word: [u8]) -> [u8] {
  if not word.ends_with("s") or word.size < 3 { return word }

  rest = word[..word.size - 1]
  if rest.size == 2 {
    if rest.all(byte => byte.is_letter()) and not is_among(word, words_in_s) { rest } else { word }
  } else {
    if rest.ends_with("s") { word } else { rest }
  }
}

spec fn drop_se(word: [u8]) -> [u8] {
  decreases word.size

  if word.size < 3 or not word.ends_with("se") or is_among(word, stems_in_se) { return word }
  drop_se(drop_s(word[..word.size - 1]))
}

spec fn drop_e(word: [u8]) -> [u8] {
  if word.size < 4 { return word }
  if word.ends_with("ie") { return word[..word.size - 2] + "y" }
  if word.ends_with("che") or word.ends_with("she") or word.ends_with("xe") {
    word[..word.size - 1]
  } else {
    word
  }
}

proof fn plurals_share_a_plain_stem(plural: [u8], singular: [u8]) {
  require is_plural_of(plural, singular)

  claim plain_stem(plural) == plain_stem(singular)
}

proof fn leads_to_its_stem(bare: [u8]) {
  decreases bare.size

  claim leads_to(bare, plain_stem(bare))

  word = drop_s(bare)
  if drop_se(word) != word { leads_to_its_stem(word[..word.size - 1]) }
}

proof fn stems_gain_no_digit(bare: [u8]) {
  decreases bare.size

  claim if plain_stem(bare).any(byte => byte.is_digit()) { bare.any(byte => byte.is_digit()) }

  word = drop_s(bare)
  if drop_se(word) != word { stems_gain_no_digit(word[..word.size - 1]) }
}
