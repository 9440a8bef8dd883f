fn spellings(text: Str) -> Text { split(text).map(word => word.spelling).join(" ") }

test "case, accents and punctuation are dropped" {
  expect spellings("  Dark-BLUE backpack, (size 42)!") == "dark blue backpack size 42"
  expect spellings("Café Cafe\u{301} STRAẞE") == "cafe cafe strasse"
  expect spellings("a 'red' child’s um\u{ad}brella") == "a red child's umbrella"
  expect spellings(" -- ' ") == ""
}

test "a stroke through a letter, or a missing dot, is dropped as an accent is" {
  expect spellings("Łódź Nørreport Đà Kadıköy KADIKÖY") == "lodz norreport da kadikoy kadikoy"
}

// A mark that stuck to a word would hide it from the list of synonyms.
test "every space and punctuation mark but an apostrophe ends a word" {
  ranges = unicode.category_ranges(each("P", "Z")) else panic("both are categories")
  for range in ranges.chunks(2) {
    for code in range[0]..=range[1] {
      mark = Char.of(u32(code)) else panic("no mark is a surrogate")
      expected = if mark is '\'' | '’' | '＇' { "bag'hat" } else { "bag hat" }
      expect spellings("bag{mark}hat") == expected
    }
  }
}

test "a trademark sign isn't part of its word" {
  expect spellings("Thermos{each("™", "℠", "®", "©")} flask") == "thermos flask"
}

test "a symbol or a fraction isn't part of the word beside it" {
  expect spellings("backpackⓇ") == "backpack r"
  expect spellings("Chanel №5") == spellings("Chanel No. 5")
  expect spellings("size 9½") == spellings("size 9 1/2")
}

test "no symbol or fraction changes the words on either side of it" {
  ranges = unicode.category_ranges("S") else panic("it's a category")
  fractions = [0xbc, 0xbe, 0x2150, 0x215f, 0x2189, 0x2189]
  for range in (ranges + fractions).chunks(2) {
    for code in range[0]..=range[1] {
      sign = Char.of(u32(code)) else panic("no symbol is a surrogate")
      spelled = spellings("bag{sign}hat")
      letter = unicode.nfkc("{sign}")
      if unicode.script(sign) == :han and letter != "{sign}" {
        expect spelled == "bag{letter}hat"
      } else {
        expect spelled.starts_with("bag ") and spelled.ends_with(" hat")
      }
    }
  }
}

test "every currency sign is a word of its own, with or without spaces around it" {
  ranges = unicode.category_ranges("Sc") else panic("it's a category")
  for range in ranges.chunks(2) {
    for code in range[0]..=range[1] {
      sign = Char.of(u32(code)) else panic("no symbol is a surrogate")

      // Unicode has a plainer form of a few, such as $ for ＄, and spells two out in letters.
      word = text_search.fold(unicode.nfkc("{sign}"))
      expect spellings("{sign}") == word
      expect spellings("US{sign}20") == "us {word} 20"
      expect spellings("20 {sign} note") == "20 {word} note"
      expect spellings("café({sign}{sign}€)") == "cafe {word} {word} €"
    }
  }
}

test "no other symbol is kept as a word" {
  ranges = unicode.category_ranges(each("Sm", "Sk", "So")) else panic("they're categories")
  for range in ranges.chunks(2) {
    for code in range[0]..=range[1] {
      sign = Char.of(u32(code)) else panic("no symbol is a surrogate")
      expect spellings("{sign}") != "{sign}"
    }
  }
}

test "a possessive may have any kind of apostrophe" {
  expect spellings("child{each("'", "’", "ʼ", "＇")}s") == "child's"
}

test "words of other scripts stay whole" {
  expect spellings("ЗОНТ, किताब, 가방") == "зонт किताब 가방"
}

test "a plural or a possessive has its noun's stem" {
  (noun, form) = each(
    ("key", "keys"),
    ("glove", "gloves"),
    ("watch", "watches"),
    ("box", "boxes"),
    ("axe", "axes"),
    ("tie", "ties"),
    ("battery", "batteries"),
    ("hoodie", "hoodies"),
    ("rose", "roses"),
    ("mousse", "mousses"),
    ("wineglass", "wineglasses"),
    ("os", "oses"),
    ("μphone", "μphones"),
    ("bus", "bus's"),
    ("kings", "king's"),
  )

  expect stem_of(noun) == stem_of(form)
}

fn stems(text: Str) -> Text { split(text).map(word => word.stem).join(" ") }

type Ending = d | ll | m | re | ve

test "any contractions may follow any word" (parts: List<Part>, endings: List<(Ending, Bool)>) {
  added = endings
    .map(((ending, is_plain)) => {
      if is_plain { "'{ending.name}" } else { "’{ending.name.upper_ascii()}" }
    })
    .join("")

  drawn = "zo{parts.map(part => Text(part.name)).join("")}"
  for start in [drawn, "I", "she", "d", "bus", "PS4", "A10s", "O'Brien", "don't", "Café", "зонт"] {
    for word in ["{start}", "{start}'s", "{start}'", "'{start}'s'", "{start}'s's", "{start}'d's"] {
      expect stems("a {word}{added} hat") == stems("a {word} hat")
    }

    expect stems("{start}{added}'s") == stems(start)
  }
}

test "any other apostrophe is dropped, and it takes one to make a contraction" {
  expect stems("O'Brien O'Dell o'er don't ma'am I'dly Id shell 'd £'d")
    == "obrien odell oer dont maam idly id shell d £ d"
}

// The forms that README.md covers, for a noun of three or more letters.
fn plurals_of(noun: Str) -> List<Text> {
  if noun.ends_with("s") { return ["{noun}es"] }

  var plurals: List<Text> = ["{noun}s"]
  if ["ch", "sh", "x"].any(ending => noun.ends_with(ending)) { plurals.push("{noun}es") }
  if noun.strip_suffix("y") is some(start) { plurals.push("{start}ies") }
  plurals
}

// These are the parts that endings are made of, so that one noun often looks like another's plural.
type Part = s | e | se | ss | i | y | ch | sh | x | o | n

test "every plural that README.md covers has its noun's stem" (first: Part, rest: List<Part>) {
  noun = "zo{first.name}{rest.map(part => Text(part.name)).join("")}"
  for plural in plurals_of(noun) { expect stem_of(plural) == stem_of(noun) }
}

// The last digit is Tamil, which isn't turned into 0 to 9.
test "no ending is dropped from a word with a digit" (before: List<Part>, after: List<Part>) {
  start = before.map(part => Text(part.name)).join("")
  end = after.map(part => Text(part.name)).join("")
  for digit in ["0", "9", "௧"] {
    for ending in ["", "s", "es", "ies", "se"] {
      word = "{start}{digit}{end}{ending}"
      expect split("{word} {word}'s").map(each => each.stem) == [word, word]
    }
  }
}

// Returns each word of two letters and then `ending` whose stem is changed by adding `suffix`.
fn short_exceptions(ending: Str, suffix: Str) -> Text {
  letters = "abcdefghijklmnopqrstuvwxyz".char_list()
  letters
    .flat_map(first => letters.map(second => "{first}{second}{ending}"))
    .filter(noun => stem_of(noun + suffix) != stem_of(noun))
    .map(noun => noun + suffix)
    .join(" ")
}

test "any two letters take -s, unless that spells another word" {
  expect short_exceptions("", "s") == "ass bus gas has his its mrs was yes"
}

test "any three letters that end in s take -es, unless that spells another word" {
  expect short_exceptions("s", "es")
    == "bases boses cases doses eases elses fuses hoses joses loses muses noses poses rises roses "
      + "ruses vases vises wises"
}

// The proof leaves out whatever is listed, so a longer list would take plurals away unnoticed.
test "only these longer words keep their -se" {
  expect stems_in_se.words().filter(word => word.size != 4).join(" ")
    == "browse chaise cleanse copse corpse erase expose glasse goose lapse loose moose prose tease "
      + "tense these use"
}

test "each listed look-alike stays apart from the word that it resembles" {
  for word in words_in_s.words() { expect stem_of(word) != stem_of(word.trim_suffix("s")) }
  for word in stems_in_se.words() { expect stem_of("{word}s") != stem_of(word.trim_suffix("e")) }
}

test "different things keep different stems" {
  (one, other) = each(
    ("glass", "glasses"),
    ("cap", "cape"),
    ("gas", "ga"),
    ("case", "ca"),
    ("base", "bass"),
    ("use", "us"),
    ("se", "s"),
    ("xs", "x"),
    ("11s", "11"),
    ("theses", "the"),
    ("prose", "pro"),
  )

  expect stem_of(one) != stem_of(other)
}

test "no text gives an empty word" (text: Text) {
  expect split(text).all(word => not word.stem.is_empty())
}

test "spaces and ASCII punctuation end a piece" {
  expect pieces("child's bag,hat/cap—scarf") == ["child's", "bag", "hat", "cap—scarf"]
}

test "reading a text in pieces changes none of its words" (before: Text, mark: u8, after: Text) {
  text = "{before}{Char(mark)}{each("", "\u{301}", "\u{338}", "\u{93e}")}{after}"
  expect split(text) == words_in(text)
}
