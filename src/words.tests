fn spellings(text: Str) -> Text { split(text).map(word => word.spelling).join(" ") }

test "case, accents and punctuation are dropped" {
  expect spellings("  Dark-BLUE backpack, (size 42)!") == "dark blue backpack size 42"
  expect spellings("Café Cafe\u{301} STRAẞE") == "cafe cafe strasse"
  expect spellings("a 'red' child’s um\u{ad}brella") == "a red child's umbrella"
  expect spellings(" -- ' ") == ""
}

test "a stroke through a letter, or a missing dot, is dropped as an accent is" {
  expect spellings("Łódź Nørreport Đà Kadıköy KADIKÖY") == "lodz norreport da kadikoy kadikoy"
}

// A mark that stuck to a word would hide it from the list of synonyms.
test "every space and punctuation mark but an apostrophe ends a word" {
  ranges = unicode.category_ranges(each("P", "Z")) else panic("both are categories")
  for range in ranges.chunks(2) {
    for code in range[0]..=range[1] {
      mark = Char.of(u32(code)) else panic("no mark is a surrogate")
      expected = if mark is '\'' | '’' | '＇' { "bag'hat" } else { "bag hat" }
      expect spellings("bag{mark}hat") == expected
    }
  }
}

test "a trademark sign isn't part of its word" {
  expect spellings("Thermos{each("™", "℠", "®", "©")} flask") == "thermos flask"
}

test "a symbol or a fraction isn't part of the word beside it" {
  expect spellings("backpackⓇ") == "backpack r"
  expect spellings("Chanel №5") == spellings("Chanel No. 5")
  expect spellings("size 9½") == spellings("size 9 1/2")
}

test "no symbol or fraction changes the words on either side of it" {
  ranges = unicode.category_ranges("S") else panic("it's a category")
  fractions = [0xbc, 0xbe, 0x2150, 0x215f, 0x2189, 0x2189]
  for range in (ranges + fractions).chunks(2) {
    for code in range[0]..=range[1] {
      sign = Char.of(u32(code)) else panic("no symbol is a surrogate")
      spelled = spellings("bag{sign}hat")
      letter = unicode.nfkc("{sign}")
      if unicode.script(sign) == :han and letter != "{sign}" {
        expect spelled == "bag{letter}hat"
      } else {
        expect spelled.starts_with("bag ") and spelled.ends_with(" hat")
      }
    }
  }
}

test "every currency sign is a word of its own, with or without spaces around it" {
  ranges = unicode.category_ranges("Sc") else panic("it's a category")
  for range in ranges.chunks(2) {
    for code in range[0]..=range[1] {
      sign = Char.of(u32(code)) else panic("no symbol is a surrogate")

      // Unicode has a plainer form of a few, such as $ for ＄, and spells two out in letters.
      word = text_search.fold(unicode.nfkc("{sign}"))
      expect spellings("{sign}") == word
      expect spellings("US{sign}20") == "us {word} 20"
      expect spellings("20 {sign} note") == "20 {word} note"
      expect spellings("café({sign}{sign}€)") == "cafe {word} {word} €"
    }
  }
}

test "no other symbol is kept as a word" {
  ranges = unicode.category_ranges(each("Sm", "Sk", "So")) else panic("they're categories")
  for range in ranges.chunks(2) {
    for code in range[0]..=range[1] {
      sign = Char.of(u32(code)) else panic("no symbol is a surrogate")
      expect spellings("{sign}") != "{sign}"
    }
  }
}

test "a possessive may have any kind of apostrophe" {
  expect spellings("child{each("'", "’", "ʼ", "＇")}s") == "child's"
}

test "words of other scripts stay whole" {
  expect spellings("ЗОНТ, किताब, 가방") == "зонт किताब 가방"
}

test "no text gives an empty word" (text: Text) {
  expect split(text).all(word => not word.stem.is_empty())
}

test "spaces and ASCII punctuation end a piece" {
  expect pieces("child's bag,hat/cap—scarf") == ["child's", "bag", "hat", "cap—scarf"]
}

test "reading a text in pieces changes none of its words" (before: Text, mark: u8, after: Text) {
  text = "{before}{Char(mark)}{each("", "\u{301}", "\u{338}", "\u{93e}")}{after}"
  expect split(text) == words_in(text)
}
