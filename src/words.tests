fn spellings(text: Str) -> Text { split(text).map(word => word.spelling).join(" ") }

test "case, accents and punctuation are dropped" {
  expect spellings("  Dark-BLUE backpack, (size 42)!") == "dark blue backpack size 42"
  expect spellings("Café Cafe\u{301} STRAẞE") == "cafe cafe strasse"
  expect spellings("a 'red' child’s um\u{ad}brella") == "a red child's umbrella"
  expect spellings(" -- ' ") == ""
}

test "words of other scripts stay whole" {
  expect spellings("ЗОНТ, किताब, 가방") == "зонт किताब 가방"
}

test "a plural or a possessive has its noun's stem" {
  (noun, form) = each(
    ("key", "keys"),
    ("glove", "gloves"),
    ("watch", "watches"),
    ("box", "boxes"),
    ("axe", "axes"),
    ("tie", "ties"),
    ("battery", "batteries"),
    ("hoodie", "hoodies"),
    ("bus", "bus's"),
    ("kings", "king's"),
  )

  expect stem_of(noun) == stem_of(form)
}

test "different things keep different stems" {
  (one, other) = each(("glass", "glasses"), ("cap", "cape"), ("gas", "ga"))
  expect stem_of(one) != stem_of(other)
}

test "no text gives an empty word" (text: Text) {
  expect split(text).all(word => not word.stem.is_empty())
}
