import ./synonyms
import ./words

fn between(one: Str, other: Str) -> Closeness {
  known = synonyms.read("cafe, cafeteria")
  nearby = read("Platform A, Platform B, Café\nPlatform B, Platform C\n", known)
  nearby.closeness(known.meanings_of(words.split(one)), known.meanings_of(words.split(other)))
}

test "closeness is the same in both directions" {
  (one, other, expected) = each(
    ("Main  hall", "main hall", Closeness.same),
    ("cafe", "cafeteria", Closeness.same),
    ("Gray's Inn", "Greys Inn", Closeness.same),
    ("platform a", "platform b", Closeness.near),
    ("platform b", "platform c", Closeness.near),
    ("platform a", "cafeteria", Closeness.near),
    ("platform a", "platform c", Closeness.elsewhere),
    ("platform a", "platform", Closeness.elsewhere),
    ("platform a", "", Closeness.unknown),
    ("", "", Closeness.unknown),
  )

  expect between(one, other) == expected
  expect between(other, one) == expected
}
