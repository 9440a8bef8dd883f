import ./problem { Problem }

fn stems(text: Str) -> Text { read(text).map(word => word.stem).join(" ") }

test "a line has one or more words" {
  expect stems("# Chatter\nthink, left, train\nmorning\n") == "think left train morning"
}

test "capitals, accents, plurals and blank entries make no difference, and a word may be repeated" {
  expect stems("CAFÉ, Seats,,\r\n\r\ntrain,\"Trains\"\r\n# tassels\r\n") == "cafe seat train train"
}

test "there may be no words" {
  expect read(each("", "\n", "\u{feff}", " , ,", "#", "# Nothing yet, so far")).is_empty()
}

test "any word may be listed" {
  expect stems("red, small, the, £, A10s, don’t, #12") == "red small the £ a10s dont 12"
}

test "an entry of several words is refused" {
  (entry, phrase) = each(("this morning", "this morning"), ("T-shirt", "t shirt"), ("US$", "us $"))
  expect read("think\n\n{each("", "left, ")}{entry}\n") fails Problem {
    line: 3,
    message: "an entry has to be one word, not \"{phrase}\"",
  }
}

test "an entry with no word is refused" {
  expect read("# Chatter\n{each("???", "left, ???", "', left")}") fails Problem {
    line: 2,
    message: "an entry has no letters or digits",
  }
}
