import ./problem { Problem }

test "the words on a line mean the same, and no others do" {
  synonyms = read("Backpack, knapsacks\nwallet, purse\n")
  expect synonyms.meaning("knapsack") == synonyms.meaning("backpack")
  expect synonyms.meaning("purse") != synonyms.meaning("backpack")
  expect synonyms.meaning("umbrella") == "umbrella"
}

test "a phrase is refused" {
  expect read("bag, sack\nmobile, cell phone") fails Problem {
    line: 2,
    message: "a synonym has to be one word, not \"cell phone\"",
  }
}

type Stem = a | b | c | d | e | f

test "two stems mean the same just when a chain of groups links them" (
  lines: List<(Stem, Stem, Stem)>,
  start: Stem,
) {
  listed: List<List<Text>> = lines.map(line => [line.0.name, line.1.name, line.2.name])
  var linked = Set<Text>()
  linked.add(start.name)
  for _ in Stem.all {
    for group in listed {
      if group.any(stem => linked.has(stem)) { linked.extend(group) }
    }
  }

  synonyms = Synonyms.of(listed)
  for stem in Stem.all {
    expect (synonyms.meaning(stem.name) == synonyms.meaning(start.name)) == linked.has(stem.name)
  }
}
