import ./words

test "a plural or a possessive has its noun's stem" {
  (noun, form) = each(
    ("key", "keys"),
    ("glove", "gloves"),
    ("watch", "watches"),
    ("box", "boxes"),
    ("axe", "axes"),
    ("tie", "ties"),
    ("battery", "batteries"),
    ("hoodie", "hoodies"),
    ("rose", "roses"),
    ("mousse", "mousses"),
    ("wineglass", "wineglasses"),
    ("os", "oses"),
    ("μphone", "μphones"),
    ("bus", "bus's"),
    ("kings", "king's"),
  )

  expect stem_of(noun) == stem_of(form)
}

fn stems_in(text: Str) -> Text { words.split(text).map(word => word.stem).join(" ") }

type Ending = d | ll | m | re | ve

test "any contractions may follow any word" (parts: List<Part>, endings: List<(Ending, Bool)>) {
  added = endings
    .map(((ending, is_plain)) => {
      if is_plain { "'{ending.name}" } else { "’{ending.name.upper_ascii()}" }
    })
    .join("")

  drawn = "zo{parts.map(part => Text(part.name)).join("")}"
  for start in [drawn, "I", "she", "d", "bus", "PS4", "A10s", "O'Brien", "don't", "Café", "зонт"] {
    for word in ["{start}", "{start}'s", "{start}'", "'{start}'s'", "{start}'s's", "{start}'d's"] {
      expect stems_in("a {word}{added} hat") == stems_in("a {word} hat")
    }

    expect stems_in("{start}{added}'s") == stems_in(start)
  }
}

test "any other apostrophe is dropped, and it takes one to make a contraction" {
  expect stems_in("O'Brien O'Dell o'er don't ma'am I'dly Id shell 'd £'d")
    == "obrien odell oer dont maam idly id shell d £ d"
}

// The forms that README.md covers, for a noun of three or more letters.
fn plurals_of(noun: Str) -> List<Text> {
  if noun.ends_with("s") { return ["{noun}es"] }

  var plurals: List<Text> = ["{noun}s"]
  if ["ch", "sh", "x"].any(ending => noun.ends_with(ending)) { plurals.push("{noun}es") }
  if noun.strip_suffix("y") is some(start) { plurals.push("{start}ies") }
  plurals
}

// These are the parts that endings are made of, so that one noun often looks like another's plural.
type Part = s | e | se | ss | i | y | ch | sh | x | o | n

test "every plural that README.md covers has its noun's stem" (first: Part, rest: List<Part>) {
  noun = "zo{first.name}{rest.map(part => Text(part.name)).join("")}"
  for plural in plurals_of(noun) { expect stem_of(plural) == stem_of(noun) }
}

// The last digit is Tamil, which isn't turned into 0 to 9.
test "no ending is dropped from a word with a digit" (before: List<Part>, after: List<Part>) {
  start = before.map(part => Text(part.name)).join("")
  end = after.map(part => Text(part.name)).join("")
  for digit in ["0", "9", "௧"] {
    for ending in ["", "s", "es", "ies", "se"] {
      word = "{start}{digit}{end}{ending}"
      expect words.split("{word} {word}'s").map(each => each.stem) == [word, word]
    }
  }
}

// Returns each word of two letters and then `ending` whose stem is changed by adding `suffix`.
fn short_exceptions(ending: Str, suffix: Str) -> Text {
  letters = "abcdefghijklmnopqrstuvwxyz".char_list()
  letters
    .flat_map(first => letters.map(second => "{first}{second}{ending}"))
    .filter(noun => stem_of(noun + suffix) != stem_of(noun))
    .map(noun => noun + suffix)
    .join(" ")
}

test "any two letters take -s, unless that spells another word" {
  expect short_exceptions("", "s") == "ass bus gas has his its mrs was yes"
}

test "any three letters that end in s take -es, unless that spells another word" {
  expect short_exceptions("s", "es")
    == "bases boses cases doses eases elses fuses hoses joses loses muses noses poses rises roses "
      + "ruses vases vises wises"
}

// The proof leaves out whatever is listed, so a longer list would take plurals away unnoticed.
test "only these longer words keep their -se" {
  expect stems_in_se.words().filter(word => word.size != 4).join(" ")
    == "browse chaise cleanse copse corpse erase expose glasse goose lapse loose moose prose tease "
      + "tense these use"
}

test "each listed look-alike stays apart from the word that it resembles" {
  for word in words_in_s.words() { expect stem_of(word) != stem_of(word.trim_suffix("s")) }
  for word in stems_in_se.words() { expect stem_of("{word}s") != stem_of(word.trim_suffix("e")) }
}

test "different things keep different stems" {
  (one, other) = each(
    ("glass", "glasses"),
    ("cap", "cape"),
    ("gas", "ga"),
    ("case", "ca"),
    ("base", "bass"),
    ("use", "us"),
    ("se", "s"),
    ("xs", "x"),
    ("11s", "11"),
    ("theses", "the"),
    ("prose", "pro"),
  )

  expect stem_of(one) != stem_of(other)
}
