// A slow, plain version of README.md's rules, over a small vocabulary so that records often
// overlap. It calls nothing of the program's.

// `meaning` is what the two lists below make of each word or place.
pub const synonyms_file =
  "backpack, knapsack\nrucksack, knapsack\ncrimson, red\ncafe, bistro\ndresses, gown\ndisc, CDs\n"

pub const nearby_file = "Hall, Bistro\nCafe, Campuses\n"

pub table Word | meaning: Str | weight: Int | is_color: Bool | synonym: Str | plural: Str {
  backpack     | "bag"        | 2           | false          | "rucksack"   | "backpacks"
  knapsack     | "bag"        | 2           | false          | "backpack"   | "knapsacks"
  rucksacks    | "bag"        | 2           | false          | "knapsack"   | "rucksacks"
  hat          | "hat"        | 2           | false          | "hat"        | "hats"
  dress        | "dress"      | 2           | false          | "gown"       | "dresses"
  cd           | "cd"         | 2           | false          | "disc"       | "CDs"
  red          | "red"        | 1           | true           | "crimson"    | "reds"
  crimson      | "red"        | 1           | true           | "red"        | "crimsons"
  blue         | "blue"       | 1           | true           | "blue"       | "blues"
  small        | "small"      | 1           | false          | "small"      | "small"
  the          | ""           | 0           | false          | "the"        | "the"
}

pub table Place | text: Str | position: Int? | synonym: Str | plural: Str {
  hall          | "Hall"    | 0              | "Hall"       | "Halls"
  cafe          | "Cafe"    | 1              | "Bistro"     | "Cafes"
  bistro        | "Bistro"  | 1              | "Cafe"       | "Bistros"
  campus        | "Campus"  | 2              | "Campus"     | "Campuses"
  blank         | ""        | none           | ""           | ""
}

// `number` counts from New Year's Day.
pub table Day | text: Str    | number: Int {
  new_year    | "2027-01-01" | 0
  eve         | "2026-12-31" | -1
  next        | "2027-01-02" | 1
  weeks_on    | "2027-01-22" | 21
  march       | "2027-03-01" | 59
}

pub data Entry { first: Word, rest: List<Word>, place: Place, day: Day }

pub fn Entry.words(self) -> List<Word> { [@first] + @rest.first_items(3) }

fn Entry.says(self, word: Word) -> Bool { @words().any(each => each.meaning == word.meaning) }

fn Entry.has_extra_thing(self, other: Entry) -> Bool {
  @words().any(word => word.weight == 2 and not other.says(word))
}

fn description_points(lost: Entry, found: Entry) -> Int {
  var shared = 0, total = 0
  for word in [Word.backpack, :hat, :dress, :cd, :red, :blue, :small] {
    if lost.says(word) { total += word.weight }
    if found.says(word) { total += word.weight }
    if lost.says(word) and found.says(word) { shared += 2 * word.weight }
  }

  clash = [lost, found].all(entry => entry.words().any(word => word.is_color))
    and not lost.words().any(word => word.is_color and found.says(word))
  60 * shared / (total * if clash { 2 } else { 1 })
}

fn place_points(lost: Place, found: Place) -> Int {
  one = lost.position else return 0
  other = found.position else return 0
  [25, 15, 0][(one - other).abs()]
}

fn score(lost: Entry, found: Entry) -> Int? {
  days = found.day.number - lost.day.number
  if days < 0 or not lost.words().any(word => word.weight == 2 and found.says(word)) { return none }

  date_points = if days >= 30 { 0 } else { 15 - days / 2 }
  description_points(lost, found) + place_points(lost.place, found.place) + date_points
}

// Returns each claim's verdict and then its ranking, as the report words them.
pub fn outline(claims: [Entry], items: [Entry], margin: Int) -> List<Text> {
  var lines = List<Text>()
  for at, lost in claims {
    var ranked = List<(Int, Int)>()
    for total in reverse 0..101 {
      for item, found in items {
        if score(lost, found) == total { ranked.push((item, total)) }
      }
    }

    lines.push(verdict(claims, items, at, ranked, margin))
    for index, (item, total) in ranked { lines.push("{index + 1}. F{item}, score {total}") }
  }

  lines
}

fn verdict(claims: [Entry], items: [Entry], at: Int, ranked: [(Int, Int)], margin: Int) -> Text {
  (item, best) =
    ranked.first() else return "NO MATCH: nothing like it has been found on or after that day"

  tied = ranked.count(each => each.1 >= best - margin)
  if tied > 1 {
    return "REVIEW: the top {tied} items are within {margin.with_noun("point", "points")}"
  }

  if best < 65 or description_points(claims[at], items[item]) < 30 {
    return "REVIEW: the best item, F{item}, is a poor fit"
  }

  var rivals = List<Text>()
  for other, lost in claims {
    if other != at and score(lost, items[item]) is some(total) and total >= best - margin {
      rivals.push("C{other}")
    }
  }

  if not rivals.is_empty() {
    return "REVIEW: F{item} may belong to another claim: {rivals.join(", ")}"
  }

  if claims[at].has_extra_thing(items[item]) and items[item].has_extra_thing(claims[at]) {
    return "REVIEW: the best item, F{item}, may be a different thing"
  }

  "MATCH: F{item}"
}
