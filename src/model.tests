// A slow, plain version of README.md's rules, over a small vocabulary so that records often
// overlap. It calls nothing of the program's.

pub type Kind = thing | color | detail | filler

pub table Word | kind: Kind | plural: Str {
  backpack     | :thing     | "backpacks"
  knapsack     | :thing     | "knapsacks"
  rucksack     | :thing     | "rucksacks"
  hat          | :thing     | "hats"
  dress        | :thing     | "dresses"
  gown         | :thing     | "gowns"
  cd           | :thing     | "CDs"
  disc         | :thing     | "discs"
  red          | :color     | "reds"
  crimson      | :thing     | "crimsons"
  blue         | :color     | "blues"
  gray         | :color     | "grays"
  grey         | :color     | "greys"
  small        | :detail    | "smalls"
  the          | :filler    | "the"
  hall         | :thing     | "halls"
  cafe         | :thing     | "cafes"
  bistro       | :thing     | "bistros"
  campus       | :thing     | "campuses"
  unknown      | :thing     | "unknowns"
  n            | :thing     | "n"
  a            | :filler    | "a"
  a10          | :thing     | "a10"
  a10s         | :thing     | "a10s"
  pound        | :thing     | "£"
  dollar       | :thing     | "$"
}

// These are always typed as the sign in their last column.
pub fn Word.is_sign(self) -> Bool { self is :pound | :dollar }

pub type Place =
  | hall
  | cafe
  | bistro
  | campus
  | campus_cafe
  | cafe_campus
  | the_hall
  | unknown_hall
  | unknown
  | n_a
  | blank

pub table words_of(place: Place) -> List<Word> {
  :hall         => [Word.hall]
  :cafe         => [Word.cafe]
  :bistro       => [Word.bistro]
  :campus       => [Word.campus]
  :campus_cafe  => [Word.campus, :cafe]
  :cafe_campus  => [Word.cafe, :campus]
  :the_hall     => [Word.the, :hall]
  :unknown_hall => [Word.unknown, :hall]
  :unknown      => [Word.unknown]
  :n_a          => [Word.n, :a]
  :blank        => []
}

// The lines of the clerk's lists of synonyms and nearby places.
pub data Lists { synonyms: SynonymLines, nearby: NearbyLines }

type SynonymLines = List<SynonymLine> where it.size <= 8
type SynonymLine = List<Word> where 2 <= it.size <= 3
type NearbyLines = List<NearbyLine> where it.size <= 4
type NearbyLine = List<Place> where 2 <= it.size <= 3 and not it.has(:blank)

pub fn usual_lists() -> Lists {
  Lists {
    synonyms: [
      [:backpack, :knapsack],
      [:rucksack, :knapsack],
      [:crimson, :red],
      [:cafe, :bistro],
      [:dress, :gown],
      [:disc, :cd],
    ],
    nearby: [[:hall, :bistro], [:cafe, :campus]],
  }
}

// Days count from any one date, and go on until the date's points have long run out.
pub type Day = Int where 0 <= it <= 60

pub data Entry { first: Word, rest: List<Word>, place: Place, day: Day }

pub fn Entry.words(self) -> List<Word> { [@first] + @rest.first_items(3) }

// Returns every word that a chain of lines links to `word`, itself included, in the table's order.
// Gray and grey are as though they had a line.
pub fn Lists.group_of(self, word: Word) -> List<Word> {
  var linked: List<Word> = [word]
  var lines: List<List<Word>> = [[:gray, :grey]]
  for line in @synonyms { lines.push(line) }
  for _ in lines {
    for line in lines {
      if line.any(each => linked.has(each)) {
        for each in line { linked.push_unique(each) }
      }
    }
  }

  Word.all.filter(each => linked.has(each))
}

// An entry with the first word of each group in place of the others.
data Thought {
  things: Set<Word>,
  colors: Set<Word>,
  details: Set<Word>,
  place: List<Word>,
  day: Day,
}

fn Lists.thought(self, entry: Entry, ignored: [Word]) -> Thought {
  var things = Set<Word>(), colors = Set<Word>(), details = Set<Word>()
  for word in entry.words() {
    group = @group_of(word)
    if group.any(each => ignored.has(each)) { continue }

    if group.any(each => each.kind == :color) {
      colors.add(group[0])
    } else if group.any(each => each.kind == :detail) {
      details.add(group[0])
    } else if word.kind == :thing or @synonyms.any(line => line.has(word)) {
      things.add(group[0])
    }
  }

  name = @name_of(entry.place)
  is_known = name != @name_of(:unknown) and name != @name_of(:n_a)
  Thought { things, colors, details, place: if is_known { name } else { [] }, day: entry.day }
}

fn Lists.name_of(self, place: Place) -> List<Word> {
  words_of(place).map(word => @group_of(word)[0])
}

fn Thought.weight_shared(self, other: Thought) -> Int {
  2 * @things.intersection(other.things).size
    + @colors.intersection(other.colors).size
    + @details.intersection(other.details).size
}

fn description_points(lost: Thought, found: Thought) -> Int {
  total = lost.weight_shared(lost) + found.weight_shared(found)
  clash = lost.colors.size > 0 and found.colors.size > 0 and not lost.colors.has_any(found.colors)
  60 * 2 * lost.weight_shared(found) / (total * if clash { 2 } else { 1 })
}

pub type Action = rejected | returned | withdrawn | disposed

// A withdrawal has no use for its item, or a disposal for its claim.
pub data Ruling { action: Action, at: u8, item: u8 }

fn Ruling.closes(self, at: Int) -> Bool { @action is :returned | :withdrawn and @at == at }

fn Ruling.removes(self, item: Int) -> Bool { @action is :returned | :disposed and @item == item }

fn Ruling.clashes_with(self, other: Ruling) -> Bool {
  actions = [@action, other.action]
  (@closes(other.at) and other.closes(@at))
    or (@removes(other.item) and other.removes(@item))
    or (actions.has(:rejected)
      and actions.has(:returned)
      and (@at, @item) == (other.at, other.item))
}

// Points the rulings at these records, and leaves out those that would be mistakes.
pub fn allowed(rulings: [Ruling], claims: [Entry], items: [Entry]) -> List<Ruling> {
  var kept = List<Ruling>()
  if claims.is_empty() or items.is_empty() { return kept }

  for drawn in rulings {
    ruling = Ruling {
      ..drawn,
      at: u8(Int(drawn.at) % claims.size),
      item: u8(Int(drawn.item) % items.size),
    }

    is_too_early = ruling.action == :returned and items[ruling.item].day < claims[ruling.at].day
    if not is_too_early and not kept.any(each => each.clashes_with(ruling)) { kept.push(ruling) }
  }

  kept
}

data Office {
  claims: List<Thought>,
  items: List<Thought>,
  nearby: List<List<List<Word>>>,
  rulings: List<Ruling>,
  margin: Int,
}

fn Office.is_closed(self, at: Int) -> Bool { @rulings.any(ruling => ruling.closes(at)) }

fn Office.is_gone(self, item: Int) -> Bool { @rulings.any(ruling => ruling.removes(item)) }

fn Office.is_rejected(self, at: Int, item: Int) -> Bool {
  @rulings.any(ruling => ruling.action == :rejected and ruling.at == at and ruling.item == item)
}

fn Office.place_points(self, lost: List<Word>, found: List<Word>) -> Int {
  if lost.is_empty() or found.is_empty() { return 0 }
  if lost == found { return 25 }
  if @nearby.any(line => line.has(lost) and line.has(found)) { 15 } else { 0 }
}

fn Office.score(self, lost: Thought, found: Thought) -> Int? {
  days = found.day - lost.day
  if days < 0 or not lost.things.has_any(found.things) { return none }

  date_points = if days >= 30 { 0 } else { 15 - days / 2 }
  description_points(lost, found) + @place_points(lost.place, found.place) + date_points
}

// Returns each open claim's verdict, ranking and decisions, and last the summary, the items that
// name no thing and the counts of decisions, as the report words them.
pub fn outline(
  claims: [Entry],
  items: [Entry],
  lists: Lists,
  ignored: [Word],
  rulings: List<Ruling>?,
  margin: Int,
  top: Int,
) -> List<Text> {
  office = Office {
    claims: claims.map(entry => lists.thought(entry, ignored)),
    items: items.map(entry => lists.thought(entry, ignored)),
    nearby: lists.nearby.map(line => line.map(place => lists.name_of(place))),
    rulings: rulings else [],
    margin,
  }

  var lines = List<Text>(), open = 0
  for at, lost in office.claims {
    if office.is_closed(at) { continue }

    open += 1
    scores = office.items.map(found => office.score(lost, found))
    var ranked = List<(Int, Int)>()
    for total in reverse 0..101 {
      for item, score in scores {
        if score == total and not office.is_gone(item) and not office.is_rejected(at, item) {
          ranked.push((item, total))
        }
      }
    }

    lines.push(office.verdict(at, ranked))
    for index, (item, total) in ranked {
      if index >= top and total < ranked[0].1 - margin {
        lines.push("and {ranked.size - index} more, scoring {total} or less")
        break
      }

      lines.push("{index + 1}. F{item}, score {total}")
    }

    lines.append(office.decision_lines(at, ranked))
  }

  counts = ["MATCH", "REVIEW", "NO MATCH"].map(word => lines.count(line => line.starts_with(word)))
  lines.push(
    "{open.with_noun("claim", "claims")}: {counts[0]} matched, {counts[1]} held for review, {counts[2]} with no match"
  )

  var vague = List<Text>()
  for at, found in office.items {
    if found.things.is_empty() and not office.is_gone(at) { vague.push("F{at}") }
  }

  if not vague.is_empty() {
    lines.push("Items that name no thing, and so are never offered: {vague.join(", ")}")
  }

  if rulings is some(given) {
    totals = Action.all.map(action => given.count(ruling => ruling.action == action))
    lines.push("Decided: {totals[1]} returned, {totals[2]} withdrawn, {totals[3]} disposed of")
  }

  lines
}

fn Office.decision_lines(self, at: Int, ranked: [(Int, Int)]) -> List<Text> {
  var rejected = List<Text>(), warning = "", highest = 0
  for item, found in @items {
    if @is_rejected(at, item) {
      rejected.push("F{item}")
      continue
    }

    ruling = @rulings.first_where(each => each.removes(item)) else continue
    total = @score(@claims[at], found) else continue
    if total >= 65 and description_points(@claims[at], found) >= 30 and total > highest {
      highest = total
      fate = if ruling.action == :returned { "returned to C{ruling.at}" } else { "disposed of" }
      warning = "Already gone: F{item}, score {total}, {fate}"
    }
  }

  var lines = List<Text>()
  if not rejected.is_empty() { lines.push("Rejected: {rejected.join(", ")}") }
  if highest > 0 and ranked.all(each => each.1 <= highest) { lines.push(warning) }

  lines
}

fn Office.verdict(self, at: Int, ranked: [(Int, Int)]) -> Text {
  if @claims[at].things.is_empty() { return "REVIEW: the description names no thing" }

  if ranked.is_empty() and @items.any(found => @score(@claims[at], found) is not none) {
    return "NO MATCH: everything like it has been rejected or has gone"
  }

  (item, best) =
    ranked.first() else return "NO MATCH: nothing like it has been found on or after that day"

  tied = ranked.count(each => each.1 >= best - @margin)
  if tied > 1 {
    return "REVIEW: the top {tied} items are within {@margin.with_noun("point", "points")}"
  }

  if best < 65 or description_points(@claims[at], @items[item]) < 30 {
    return "REVIEW: the best item, F{item}, is a poor fit"
  }

  var rivals = List<Text>()
  for other, lost in @claims {
    if @is_closed(other) or @is_rejected(other, item) { continue }
    if other != at and @score(lost, @items[item]) is some(total) and total >= best - @margin {
      rivals.push("C{other}")
    }
  }

  if not rivals.is_empty() {
    return "REVIEW: F{item} may belong to another claim: {rivals.join(", ")}"
  }

  if not @claims[at].things.has_all(@items[item].things)
      and not @items[item].things.has_all(@claims[at].things) {
    return "REVIEW: the best item, F{item}, may be a different thing"
  }

  "MATCH: F{item}"
}
