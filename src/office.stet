// Decides what to do with each claim: match it to an item, or hold it for a person to review.
// guarantees.stet, swapping.stet and ignoring.stet prove more from the claims here.
import ./decided { Decided }
import ./descriptions { Kinds }
import ./inputs { Inputs }
import ./places { Nearby }
import ./ranking { Candidate, Facts, Score }
import ./records { Record }
import ./synonyms { Synonyms }
import ./words { Word }

// Two scores are nearly the same if they differ by no more than this.
pub type Margin = Int where 0 <= it <= 100

pub data Office {
  claims: List<Facts>,
  items: List<Facts>,
  nearby: Nearby,
  decided: Decided,
  margin: Margin,
}

pub fn Office.new(inputs: Inputs, margin: Margin) -> Office {
  // Every record keeps its position, its date and its words, and the two files don't change sides.
  claim are_facts_of(result.claims, inputs.claims, inputs.synonyms, inputs.ignored)
    and are_facts_of(result.items, inputs.items, inputs.synonyms, inputs.ignored)
  claim result.margin == margin and identical(result.nearby, inputs.nearby)
  claim identical(result.decided, Decided.of(inputs.decisions_made()))

  kinds = Kinds.new(inputs.synonyms, inputs.ignored)
  Office {
    claims: inputs.claims.map(record => Facts.of(record, inputs.synonyms, kinds)),
    items: inputs.items.map(record => Facts.of(record, inputs.synonyms, kinds)),
    nearby: inputs.nearby,
    decided: Decided.of(inputs.decisions_made()),
    margin,
  }
}

pub type Verdict =
  | no_thing  // the claim's description names no thing
  | no_match
  | none_left              // every item that could be the lost one has been rejected or has gone
  | matched                // to the first candidate
  | near_tie(count: Size)  // between this many of the first candidates
  | poor_fit
  | contested(rivals: List<Size>)  // by the claims at these positions
  | different_thing                // each description names a thing that the other doesn't

pub data Outcome {
  candidates: List<Candidate>,
  verdict: Verdict,
  already_gone: Candidate?,  // an item that has left the office, and may have been this person's
}

// Returns the positions of the claims that haven't been closed.
pub fn Office.open_claims(self) -> List<Size> {
  claim every at in result { at < @claims.size }
  claim every at in 0..@claims.size { result.has(at) == not @decided.is_closed(at) }

  // They're in the order of their file, each once.
  claim every later in 1..result.size { result[later - 1] < result[later] }

  var open = List<Size>()
  for at in 0..@claims.size {
    if not @decided.is_closed(at) { open.push(at) }
  }

  open
}

// Returns the positions of the items that are still here, but that no claim could ever be offered.
pub fn Office.items_naming_no_thing(self) -> List<Size> {
  claim every item in result { item < @items.size }
  claim every item, found in @items {
    result.has(item) == (not has_a_thing(found) and not @decided.is_gone(item))
  }

  // They're in the order of their file, each once.
  claim every later in 1..result.size { result[later - 1] < result[later] }

  var vague = List<Size>()
  for item, found in @items {
    if not descriptions.names_a_thing(found.terms) and not @decided.is_gone(item) {
      vague.push(item)
    }
  }

  vague
}

// `at` is the claim's position. A closed claim has no outcome, since it contests nothing and so
// could be matched to someone else's item.
pub fn Office.decide(self, at: Size) -> Outcome {
  require at < @claims.size and not @decided.is_closed(at)

  // Decisions take items out of the ranking, and leave the rest as they were.
  claim result.candidates
    == ranking.rank(@claims[at], @items, @nearby).filter(offer => @decided.is_left(at, offer.item))
  claim (result.verdict is :no_thing | :no_match | :none_left) == result.candidates.is_empty()

  // A description that no item could have fitted is held for review, and so never gets NO MATCH.
  claim (result.verdict is :no_thing) == not has_a_thing(@claims[at])

  // Decisions are given as the reason just when there would have been something to rank.
  claim (result.verdict is :none_left)
    == (result.candidates.is_empty()
      and any found in @items { ranking.could_be(@claims[at], found) })

  // A claim is held as a near tie just when its two best items score nearly the same.
  claim (result.verdict is :near_tie(_))
    == (result.candidates is [best, next, ..]
      and best.score.total() - next.score.total() <= @margin)

  // A near tie's count takes in every item that comes close to the best, and no other.
  claim if result.verdict is :near_tie(count) and result.candidates is [best, ..] {
    2 <= count <= result.candidates.size and every position, offer in result.candidates {
      (position < count) == (offer.score.total() + @margin >= best.score.total())
    }
  }

  // Short of a near tie, it's a poor fit just when the best item is under either threshold.
  claim (result.verdict is :poor_fit)
    == (result.candidates is [best, ..]
      and result.verdict is not :near_tie(_)
      and (best.score.total() < 65 or best.score.description < 30))

  // A contested item has rivals, and they're the right ones.
  claim if result.verdict is :contested(rivals) and result.candidates is [best, ..] {
    not rivals.is_empty() and @are_the_rivals(rivals, at, best)
  }

  // An item gets past the other reasons for a review just when it's a good fit, and there's no
  // doubt about it or its owner.
  claim (result.verdict is :matched | :different_thing)
    == (result.candidates is [best, ..]
      and best.score.total() >= 65
      and best.score.description >= 30
      and result.verdict is not :near_tie(_)
      and every other in 0..@claims.size { other == at or @falls_short(other, best.item, best) })

  // No guess: if an item is matched, then no other that's left comes close to it.
  claim if result.verdict is :matched and result.candidates is [best, ..] {
    every other in 0..@items.size { other == best.item or @falls_short(at, other, best) }
  }

  // No other kind of object: in a match, one side names all the things that the other does.
  claim if result.verdict is :matched and result.candidates is [best, ..] {
    names_every_thing(@claims[at], @items[best.item])
      or names_every_thing(@items[best.item], @claims[at])
  }

  // It's held as a different thing only if neither side names all of the other's things.
  claim if result.verdict is :different_thing and result.candidates is [best, ..] {
    not names_every_thing(@claims[at], @items[best.item])
      and not names_every_thing(@items[best.item], @claims[at])
  }

  // A warning names the best of the gone items that would have been good candidates, and the
  // earliest among equals. No ranked item scores higher.
  claim if result.already_gone is some(gone) {
    gone.item < @items.size
      and @missed_score(at, gone.item) == gone.score
      and (every offer in result.candidates { offer.score.total() <= gone.score.total() })
      and every item in 0..@items.size {
        if @missed_score(at, item) is some(score) {
          score.total() < gone.score.total()
            or (score.total() == gone.score.total() and gone.item <= item)
        }
      }
  }

  // Nobody goes unwarned that something like theirs has gone, unless a better item is still here.
  claim if result.already_gone is none {
    every item in 0..@items.size {
      if @missed_score(at, item) is some(score) {
        result.candidates is [best, ..] and best.score.total() > score.total()
      }
    }
  }

  ranked = ranking.rank(@claims[at], @items, @nearby)
  candidates = ranked.filter(offer => @decided.is_left(at, offer.item))
  proof if candidates is [best, ..] { close_ones_come_first(self, candidates, best.score) }

  verdict = @verdict(at, ranked, candidates)
  Outcome { candidates, verdict, already_gone: @already_gone(at, ranked, candidates) }
}

// `ranked` is the claim's ranking before any decision, and `left` is what remains of it.
fn Office.verdict(self, at: Size, ranked: [Candidate], left: [Candidate]) -> Verdict {
  if not descriptions.names_a_thing(@claims[at].terms) { return :no_thing }
  if ranked.is_empty() { return :no_match }

  best = left.first() else return :none_left
  if left.get(1) is some(next) and @comes_close(next.score, best.score) {
    return :near_tie(left.count(each => @comes_close(each.score, best.score)))
  }

  if not is_good_fit(best.score) { return :poor_fit }

  rivals = @rivals(at, best)
  if not rivals.is_empty() { return :contested(rivals) }
  if descriptions.things_clash(@claims[at].terms, @items[best.item].terms) {
    return :different_thing
  }

  :matched
}

// Returns the gone item to warn of. `ranked` and `left` are as for `verdict`.
fn Office.already_gone(self, at: Size, ranked: [Candidate], left: [Candidate]) -> Candidate? {
  gone = try ranked.first_where(offer => {
    is_good_fit(offer.score)
      and @decided.is_gone(offer.item)
      and not @decided.is_rejected(at, offer.item)
  })

  if left.first() is some(best) and best.score.total() > gone.score.total() { return none }
  gone
}

fn Office.comes_close(self, score: Score, best: Score) -> Bool {
  best.total() - score.total() <= @margin
}

// The description alone can't earn this total, and place and date can't make up for a description.
fn is_good_fit(score: Score) -> Bool { score.total() >= 65 and score.description >= 30 }

// Returns the other claims that the item is still open to, and fits nearly as well or better.
fn Office.rivals(self, at: Size, best: Candidate) -> List<Size> {
  require best.item < @items.size

  claim @are_the_rivals(result, at, best)

  // This follows from the claim above, but `decide`'s proof can't find that step by itself when it
  // shows which items get past a contest.
  claim result.is_empty()
    == every other in 0..@claims.size { other == at or @falls_short(other, best.item, best) }

  var rivals = List<Size>()
  for other, lost in @claims {
    if other != at
        and ranking.score(lost, @items[best.item], @nearby) is some(score)
        and @comes_close(score, best.score)
        and not @decided.is_closed(other)
        and @decided.is_left(other, best.item) {
      rivals.push(other)
    }
  }

  rivals
}

spec fn are_facts_of(
  facts: [Facts],
  records: [Record],
  synonyms: Synonyms,
  ignored: [Word],
) -> Bool {
  facts.size == records.size and every at, record in records {
    facts[at].date == record.date
      and (if nobody_knows(record.place_words, synonyms) {
        facts[at].place.is_empty()
      } else {
        facts[at].place == synonyms.meanings_of(record.place_words)
      })
      and facts[at].terms
        == Kinds.new(synonyms, ignored).terms(synonyms.meanings_of(record.description_words))
  }
}

// Is true if a place's name is blank, or means just "unknown" or "N/A".
pub spec fn nobody_knows(name: [Word], synonyms: Synonyms) -> Bool {
  match name {
    [] => true
    [word] => synonyms.meaning(word.stem) == synonyms.meaning("unknown")
    [first, second] => {
      synonyms.meaning(first.stem) == synonyms.meaning("n")
        and synonyms.meaning(second.stem) == synonyms.meaning("a")
    }
    else => false
  }
}

// Is true if this claim and this item fit each other clearly worse than `best` does, or not at all,
// or if a decision keeps them apart.
spec fn Office.falls_short(self, at: Size, item: Size, best: Candidate) -> Bool {
  if @decided.is_closed(at) or @decided.is_gone(item) or @decided.is_rejected(at, item) {
    true
  } else if ranking.score(@claims[at], @items[item], @nearby) is some(score) {
    score.total() + @margin < best.score.total()
  } else {
    true
  }
}

// Is true if `rivals` has just the other claims that don't fall short, each once and in order.
spec fn Office.are_the_rivals(self, rivals: [Size], at: Size, best: Candidate) -> Bool {
  (every rival in rivals { rival < @claims.size })
    and (every later in 1..rivals.size { rivals[later - 1] < rivals[later] })
    and every other in 0..@claims.size {
      rivals.has(other) == (other != at and not @falls_short(other, best.item, best))
    }
}

// The item's score, if it has gone, is a good fit for the claim, and wasn't rejected by it.
spec fn Office.missed_score(self, at: Size, item: Size) -> Score? {
  if @decided.is_gone(item)
      and not @decided.is_rejected(at, item)
      and ranking.score(@claims[at], @items[item], @nearby) is some(score)
      and score.total() >= 65
      and score.description >= 30 {
    score
  } else {
    none
  }
}

spec fn has_a_thing(facts: Facts) -> Bool {
  any term in facts.terms { term.kind == :thing }
}

spec fn names_every_thing(one: Facts, other: Facts) -> Bool {
  every term in other.terms { term.kind != :thing or one.terms.has(term) }
}

// So counting the items that come close says how far down the ranking they go.
proof fn close_ones_come_first(office: Office, ranked: [Candidate], best: Score) {
  require every later in 0..ranked.size {
    every earlier in 0..later { ranked[earlier].score.total() >= ranked[later].score.total() }
  }

  claim every position, offer in ranked {
    office.comes_close(offer.score, best)
      == (position < ranked.count(each => office.comes_close(each.score, best)))
  }

  if ranked.size > 0 {
    close_ones_come_first(office, ranked[..ranked.size - 1], best)
  }
}
