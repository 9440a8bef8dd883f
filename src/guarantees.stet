// The proofs of what a claimant can rely on: which items they're offered, and that nobody else is
// matched to the same one.
import ./decided
import ./decisions { Decision }
import ./inputs { Inputs }
import ./office { Margin, Office, nobody_knows }
import ./ranking

pub proof fn no_item_is_matched_twice(office: Office, one: Size, other: Size) {
  require one < other < office.claims.size
  require not office.decided.is_closed(one) and not office.decided.is_closed(other)

  spec first = office.decide(one)
  spec second = office.decide(other)
  claim if first.verdict is :matched and second.verdict is :matched {
    first.candidates[0].item != second.candidates[0].item
  }
}

// A match is always the first item of the ranking, so this covers matches too.
pub proof fn only_what_is_left_is_ranked(inputs: Inputs, margin: Margin, at: Size) {
  require inputs.is_open(at)

  spec office = Office.new(inputs, margin)
  spec decisions = inputs.decisions_made()

  // I'm never offered what has gone, what I've rejected, or what was found before I lost mine.
  claim every offer in office.decide(at).candidates {
    not decided.removes(decisions, offer.item)
      and not decisions.has(:rejected(at, offer.item))
      and inputs.claims[at].date <= inputs.items[offer.item].date
  }

  // No other decision hides an item that could be mine.
  claim every item, found in office.items {
    if ranking.could_be(office.claims[at], found)
        and not decided.removes(decisions, item)
        and not decisions.has(:rejected(at, item)) {
      any offer in office.decide(at).candidates { offer.item == item }
    }
  }
}

// `after` may differ from the decisions that were made in any of one person's rejections, and in
// the order of its rows.
pub proof fn rejecting_changes_no_other_ranking(
  inputs: Inputs,
  after: List<Decision>,
  margin: Margin,
  rejecter: Size,
  at: Size,
) {
  require inputs.is_open(at) and at != rejecter
  require differ_in_rejections_by(inputs.decisions_made(), after, rejecter)

  spec first = Office.new(inputs, margin)
  spec second = Office.new(Inputs { ..inputs, decisions: after }, margin)
  claim not decided.closes(after, at)
    and first.decide(at).candidates == second.decide(at).candidates

  // Both offices start from the same ranking, and take the same items out of it.
  prove identical(first.claims, second.claims) and identical(first.items, second.items)
  prove every item: Size { first.decided.is_gone(item) == second.decided.is_gone(item) }
  prove every item: Size {
    first.decided.is_rejected(at, item) == second.decided.is_rejected(at, item)
  }

  filter_same(
    ranking.rank(first.claims[at], first.items, inputs.nearby),
    offer => first.decided.is_left(at, offer.item),
    offer => second.decided.is_left(at, offer.item),
  )
}

spec fn differ_in_rejections_by(before: [Decision], after: [Decision], rejecter: Size) -> Bool {
  (every decision in before { after.has(decision) or is_rejection_by(decision, rejecter) })
    and every decision in after { before.has(decision) or is_rejection_by(decision, rejecter) }
}

spec fn is_rejection_by(decision: Decision, rejecter: Size) -> Bool {
  decision is :rejected(at, _) and at == rejecter
}

// The unknown place may be the claim's or the item's, and the list of nearby places may name it.
pub proof fn unknown_places_earn_nothing(inputs: Inputs, margin: Margin, at: Size) {
  require inputs.is_open(at)

  claim every offer in Office.new(inputs, margin).decide(at).candidates {
    if nobody_knows(inputs.claims[at].place_words, inputs.synonyms)
        or nobody_knows(inputs.items[offer.item].place_words, inputs.synonyms) {
      offer.score.closeness.points == 0
    }
  }
}
