// The proofs that ignored words count for nothing in a description, and change nothing else.
import ./decided
import ./decisions { Decision }
import ./descriptions { Kinds, is_ignored }
import ./office { Margin, Office }
import ./places { Nearby }
import ./ranking { Facts }
import ./records { Record }
import ./synonyms { Synonyms }
import ./words { Word }

// Any number of ignored words may be added at once, anywhere in the descriptions of both files.
pub proof fn adding_ignored_words_changes_no_outcome(
  claims: [Record],
  longer_claims: [Record],
  items: [Record],
  longer_items: [Record],
  synonyms: Synonyms,
  ignored: [Word],
  nearby: Nearby,
  decisions: [Decision],
  margin: Margin,
  at: Size,
) {
  require differ_in_ignored_words(claims, longer_claims, synonyms, ignored)
  require differ_in_ignored_words(items, longer_items, synonyms, ignored)
  require at < claims.size and not decided.closes(decisions, at)

  claim Office.new(claims, items, synonyms, ignored, nearby, decisions, margin).decide(at)
    == Office.new(longer_claims, longer_items, synonyms, ignored, nearby, decisions, margin)
      .decide(at)

  same_facts(claims, longer_claims, synonyms, ignored)
  same_facts(items, longer_items, synonyms, ignored)
}

// The two lists may differ in any way, and either may be empty.
pub proof fn ignoring_changes_no_points_for_place_or_date(
  claims: [Record],
  items: [Record],
  synonyms: Synonyms,
  before: [Word],
  after: [Word],
  nearby: Nearby,
  decisions: [Decision],
  margin: Margin,
  at: Size,
) {
  require at < claims.size and not decided.closes(decisions, at)

  spec first = Office.new(claims, items, synonyms, before, nearby, decisions, margin)
  spec second = Office.new(claims, items, synonyms, after, nearby, decisions, margin)
  claim every one in first.decide(at).candidates {
    every other in second.decide(at).candidates {
      if one.item == other.item {
        one.score.closeness.points == other.score.closeness.points
          and one.score.date_points() == other.score.date_points()
      }
    }
  }

  // Both offices have the same places. Without this step, the proof takes a long search.
  prove identical(first.claims[at].place, second.claims[at].place)
    and every item in 0..items.size { identical(first.items[item].place, second.items[item].place) }
}

proof fn same_facts(records: [Record], longer: [Record], synonyms: Synonyms, ignored: [Word]) {
  require differ_in_ignored_words(records, longer, synonyms, ignored)

  spec kinds = Kinds.new(synonyms, ignored)
  claim every at in 0..records.size {
    identical(Facts.of(records[at], synonyms, kinds), Facts.of(longer[at], synonyms, kinds))
  } by {
    ignored_words_are_fillers(records[at].description_words, synonyms, ignored)
    ignored_words_are_fillers(longer[at].description_words, synonyms, ignored)
  }
}

proof fn ignored_words_are_fillers(typed: [Word], synonyms: Synonyms, ignored: [Word]) {
  spec kinds = Kinds.new(synonyms, ignored)
  claim identical(
    kinds.without_fillers(synonyms.meanings_of(typed)),
    kinds.without_fillers(synonyms.meanings_of(kept(typed, synonyms, ignored))),
  )

  if typed.size > 0 {
    ignored_words_are_fillers(typed[..typed.size - 1], synonyms, ignored)
  }
}

spec fn differ_in_ignored_words(
  records: [Record],
  longer: [Record],
  synonyms: Synonyms,
  ignored: [Word],
) -> Bool {
  records.size == longer.size and every at in 0..records.size {
    records[at].date == longer[at].date
      and records[at].place_words == longer[at].place_words
      and kept(records[at].description_words, synonyms, ignored)
        == kept(longer[at].description_words, synonyms, ignored)
  }
}

// The words that aren't ignored, in order.
spec fn kept(typed: [Word], synonyms: Synonyms, ignored: [Word]) -> [Word] {
  typed.filter(word => not is_ignored(synonyms.meaning(word.stem), synonyms, ignored))
}
