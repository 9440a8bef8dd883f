// The proofs that ignored words count for nothing in a description, and change nothing else.
import ./descriptions { Kinds, is_ignored }
import ./inputs { Inputs }
import ./office { Margin, Office }
import ./ranking { Facts }
import ./records { Record }
import ./synonyms { Synonyms }
import ./words { Word }

// Any number of ignored words may be added at once, anywhere in the descriptions of both files.
pub proof fn adding_ignored_words_changes_no_outcome(
  inputs: Inputs,
  longer_claims: List<Record>,
  longer_items: List<Record>,
  margin: Margin,
  at: Size,
) {
  require differ_in_ignored_words(inputs.claims, longer_claims, inputs.synonyms, inputs.ignored)
  require differ_in_ignored_words(inputs.items, longer_items, inputs.synonyms, inputs.ignored)
  require inputs.is_open(at)

  spec longer = Inputs { ..inputs, claims: longer_claims, items: longer_items }
  claim Office.new(inputs, margin).decide(at) == Office.new(longer, margin).decide(at)

  same_facts(inputs.claims, longer_claims, inputs.synonyms, inputs.ignored)
  same_facts(inputs.items, longer_items, inputs.synonyms, inputs.ignored)
}

// `other_words` may differ from the ignored words in any way, and either list may be empty.
pub proof fn ignoring_changes_no_points_for_place_or_date(
  inputs: Inputs,
  other_words: List<Word>,
  margin: Margin,
  at: Size,
) {
  require inputs.is_open(at)

  spec first = Office.new(inputs, margin)
  spec second = Office.new(Inputs { ..inputs, ignored: other_words }, margin)
  claim every one in first.decide(at).candidates {
    every other in second.decide(at).candidates {
      if one.item == other.item {
        one.score.closeness.points == other.score.closeness.points
          and one.score.date_points() == other.score.date_points()
      }
    }
  }

  // Both offices have the same places. Without this step, the proof takes a long search.
  prove identical(first.claims[at].place, second.claims[at].place)
    and every item in 0..inputs.items.size {
      identical(first.items[item].place, second.items[item].place)
    }
}

proof fn same_facts(records: [Record], longer: [Record], synonyms: Synonyms, ignored: [Word]) {
  require differ_in_ignored_words(records, longer, synonyms, ignored)

  spec kinds = Kinds.new(synonyms, ignored)
  claim every at in 0..records.size {
    identical(Facts.of(records[at], synonyms, kinds), Facts.of(longer[at], synonyms, kinds))
  } by {
    ignored_words_are_fillers(records[at].description_words, synonyms, ignored)
    ignored_words_are_fillers(longer[at].description_words, synonyms, ignored)
  }
}

proof fn ignored_words_are_fillers(typed: [Word], synonyms: Synonyms, ignored: [Word]) {
  spec kinds = Kinds.new(synonyms, ignored)
  claim identical(
    kinds.without_fillers(synonyms.meanings_of(typed)),
    kinds.without_fillers(synonyms.meanings_of(kept(typed, synonyms, ignored))),
  )

  if typed.size > 0 {
    ignored_words_are_fillers(typed[..typed.size - 1], synonyms, ignored)
  }
}

spec fn differ_in_ignored_words(
  records: [Record],
  longer: [Record],
  synonyms: Synonyms,
  ignored: [Word],
) -> Bool {
  records.size == longer.size and every at in 0..records.size {
    records[at].date == longer[at].date
      and records[at].place_words == longer[at].place_words
      and kept(records[at].description_words, synonyms, ignored)
        == kept(longer[at].description_words, synonyms, ignored)
  }
}

// The words that aren't ignored, in order.
spec fn kept(typed: [Word], synonyms: Synonyms, ignored: [Word]) -> [Word] {
  typed.filter(word => not is_ignored(synonyms.meaning(word.stem), synonyms, ignored))
}
