// The proof that swapping words for their synonyms never changes a ranking or a verdict.
import ./descriptions { Kinds }
import ./office { Margin, Office }
import ./places { Nearby }
import ./ranking { Facts }
import ./records { Record }
import ./synonyms { Synonyms }
import ./words { Word }

// Any number of words may be swapped at once, in the descriptions and places of both files.
pub proof fn swapping_changes_no_outcome(
  claims: [Record],
  swapped_claims: [Record],
  items: [Record],
  swapped_items: [Record],
  synonyms: Synonyms,
  nearby: Nearby,
  margin: Margin,
  at: Size,
) {
  require records_agree(claims, swapped_claims, synonyms)
  require records_agree(items, swapped_items, synonyms)
  require at < claims.size

  claim Office.new(claims, items, synonyms, nearby, margin).decide(at)
    == Office.new(swapped_claims, swapped_items, synonyms, nearby, margin).decide(at)

  same_facts(claims, swapped_claims, synonyms, Kinds.new(synonyms))
  same_facts(items, swapped_items, synonyms, Kinds.new(synonyms))
}

proof fn same_facts(records: [Record], swapped: [Record], synonyms: Synonyms, kinds: Kinds) {
  require records_agree(records, swapped, synonyms)

  claim every at in 0..records.size {
    identical(Facts.of(records[at], synonyms, kinds), Facts.of(swapped[at], synonyms, kinds))
  } by {
    same_meanings(records[at].description_words, swapped[at].description_words, synonyms)

    // A place's name goes through the synonyms just as a description does.
    same_meanings(records[at].place_words, swapped[at].place_words, synonyms)
  }
}

proof fn same_meanings(words: [Word], swapped: [Word], synonyms: Synonyms) {
  require words_agree(words, swapped, synonyms)

  claim identical(synonyms.meanings_of(words), synonyms.meanings_of(swapped))
}

spec fn records_agree(records: [Record], swapped: [Record], synonyms: Synonyms) -> Bool {
  records.size == swapped.size and every at in 0..records.size {
    records[at].date == swapped[at].date
      and words_agree(records[at].description_words, swapped[at].description_words, synonyms)
      and words_agree(records[at].place_words, swapped[at].place_words, synonyms)
  }
}

// `Synonyms.of` claims that the words of each of the clerk's groups have the same meaning.
spec fn words_agree(words: [Word], swapped: [Word], synonyms: Synonyms) -> Bool {
  words.size == swapped.size and every at in 0..words.size {
    synonyms.meaning(words[at].stem) == synonyms.meaning(swapped[at].stem)
  }
}
