// The proof that swapping words for their synonyms never changes a ranking or a verdict.
import ./descriptions { Kinds }
import ./inputs { Inputs }
import ./office { Margin, Office }
import ./places { Group, Nearby }
import ./ranking { Facts }
import ./records { Record }
import ./synonyms { Synonyms }
import ./words { Word }

// Any number of words may be swapped at once, in the descriptions and places of both files.
pub proof fn swapping_changes_no_outcome(
  inputs: Inputs,
  swapped_claims: List<Record>,
  swapped_items: List<Record>,
  margin: Margin,
  at: Size,
) {
  require records_agree(inputs.claims, swapped_claims, inputs.synonyms)
  require records_agree(inputs.items, swapped_items, inputs.synonyms)
  require inputs.is_open(at)

  spec swapped = Inputs { ..inputs, claims: swapped_claims, items: swapped_items }
  claim Office.new(inputs, margin).decide(at) == Office.new(swapped, margin).decide(at)

  spec kinds = Kinds.new(inputs.synonyms, inputs.ignored)
  same_facts(inputs.claims, swapped_claims, inputs.synonyms, kinds)
  same_facts(inputs.items, swapped_items, inputs.synonyms, kinds)
}

// The same holds of the descriptions and places as they're typed in the two files.
pub proof fn retyping_changes_no_outcome(
  inputs: Inputs,
  retyped_claims: List<Record>,
  retyped_items: List<Record>,
  margin: Margin,
  at: Size,
) {
  require cells_agree(inputs.claims, retyped_claims, inputs.synonyms)
  require cells_agree(inputs.items, retyped_items, inputs.synonyms)
  require inputs.is_open(at)

  spec retyped = Inputs { ..inputs, claims: retyped_claims, items: retyped_items }
  claim Office.new(inputs, margin).decide(at) == Office.new(retyped, margin).decide(at)

  retyped_records_agree(inputs.claims, retyped_claims, inputs.synonyms)

  // Once both files' words agree, the proof above applies.
  retyped_records_agree(inputs.items, retyped_items, inputs.synonyms)
  swapping_changes_no_outcome(inputs, retyped_claims, retyped_items, margin, at)
}

// Swapping words in the list of nearby places changes nothing either.
pub proof fn swapping_keeps_places_near(lines: [Group], swapped: [Group], synonyms: Synonyms) {
  require lines.size == swapped.size
  require every at in 0..lines.size { entries_agree(lines[at], swapped[at], synonyms) }

  claim identical(Nearby.of(lines, synonyms), Nearby.of(swapped, synonyms))

  prove every at in 0..lines.size {
    identical(places.places_in(lines[at], synonyms), places.places_in(swapped[at], synonyms))
  }
}

proof fn retyped_records_agree(typed: [Record], retyped: [Record], synonyms: Synonyms) {
  require cells_agree(typed, retyped, synonyms)

  claim records_agree(typed, retyped, synonyms)

  prove every at in 0..typed.size {
    words_agree(typed[at].description_words, retyped[at].description_words, synonyms)
      and words_agree(typed[at].place_words, retyped[at].place_words, synonyms)
  } by {
    split_texts_agree(typed[at].description, retyped[at].description, synonyms)

    // A place's name is split just as a description is.
    split_texts_agree(typed[at].place, retyped[at].place, synonyms)
  }
}

proof fn split_texts_agree(text: Str, swapped: Str, synonyms: Synonyms) {
  require texts_agree(text, swapped, synonyms)

  claim words_agree(words.split(text), words.split(swapped), synonyms)

  spec parts = words.pieces(text).map(piece => words.words_in(piece))
  spec others = words.pieces(swapped).map(piece => words.words_in(piece))
  flat_map_same(words.pieces(text), piece => words.words_in(piece), parts, part => part)
  flat_map_same(words.pieces(swapped), piece => words.words_in(piece), others, part => part)
  joined_words_agree(parts, others, synonyms)
}

proof fn joined_words_agree(pieces: [List<Word>], swapped: [List<Word>], synonyms: Synonyms) {
  require entries_agree(pieces, swapped, synonyms)

  claim words_agree(pieces.flat_map(piece => piece), swapped.flat_map(piece => piece), synonyms)

  if pieces.size > 0 {
    joined_words_agree(pieces[..pieces.size - 1], swapped[..pieces.size - 1], synonyms)
  }
}

proof fn same_facts(records: [Record], swapped: [Record], synonyms: Synonyms, kinds: Kinds) {
  require records_agree(records, swapped, synonyms)

  claim every at in 0..records.size {
    identical(Facts.of(records[at], synonyms, kinds), Facts.of(swapped[at], synonyms, kinds))
  } by {
    // The swapped description has the same meanings, and so the same terms.
    same_meanings(records[at].description_words, swapped[at].description_words, synonyms)

    // A place's name goes through the synonyms just as a description does.
    same_meanings(records[at].place_words, swapped[at].place_words, synonyms)
  }
}

proof fn same_meanings(words: [Word], swapped: [Word], synonyms: Synonyms) {
  require words_agree(words, swapped, synonyms)

  claim identical(synonyms.meanings_of(words), synonyms.meanings_of(swapped))
}

// `records.read` claims that each record has its own words.
spec fn cells_agree(typed: [Record], retyped: [Record], synonyms: Synonyms) -> Bool {
  typed.size == retyped.size and every at in 0..typed.size {
    typed[at].has_its_own_words()
      and retyped[at].has_its_own_words()
      and typed[at].date == retyped[at].date
      and texts_agree(typed[at].description, retyped[at].description, synonyms)
      and texts_agree(typed[at].place, retyped[at].place, synonyms)
  }
}

// Is true if each piece between spaces or ASCII punctuation is kept, or replaced by one that means
// the same.
spec fn texts_agree(text: Str, swapped: Str, synonyms: Synonyms) -> Bool {
  pieces = words.pieces(text)
  others = words.pieces(swapped)
  pieces.size == others.size and every at in 0..pieces.size {
    pieces[at] == others[at]
      or words_agree(words.words_in(pieces[at]), words.words_in(others[at]), synonyms)
  }
}

spec fn entries_agree(entries: [List<Word>], swapped: [List<Word>], synonyms: Synonyms) -> Bool {
  entries.size == swapped.size
    and every at in 0..entries.size { words_agree(entries[at], swapped[at], synonyms) }
}

spec fn records_agree(records: [Record], swapped: [Record], synonyms: Synonyms) -> Bool {
  records.size == swapped.size and every at in 0..records.size {
    records[at].date == swapped[at].date
      and words_agree(records[at].description_words, swapped[at].description_words, synonyms)
      and words_agree(records[at].place_words, swapped[at].place_words, synonyms)
  }
}

// `synonyms.read` claims that the words of each of the clerk's groups have the same meaning.
spec fn words_agree(words: [Word], swapped: [Word], synonyms: Synonyms) -> Bool {
  words.size == swapped.size and every at in 0..words.size {
    synonyms.meaning(words[at].stem) == synonyms.meaning(swapped[at].stem)
  }
}
