// Compares descriptions by the meanings of their words. No spelling reaches this module from a
// record, so it can't treat a word differently from its synonym.
import ./synonyms { Synonyms }
import ./words { Word }

pub const max_points = 60
pub type Points = Int where 0 <= it <= max_points

pub table Kind | weight: Int {
  filler       | 0
  color        | 1
  detail       | 1
  thing        | 2
}

const fillers = "a an and are at by containing for found from had has have i in inside is it its "
  + "lost my of on or pair set some that the this to very was were which with"

const colors = "beige black blue bronze brown gold gray green grey maroon navy orange pink purple "
  + "red silver tan turquoise violet white yellow"

// A word that can also name a thing, such as "light" or the stem of "shorts", doesn't belong here,
// since that thing could then never be matched.
const details = "big cotton dark denim large leather little long medium metal new old pale plastic "
  + "silk small steel striped tiny wooden wool"

// The kinds of the meanings that aren't things.
pub type Kinds { by_meaning: Map<Text, Kind> }

// An ignored word is a filler, whatever it would have been. So are its synonyms, or swapping it for
// one could change a ranking.
pub fn Kinds.new(synonyms: Synonyms, ignored: [Word]) -> Kinds {
  // Every other word keeps its kind.
  claim every meaning: Text {
    result.kind_of(meaning)
      == if is_ignored(meaning, synonyms, ignored) {
        :filler
      } else {
        Kinds.usual(synonyms).kind_of(meaning)
      }
  }

  var kinds = Kinds.usual(synonyms)
  for word in ignored { kinds.by_meaning[synonyms.meaning(word.stem)] = :filler }

  kinds
}

pub spec fn is_ignored(meaning: Str, synonyms: Synonyms, ignored: [Word]) -> Bool {
  any word in ignored { synonyms.meaning(word.stem) == meaning }
}

// A synonym of a color or a detail is one too. A filler that the clerk has listed as a synonym
// counts, since leaving it out would hide its whole group.
fn Kinds.usual(synonyms: Synonyms) -> Kinds {
  var by_meaning = Map<Text, Kind>()
  for word in words.split(fillers) {
    if not synonyms.is_listed(word.stem) { by_meaning[word.stem] = :filler }
  }

  for word in words.split(details) { by_meaning[synonyms.meaning(word.stem)] = :detail }
  for word in words.split(colors) { by_meaning[synonyms.meaning(word.stem)] = :color }

  Kinds { by_meaning }
}

pub fn Kinds.kind_of(self, meaning: Str) -> Kind { @by_meaning.get(meaning) else :thing }

pub data Term { meaning: Text, kind: Kind }

// Leaves out fillers and repeats.
pub fn Kinds.terms(self, meanings: [Text]) -> List<Term> {
  // Any word that isn't a filler, a color or a detail is a thing, and no other thing is made up.
  claim every meaning in meanings {
    @by_meaning.has(meaning)
      or any term in result { term.meaning == meaning and term.kind == :thing }
  }

  claim every term in result {
    meanings.has(term.meaning) and term.kind == (@by_meaning.get(term.meaning) else :thing)
  }

  // Just the fillers are left out.
  claim every meaning in meanings {
    (@kind_of(meaning) != :filler) == any term in result { term.meaning == meaning }
  }

  Set.of(@without_fillers(meanings))
    .keys()
    .map(meaning => Term { meaning, kind: @kind_of(meaning) })
}

pub fn Kinds.without_fillers(self, meanings: [Text]) -> List<Text> {
  meanings.filter(meaning => @kind_of(meaning) != :filler)
}

pub fn names_a_thing(terms: [Term]) -> Bool { terms.any(term => term.kind == :thing) }

// A black wallet and a black umbrella share a word, but not a thing.
pub fn share_a_thing(lost: [Term], found: [Term]) -> Bool {
  lost.any(term => term.kind == :thing and found.has(term))
}

// Is true if each names a thing that the other doesn't, like "red Nike cap" and "red Nike bag".
pub fn things_clash(lost: [Term], found: [Term]) -> Bool {
  lost.any(term => term.kind == :thing and not found.has(term))
    and found.any(term => term.kind == :thing and not lost.has(term))
}

// Is true if both name a color, and they have none in common.
pub fn colors_clash(lost: [Term], found: [Term]) -> Bool {
  lost.any(term => term.kind == :color)
    and found.any(term => term.kind == :color)
    and not lost.any(term => term.kind == :color and found.has(term))
}

// The points are in proportion to the weight of the shared words, out of all the words in both.
pub fn points(lost: [Term], found: [Term]) -> Points {
  total = lost.sum(term => term.kind.weight) + found.sum(term => term.kind.weight)
  if total == 0 { return 0 }

  shared = shared_weight(lost, found) + shared_weight(found, lost)
  earned = max_points * shared / total
  if colors_clash(lost, found) { earned / 2 } else { earned }
}

fn shared_weight(terms: [Term], others: [Term]) -> Int {
  terms.sum(term => if others.has(term) { term.kind.weight } else { 0 })
}
