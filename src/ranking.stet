// Scores the found items against one claim, and puts them in order.
import time
import ./descriptions { Kinds, Term }
import ./places { Closeness, Nearby, Place }
import ./records { Record }
import ./synonyms { Synonyms }

// All that a ranking may know of a record. It has meanings, and none of the words that were typed.
pub data Facts { terms: List<Term>, place: Place, date: time.Date }

pub fn Facts.of(record: Record, synonyms: Synonyms, kinds: Kinds) -> Facts {
  Facts {
    terms: kinds.terms(synonyms.meanings_of(record.description_words)),
    place: places.named(record.place_words, synonyms),
    date: record.date,
  }
}

pub const max_date_points = 15

pub data Score { description: descriptions.Points, closeness: Closeness, days_later: Size }

// A point goes for every two days, so there are none left after a month.
pub fn Score.date_points(self) -> Int { max(max_date_points - @days_later / 2, 0) }

pub fn Score.total(self) -> Int {
  claim 0 <= result <= 100

  @description + @closeness.points + @date_points()
}

// Returns none if the item can't be the one that was lost.
pub fn score(lost: Facts, found: Facts, nearby: Nearby) -> Score? {
  claim (result is not none) == could_be(lost, found)

  days_later = time.days_between(lost.date, found.date)
  if days_later < 0 or not descriptions.share_a_thing(lost.terms, found.terms) { return none }

  Score {
    description: descriptions.points(lost.terms, found.terms),
    closeness: nearby.closeness(lost.place, found.place),
    days_later,
  }
}

pub spec fn could_be(lost: Facts, found: Facts) -> Bool {
  lost.date <= found.date
    and any term in lost.terms { term.kind == :thing and found.terms.has(term) }
}

// `item` is a position in the list of found items.
pub data Candidate { item: Size, score: Score }

pub fn rank(lost: Facts, items: [Facts], nearby: Nearby) -> List<Candidate> {
  // No item that was found before the loss is offered.
  claim every offer in result {
    offer.item < items.size and lost.date <= items[offer.item].date
  }

  // Every item that could be the lost one is offered, with its own score.
  claim every item, found in items {
    if could_be(lost, found) {
      any offer in result { offer.item == item }
    }
  }

  claim every offer in result { score(lost, items[offer.item], nearby) == offer.score }

  // The best comes first.
  claim every later in 0..result.size {
    every earlier in 0..later { result[earlier].score.total() >= result[later].score.total() }
  }

  // Items that score the same stay in the order of their file.
  claim every later in 0..result.size {
    every earlier in 0..later {
      result[earlier].score.total() != result[later].score.total()
        or result[earlier].item < result[later].item
    }
  }

  // No item is ranked twice, or it could be held as a near tie with itself.
  claim every later in 0..result.size {
    every earlier in 0..later { result[earlier].item != result[later].item }
  }

  var candidates = List<Candidate>()
  for item, found in items {
    if score(lost, found, nearby) is some(earned) {
      candidates.push(Candidate { item, score: earned })
    }
  }

  candidates.sort_by_int(candidate => -candidate.score.total())
  candidates
}
