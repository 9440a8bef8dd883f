// A small station for the tests of rankings and verdicts.
import time
import ./descriptions { Kinds }
import ./places { Nearby }
import ./ranking { Facts }
import ./records { Record }
import ./synonyms { Synonyms }
import ./words

fn known_synonyms() -> Synonyms { synonyms.read("backpack, knapsack") }

pub fn nearby() -> Nearby { places.read("Hall, Cafe", known_synonyms()) }

pub fn facts(description: Str, place: Str = "Hall", date: Str = "2027-01-01") -> Facts {
  record = Record {
    id: "",
    description,
    description_words: words.split(description),
    place,
    place_words: words.split(place),
    date: time.Date.parse(date) else panic("a sample's date is valid"),
  }

  known = known_synonyms()
  Facts.of(record, known, Kinds.new(known, []))
}
