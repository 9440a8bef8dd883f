// Writes the model's records and lists as people might type them. The model doesn't see these
// choices, so none of them may change an outcome.
import random
import time
import ./model { Entry, Lists, Ruling, Word }

const gaps: List<Text> = [" ", ", ", "-", "/", " (", "). ", "—", "\u{a0}", "™ ", " \"", "…"]
const contractions: List<Text> = ["'d", "’D", "'ll", "'m", "'re", "’ve"]

pub type Typist { pub readonly lists: Lists, first_day: time.Date, rng: random.Rng }

// The records' days may span a new year or a leap day, or be the first or last that are accepted.
pub table Season | first_day: Str {
  new_year       | "2026-12-30"
  leap_day       | "2028-02-27"
  no_leap_day    | "2027-02-27"
  first_days     | "2000-01-01"
  last_days      | "2099-11-01"
}

pub fn Typist.new(take lists: Lists, season: Season, seed: u64) -> Typist {
  first_day = time.Date.parse(season.first_day) else panic("a season's date is valid")
  Typist { lists, first_day, rng: random.new(seed) }
}

// Any of the `ignored` words may be added to a description, anywhere in it.
pub fn Typist.rows(edit self, entries: [Entry], id_prefix: Str, ignored: [Word]) -> Text {
  var text = ""
  for at, entry in entries {
    var words = entry.words()
    for word in ignored {
      if @rng.below(2) == 0 { words.insert(@rng.below(words.size + 1), word) }
    }

    description = @cell(words)
    place = @cell(model.words_of(entry.place))
    date = @first_day.plus_days(entry.day) else panic("a season has room for every day")
    text.add("{id_prefix}{at},{description},{place},{date}\n")
  }

  text
}

pub fn Typist.synonyms_file(edit self) -> Text {
  lines = copy @lists.synonyms
  lines.map(line => line.map(word => @spelling(word)).join(", ")).join("\n")
}

pub fn Typist.nearby_file(edit self) -> Text {
  lines = copy @lists.nearby
  lines.map(line => line.map(place => @cell(model.words_of(place))).join(",")).join("\r\n")
}

pub fn Typist.ignore_file(edit self, ignored: [Word]) -> Text {
  ends = [", ", ",,", "\n", "\r\n\r\n", "\n# hat, red\n"]
  ignored.map(word => @spelling(word) + ends[@rng.below(ends.size)]).join("")
}

// The rows may come in any order.
pub fn Typist.decisions_file(edit self, rulings: [Ruling]) -> Text {
  var rows = rulings.map(ruling => {
    claim_id = if ruling.action == :disposed { "" } else { "C{ruling.at}" }
    item_id = if ruling.action == :withdrawn { "" } else { "F{ruling.item}" }
    word = if @rng.below(2) == 0 {
      Text(ruling.action.name)
    } else {
      ruling.action.name.upper_ascii()
    }

    "{claim_id},{item_id},{word}\n"
  })

  @rng.shuffle(edit rows)
  "claim,item,decision\n{rows.join("")}"
}

// Writes a quoted cell, with any synonym in place of each word.
fn Typist.cell(edit self, words: [Word]) -> Text {
  var text = "", follows_sign = false
  for at, word in words {
    group = @lists.group_of(word)
    typed = group[@rng.below(group.size)]
    needs_gap = not follows_sign and not typed.is_sign()
    if at > 0 and (needs_gap or @rng.below(2) == 0) { text.add(@gap()) }
    text.add(@spelling(typed))
    follows_sign = typed.is_sign()
  }

  if @rng.below(2) == 0 { text.add(@gap()) }
  "\"{text.replace("\"", "\"\"")}\""
}

fn Typist.gap(edit self) -> Text { gaps[@rng.below(gaps.size)] }

fn Typist.spelling(edit self, word: Word) -> Text {
  if word.is_sign() { return word.plural }

  var typed = @form(word)
  while @rng.below(4) == 0 { typed.add(contractions[@rng.below(contractions.size)]) }
  typed
}

fn Typist.form(edit self, word: Word) -> Text {
  form = if @rng.below(2) == 0 { word.name } else { word.plural }
  match @rng.below(8) {
    0 => form.upper_ascii()
    1 => form.replace("e", "é").replace("a", "À")
    2 => form.replace("s", "s\u{30c}")
    3 => form.replace("c", "c\u{ad}")
    4 => "{word.name}’s"
    5 => "'{form}'"
    else => form
  }
}
