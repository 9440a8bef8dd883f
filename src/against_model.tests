// Compares the whole command's reports with those of the plain model in model.tests.
import server/scenarios { run_command, write_file }
import ./main
import ./model { Entry, Lists, Place, Ruling, Word }
import ./office { Margin }
import ./typist { Season, Typist }

// Keeps a report's verdicts, the id and score of each item, and the summary.
fn outline_of(printed: Str) -> List<Text> {
  printed.lines()
    .filter(
      line => not line.is_empty() and not line.starts_with("Claim ") and not line.starts_with("   ")
    )
    .map(
      line => Text(
        if line[0] == ' ' and line[2].is_digit() { line.cut(':').0.trim() } else { line.trim() }
      )
    )
}

fn compare_with_model(
  claims: [Entry],
  items: [Entry],
  take clerk: Typist,
  margin: Margin,
  tops: [Int],
  drawn: List<Ruling>? = none,
  to_ignore: List<Word>? = none,
) {
  rulings = drawn.map(each => model.allowed(each, claims, items))
  ignored = to_ignore else []
  var files = "--found found --claims claims --synonyms synonyms --nearby nearby"
  if rulings is not none { files.add(" --decisions decisions") }
  if to_ignore is not none { files.add(" --ignore ignore") }
  scenarios.run(main.main, autostart: false, () => {
    write_file("claims", "id,description,place,lost_on\n{clerk.rows(claims, "C", ignored)}")
    write_file("found", "id,description,place,found_on\n{clerk.rows(items, "F", ignored)}")
    write_file("synonyms", clerk.synonyms_file())
    write_file("nearby", clerk.nearby_file())
    write_file("ignore", clerk.ignore_file(ignored))
    if rulings is some(given) { write_file("decisions", clerk.decisions_file(given)) }
    for top in tops {
      run = run_command("{files} --margin {margin} --top {top}")
      expect run.exit_code == 0
      expect outline_of(run.stdout)
        == model.outline(claims, items, clerk.lists, ignored, rulings, margin, top)
    }
  })
}

test "the report agrees with a plain model, whatever the lists and however the words are typed" (
  claims: List<Entry>,
  items: List<Entry>,
  own_lists: Lists?,
  season: Season,
  margin: Margin,
  few: u8,
  seed: u64,
  rulings: List<Ruling>,
) with scenarios {
  clerk = Typist.new(own_lists else model.usual_lists(), season, seed)
  compare_with_model(claims, items, clerk, margin, [items.size + 1, Int(few) % 3 + 1])
  compare_with_model(claims, items, clerk, margin, [Int(few) % 3 + 1], rulings)
}

// A longer list would leave little of the model's vocabulary.
type FewWords = List<Word> where it.size <= 6

test "the report agrees with a plain model on ignored words, wherever they're added" (
  claims: List<Entry>,
  items: List<Entry>,
  own_lists: Lists?,
  ignored: FewWords,
  margin: Margin,
  seed: u64,
  rulings: List<Ruling>?,
) with scenarios {
  clerk = Typist.new(own_lists else model.usual_lists(), :new_year, seed)
  compare_with_model(claims, items, clerk, margin, [items.size + 1], rulings, ignored)
}

// A record of an office that has only hats, so that they tie and are contested.
data Hat { color: Bool?, is_in_hall: Bool, day: HatDay }

type HatDay = Int where 0 <= it <= 6
type Hats = List<Hat> where 1 <= it.size <= 6

fn Hat.entry(self) -> Entry {
  rest: List<Word> = match @color {
    some(true) => [:red]
    some(false) => [:blue]
    none => []
  }

  Entry { first: :hat, rest, place: if @is_in_hall { :hall } else { :cafe }, day: @day }
}

test "the report agrees with a plain model on decisions about things that are much alike" (
  claims: Hats,
  items: Hats,
  rulings: List<Ruling>,
  is_strict: Bool,
  seed: u64,
) with scenarios {
  clerk = Typist.new(model.usual_lists(), :new_year, seed)
  lost = claims.map(hat => hat.entry())
  found = items.map(hat => hat.entry())
  for count in 0..=min(rulings.size, 5) {
    compare_with_model(
      lost,
      found,
      clerk,
      if is_strict { 0 } else { 10 },
      [2],
      copy rulings[..count],
    )
  }
}

// Generated lists seldom join a filler or a detail to a word that decides a ranking.
test "the report agrees with a plain model when any two kinds of word are synonyms" with scenarios {
  kinds = [Word.hat, :hall, :red, :blue, :small, :the]
  lists = Lists { synonyms: [[each(kinds), each(kinds)]], nearby: [[:the_hall, :cafe]] }
  entries = kinds.flat_map(word => [
    Entry { first: word, rest: [], place: :the_hall, day: 0 },
    Entry { first: word, rest: [:gown], place: :cafe, day: 0 },
  ])

  compare_with_model(entries, entries, Typist.new(lists, :new_year, 0), 10, [entries.size])
}

test "the report agrees with a plain model on currencies and model numbers" with scenarios {
  names = each([Word.pound, :dollar, :disc], [Word.a10, :a10s, :disc])
  lists = Lists { synonyms: [[each(names), each(names)]], nearby: [] }
  lost = Entry { first: each(names), rest: [:hat], place: :hall, day: 0 }
  found = Entry { first: :hat, rest: [each(names)], place: :hall, day: 0 }
  compare_with_model([lost], [found], Typist.new(lists, :new_year, 0), 10, [1])
}

test "the report agrees with a plain model on gray and grey, listed or not" with scenarios {
  spellings = [Word.gray, :grey]
  line: List<Word> = [each(Word.gray, :grey, :disc), each(Word.grey, :crimson, :blue)]
  lists = Lists { synonyms: [line], nearby: [] }
  ignored: List<Word> = if each(true, false) { [each(spellings)] } else { [] }
  entries = [Word.gray, :grey, :crimson, :blue, :the].map(word => {
    Entry { first: word, rest: [:hat], place: :hall, day: 0 }
  })

  clerk = Typist.new(lists, :new_year, 0)
  compare_with_model(entries, entries, clerk, 10, [entries.size], to_ignore: ignored)
}

// Generated lists seldom give "unknown" or "N/A" a synonym that's also a place.
test "the report agrees with a plain model on every pair of places" with scenarios {
  lists = Lists {
    synonyms: [[each(Word.unknown, :n, :a), each(Word.hat, :hall, :cafe)]],
    nearby: [[:unknown, :n_a, :campus], [:unknown_hall, :bistro]],
  }

  entries = Place.all.map(place => Entry { first: :gown, rest: [], place, day: 0 })
  compare_with_model(entries, entries, Typist.new(lists, :new_year, 0), 10, [entries.size])
}

test "the report agrees with a plain model when a word of any place is ignored" with scenarios {
  ignored = each(Word.hall, :bistro, :campus, :the, :unknown, :n, :a)
  entries = Place.all.map(place => Entry { first: :gown, rest: [], place, day: 0 })
  clerk = Typist.new(model.usual_lists(), :new_year, 0)
  compare_with_model(entries, entries, clerk, 10, [entries.size], to_ignore: [ignored])
}
