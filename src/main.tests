// These tests run the real main on a simulated machine.
import server/scenarios { CommandResult, run_command, write_file }
import ./model { Entry, Lists, Place, Ruling, Word }
import ./typist { Season, Typist }

const found_file = """
  id,description,place,found_on
  F1,knapsack,Cafe,2027-01-04
  F2,knapsack,Yard,2027-01-04
  """
const claims_file = "id,description,place,lost_on\nC1,backpack,Hall,2027-01-04\n"
const records_only = "--found found --claims claims"
const all_files = "{records_only} --synonyms synonyms --nearby nearby"
const with_decisions = "{all_files} --decisions decisions"
const every_file = "{with_decisions} --ignore ignore"

fn with_tool(scene: fn()) {
  scenarios.run(main, autostart: false, () => {
    write_file("found", found_file)
    write_file("claims", claims_file)
    write_file("synonyms", "backpack, knapsack\n")
    write_file("nearby", "Hall, Cafe\n")
    write_file("ignore", "")
    write_file("decisions", "claim,item,decision\n")
    scene()
  })
}

test "the four files make a report" with scenarios {
  stdout = """
    Claim C1: backpack (lost 2027-01-04 at Hall)
      MATCH: F1
      1. F1, score 90: knapsack
           description 60: both say backpack = knapsack
           place 15: found at Cafe, near Hall
           date 15: found 2027-01-04, the same day
      and 1 more, scoring 75 or less

    1 claim: 1 matched, 0 held for review, 0 with no match

    """

  with_tool(() => {
    expect run_command("{all_files} --top 1") == CommandResult { stdout }
  })
}

test "the lists are optional, and the margin can be set" with scenarios {
  with_tool(() => {
    expect run_command(records_only).stdout.contains("NO MATCH")
    expect run_command("{records_only} --synonyms synonyms").stdout.contains("REVIEW: the top 2")
    expect run_command("{all_files} --margin 15").stdout.contains("are within 15 points")
  })
}

test "--margin sets the near tie, and --top can't cut it short" with scenarios {
  found = """
    id,description,place,found_on
    F1,Hat,Hall,2027-01-08
    F2,Hat,Hall,2027-01-06
    F3,Hat,Hall,2027-01-04
    """
  stdout = """
    Claim C1: Hat (lost 2027-01-04 at Hall)
      REVIEW: the top 2 items are within 1 point
      1. F3, score 100: Hat
           description 60: both say hat
           place 25: found at Hall, the same place
           date 15: found 2027-01-04, the same day
      2. F2, score 99: Hat
           description 60: both say hat
           place 25: found at Hall, the same place
           date 14: found 2027-01-06, 2 days later
      and 1 more, scoring 98 or less

    1 claim: 0 matched, 1 held for review, 0 with no match

    """

  with_tool(() => {
    write_file("found", found)
    write_file("claims", "id,description,place,lost_on\nC1,Hat,Hall,2027-01-04\n")
    expect run_command("{records_only} --margin 1 --top 1") == CommandResult { stdout }
  })
}

test "a mistake in any file gives its name and line, and no report" with scenarios {
  (file, text, message) = each(
    ("found", claims_file, "line 1: there's no column named found_on"),
    ("claims", claims_file + ",hat,,2027-01-04", "line 3: the id is blank"),
    (
      "claims",
      """
        id,description,place,lost_on
        C1,"Laptop, 13"" screen",Platform 1,2027-01-04
        C2,"Black wallet
        with cards",Platform 1,2027-01-04
        """,
      "line 3: a quote isn't closed: keep each row on one line, and look for a stray quote",
    ),
    ("synonyms", "tee, t-shirt", "line 1: a synonym has to be one word, not \"t shirt\""),
    ("synonyms", "hat, cap\nt-shirt, ???\n", "line 2: an entry has no letters or digits"),
    ("nearby", "\nHall", "line 2: expected two or more entries, with commas between them"),
    (
      "nearby",
      "# Near one another\nHall, Cafe\nPlatform 1, Platform 2 # over the bridge\n",
      "line 3: a comment needs its own line",
    ),
    (
      "ignore",
      "think\n\nleft, this morning\n",
      "line 3: an entry has to be one word, not \"this morning\"",
    ),
    ("ignore", "left, ???", "line 1: an entry has no letters or digits"),
    ("ignore", "left\nt-shirt, ???\n", "line 2: an entry has to be one word, not \"t shirt\""),
    ("decisions", "", "line 1: there's no column named claim"),
    ("decisions", "claim,item,decision\nC1,f2,returned", "line 2: no item has the id f2"),
  )

  with_tool(() => {
    write_file(file, text)
    expect run_command(every_file)
      == CommandResult { exit_code: 1, stderr: "lostmatch: {file}: {message}\n" }
  })
}

test "a mistyped year in either file is a mistake" with scenarios {
  found = """
    id,description,place,found_on
    F1,hat,Hall,2000-01-01
    F2,scarf,Hall,2099-12-31
    F3,black wallet,Hall,1999-12-31
    """
  claims = """
    id,description,place,lost_on
    C1,hat,Hall,2027-01-04
    C2,black wallet,Hall,2100-01-01
    """
  (file, text, line, date) =
    each(("found", found, 4, "1999-12-31"), ("claims", claims, 3, "2100-01-01"))

  message = "expected a date from 2000-01-01 to 2099-12-31, not \"{date}\""
  with_tool(() => {
    write_file(file, text)
    expect run_command(records_only)
      == CommandResult { exit_code: 1, stderr: "lostmatch: {file}: line {line}: {message}\n" }
  })
}

test "a missing file or a wrong option exits with 2" with scenarios {
  with_tool(() => {
    expect run_command("{records_only} {each("--nearby", "--ignore", "--decisions")} x")
      == CommandResult { exit_code: 2, stderr: "lostmatch: x: no such file or folder\n" }
    expect run_command("{records_only} --margin 101") == CommandResult {
      exit_code: 2,
      stderr: "lostmatch: --margin must be 0 to 100 (see --help)\n",
    }
  })
}

test "a second file for one option isn't used in place of the first" with scenarios {
  file = each("found", "claims", "synonyms", "nearby", "ignore", "decisions")
  with_tool(() => {
    expect run_command("{every_file} --{file} {file}") == CommandResult {
      exit_code: 2,
      stderr: "lostmatch: --{file} was given twice (see --help)\n",
    }
  })
}

test "a file that isn't UTF-8 stops the run" with scenarios {
  file = each("found", "claims", "synonyms", "nearby", "ignore", "decisions")
  with_tool(() => {
    write_file(file, [u8('c'), 'a', 'f', 0xe9])
    expect run_command(every_file)
      == CommandResult { exit_code: 2, stderr: "lostmatch: {file}: it isn't UTF-8 text\n" }
  })
}

test "plurals count in places and in both lists, but glasses aren't a glass" with scenarios {
  stdout = """
    Claim C1: passes (lost 2027-01-04 at Bus)
      MATCH: F1
      1. F1, score 100: permit
           description 60: both say passes = permit
           place 25: found at Buses, the same place
           date 15: found 2027-01-04, the same day

    Claim C2: glasses (lost 2027-01-04 at Hall)
      NO MATCH: nothing like it has been found on or after that day

    Claim C3: dress (lost 2027-01-04 at Hall)
      MATCH: F3
      1. F3, score 90: gown
           description 60: both say dress = gown
           place 15: found at Bus, near Hall
           date 15: found 2027-01-04, the same day

    3 claims: 2 matched, 0 held for review, 1 with no match

    """

  with_tool(() => {
    write_file(
      "found",
      """
        id,description,place,found_on
        F1,permit,Buses,2027-01-04
        F2,glass,Hall,2027-01-04
        F3,gown,Bus,2027-01-04
        """,
    )
    write_file(
      "claims",
      """
        id,description,place,lost_on
        C1,passes,Bus,2027-01-04
        C2,glasses,Hall,2027-01-04
        C3,dress,Hall,2027-01-04
        """,
    )
    write_file("synonyms", "pass, permit\ndresses, gown\n")
    write_file("nearby", "Hall, Buses\n")
    expect run_command(all_files) == CommandResult { stdout }
  })
}

test "the words in --ignore's file are taken out of claims and items" with scenarios {
  found = """
    id,description,place,found_on
    F1,Black wallet,Platform 1,2027-01-04
    F2,Umbrella left on train,Platform 1,2027-01-04
    """
  claims = """
    id,description,place,lost_on
    C1,I think I left my black wallet on the train this morning,Platform 1,2027-01-04
    """
  stdout = """
    Claim C1: I think I left my black wallet on the train this morning (lost 2027-01-04 at Platform 1)
      MATCH: F1
      1. F1, score 100: Black wallet
           description 60: both say black, wallet
           place 25: found at Platform 1, the same place
           date 15: found 2027-01-04, the same day

    1 claim: 1 matched, 0 held for review, 0 with no match

    """

  with_tool(() => {
    write_file("found", found)
    write_file("claims", claims)
    write_file("ignore", "# Chatter\nthink, left, train\nmorning\n")
    expect run_command("{records_only} --ignore ignore") == CommandResult { stdout }
  })
}

// Keeps a report's verdicts, the id and score of each item, and the summary.
fn outline_of(printed: Str) -> List<Text> {
  printed.lines()
    .filter(
      line => not line.is_empty() and not line.starts_with("Claim ") and not line.starts_with("   ")
    )
    .map(
      line => Text(
        if line[0] == ' ' and line[2].is_digit() { line.cut(':').0.trim() } else { line.trim() }
      )
    )
}

fn compare_with_model(
  claims: [Entry],
  items: [Entry],
  take clerk: Typist,
  margin: Margin,
  tops: [Int],
  drawn: List<Ruling>? = none,
  to_ignore: List<Word>? = none,
) {
  rulings = drawn.map(each => model.allowed(each, claims, items))
  ignored = to_ignore else []
  var files = Text(if rulings is none { all_files } else { with_decisions })
  if to_ignore is not none { files.add(" --ignore ignore") }
  with_tool(() => {
    write_file("claims", "id,description,place,lost_on\n{clerk.rows(claims, "C", ignored)}")
    write_file("found", "id,description,place,found_on\n{clerk.rows(items, "F", ignored)}")
    write_file("synonyms", clerk.synonyms_file())
    write_file("nearby", clerk.nearby_file())
    write_file("ignore", clerk.ignore_file(ignored))
    if rulings is some(given) { write_file("decisions", clerk.decisions_file(given)) }
    for top in tops {
      run = run_command("{files} --margin {margin} --top {top}")
      expect run.exit_code == 0
      expect outline_of(run.stdout)
        == model.outline(claims, items, clerk.lists, ignored, rulings, margin, top)
    }
  })
}

test "the report agrees with a plain model, whatever the lists and however the words are typed" (
  claims: List<Entry>,
  items: List<Entry>,
  own_lists: Lists?,
  season: Season,
  margin: Margin,
  few: u8,
  seed: u64,
  rulings: List<Ruling>,
) with scenarios {
  clerk = Typist.new(own_lists else model.usual_lists(), season, seed)
  compare_with_model(claims, items, clerk, margin, [items.size + 1, Int(few) % 3 + 1])
  compare_with_model(claims, items, clerk, margin, [Int(few) % 3 + 1], rulings)
}

// A longer list would leave little of the model's vocabulary.
type FewWords = List<Word> where it.size <= 6

test "the report agrees with a plain model on ignored words, wherever they're added" (
  claims: List<Entry>,
  items: List<Entry>,
  own_lists: Lists?,
  ignored: FewWords,
  margin: Margin,
  seed: u64,
  rulings: List<Ruling>?,
) with scenarios {
  clerk = Typist.new(own_lists else model.usual_lists(), :new_year, seed)
  compare_with_model(claims, items, clerk, margin, [items.size + 1], rulings, ignored)
}

// A record of an office that has only hats, so that they tie and are contested.
data Hat { color: Bool?, is_in_hall: Bool, day: HatDay }

type HatDay = Int where 0 <= it <= 6
type Hats = List<Hat> where 1 <= it.size <= 6

fn Hat.entry(self) -> Entry {
  rest: List<Word> = match @color {
    some(true) => [:red]
    some(false) => [:blue]
    none => []
  }

  Entry { first: :hat, rest, place: if @is_in_hall { :hall } else { :cafe }, day: @day }
}

test "the report agrees with a plain model on decisions about things that are much alike" (
  claims: Hats,
  items: Hats,
  rulings: List<Ruling>,
  is_strict: Bool,
  seed: u64,
) with scenarios {
  clerk = Typist.new(model.usual_lists(), :new_year, seed)
  lost = claims.map(hat => hat.entry())
  found = items.map(hat => hat.entry())
  for count in 0..=min(rulings.size, 5) {
    compare_with_model(
      lost,
      found,
      clerk,
      if is_strict { 0 } else { 10 },
      [2],
      copy rulings[..count],
    )
  }
}

// Generated lists seldom join a filler or a detail to a word that decides a ranking.
test "the report agrees with a plain model when any two kinds of word are synonyms" with scenarios {
  kinds = [Word.hat, :hall, :red, :blue, :small, :the]
  lists = Lists { synonyms: [[each(kinds), each(kinds)]], nearby: [[:the_hall, :cafe]] }
  entries = kinds.flat_map(word => [
    Entry { first: word, rest: [], place: :the_hall, day: 0 },
    Entry { first: word, rest: [:gown], place: :cafe, day: 0 },
  ])

  compare_with_model(entries, entries, Typist.new(lists, :new_year, 0), 10, [entries.size])
}

test "the report agrees with a plain model on currencies and model numbers" with scenarios {
  names = each([Word.pound, :dollar, :disc], [Word.a10, :a10s, :disc])
  lists = Lists { synonyms: [[each(names), each(names)]], nearby: [] }
  lost = Entry { first: each(names), rest: [:hat], place: :hall, day: 0 }
  found = Entry { first: :hat, rest: [each(names)], place: :hall, day: 0 }
  compare_with_model([lost], [found], Typist.new(lists, :new_year, 0), 10, [1])
}

test "the report agrees with a plain model on gray and grey, listed or not" with scenarios {
  spellings = [Word.gray, :grey]
  line: List<Word> = [each(Word.gray, :grey, :disc), each(Word.grey, :crimson, :blue)]
  lists = Lists { synonyms: [line], nearby: [] }
  ignored: List<Word> = if each(true, false) { [each(spellings)] } else { [] }
  entries = [Word.gray, :grey, :crimson, :blue, :the].map(word => {
    Entry { first: word, rest: [:hat], place: :hall, day: 0 }
  })

  clerk = Typist.new(lists, :new_year, 0)
  compare_with_model(entries, entries, clerk, 10, [entries.size], to_ignore: ignored)
}

// Generated lists seldom give "unknown" or "N/A" a synonym that's also a place.
test "the report agrees with a plain model on every pair of places" with scenarios {
  lists = Lists {
    synonyms: [[each(Word.unknown, :n, :a), each(Word.hat, :hall, :cafe)]],
    nearby: [[:unknown, :n_a, :campus], [:unknown_hall, :bistro]],
  }

  entries = Place.all.map(place => Entry { first: :gown, rest: [], place, day: 0 })
  compare_with_model(entries, entries, Typist.new(lists, :new_year, 0), 10, [entries.size])
}

test "the report agrees with a plain model when a word of any place is ignored" with scenarios {
  ignored = each(Word.hall, :bistro, :campus, :the, :unknown, :n, :a)
  entries = Place.all.map(place => Entry { first: :gown, rest: [], place, day: 0 })
  clerk = Typist.new(model.usual_lists(), :new_year, 0)
  compare_with_model(entries, entries, clerk, 10, [entries.size], to_ignore: [ignored])
}
