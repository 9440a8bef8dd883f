// The command's options, messages and exit codes. These tests run the real main on a simulated
// machine.
import server/scenarios { CommandResult, run_command, write_file }

const found_file = """
  id,description,place,found_on
  F1,knapsack,Cafe,2027-01-04
  F2,knapsack,Yard,2027-01-04
  """
const claims_file = "id,description,place,lost_on\nC1,backpack,Hall,2027-01-04\n"
const records_only = "--found found --claims claims"
const with_synonyms_and_nearby = "{records_only} --synonyms synonyms --nearby nearby"
const every_file = "{with_synonyms_and_nearby} --decisions decisions --ignore ignore"

fn with_tool(scene: fn()) {
  scenarios.run(main, autostart: false, () => {
    write_file("found", found_file)
    write_file("claims", claims_file)
    write_file("synonyms", "backpack, knapsack\n")
    write_file("nearby", "Hall, Cafe\n")
    write_file("ignore", "")
    write_file("decisions", "claim,item,decision\n")
    scene()
  })
}

test "the records, synonyms and nearby places make a report" with scenarios {
  stdout = """
    Claim C1: backpack (lost 2027-01-04 at Hall)
      MATCH: F1
      1. F1, score 90: knapsack
           description 60: both say backpack = knapsack
           place 15: found at Cafe, near Hall
           date 15: found 2027-01-04, the same day
      and 1 more, scoring 75 or less

    1 claim: 1 matched, 0 held for review, 0 with no match

    """

  with_tool(() => {
    expect run_command("{with_synonyms_and_nearby} --top 1") == CommandResult { stdout }
  })
}

test "the lists are optional, and the margin can be set" with scenarios {
  with_tool(() => {
    expect run_command(records_only).stdout.contains("NO MATCH")
    expect run_command("{records_only} --synonyms synonyms").stdout.contains("REVIEW: the top 2")
    expect run_command("{with_synonyms_and_nearby} --margin 15").stdout
      .contains("are within 15 points")
  })
}

test "plurals count in places, synonyms and nearby lines, but glasses isn't glass" with scenarios {
  stdout = """
    Claim C1: passes (lost 2027-01-04 at Bus)
      MATCH: F1
      1. F1, score 100: permit
           description 60: both say passes = permit
           place 25: found at Buses, the same place
           date 15: found 2027-01-04, the same day

    Claim C2: glasses (lost 2027-01-04 at Hall)
      NO MATCH: nothing like it has been found on or after that day

    Claim C3: dress (lost 2027-01-04 at Hall)
      MATCH: F3
      1. F3, score 90: gown
           description 60: both say dress = gown
           place 15: found at Bus, near Hall
           date 15: found 2027-01-04, the same day

    3 claims: 2 matched, 0 held for review, 1 with no match

    """

  with_tool(() => {
    write_file(
      "found",
      """
        id,description,place,found_on
        F1,permit,Buses,2027-01-04
        F2,glass,Hall,2027-01-04
        F3,gown,Bus,2027-01-04
        """,
    )
    write_file(
      "claims",
      """
        id,description,place,lost_on
        C1,passes,Bus,2027-01-04
        C2,glasses,Hall,2027-01-04
        C3,dress,Hall,2027-01-04
        """,
    )
    write_file("synonyms", "pass, permit\ndresses, gown\n")
    write_file("nearby", "Hall, Buses\n")
    expect run_command(with_synonyms_and_nearby) == CommandResult { stdout }
  })
}

test "the words in --ignore's file are taken out of claims and items" with scenarios {
  found = """
    id,description,place,found_on
    F1,Black wallet,Platform 1,2027-01-04
    F2,Umbrella left on train,Platform 1,2027-01-04
    """
  claims = """
    id,description,place,lost_on
    C1,I think I left my black wallet on the train this morning,Platform 1,2027-01-04
    """
  stdout = """
    Claim C1: I think I left my black wallet on the train this morning (lost 2027-01-04 at Platform 1)
      MATCH: F1
      1. F1, score 100: Black wallet
           description 60: both say black, wallet
           place 25: found at Platform 1, the same place
           date 15: found 2027-01-04, the same day

    1 claim: 1 matched, 0 held for review, 0 with no match

    """

  with_tool(() => {
    write_file("found", found)
    write_file("claims", claims)
    write_file("ignore", "# Chatter\nthink, left, train\nmorning\n")
    expect run_command("{records_only} --ignore ignore") == CommandResult { stdout }
  })
}

test "--margin sets the near tie, and --top can't cut it short" with scenarios {
  found = """
    id,description,place,found_on
    F1,Hat,Hall,2027-01-08
    F2,Hat,Hall,2027-01-06
    F3,Hat,Hall,2027-01-04
    """
  stdout = """
    Claim C1: Hat (lost 2027-01-04 at Hall)
      REVIEW: the top 2 items are within 1 point
      1. F3, score 100: Hat
           description 60: both say hat
           place 25: found at Hall, the same place
           date 15: found 2027-01-04, the same day
      2. F2, score 99: Hat
           description 60: both say hat
           place 25: found at Hall, the same place
           date 14: found 2027-01-06, 2 days later
      and 1 more, scoring 98 or less

    1 claim: 0 matched, 1 held for review, 0 with no match

    """

  with_tool(() => {
    write_file("found", found)
    write_file("claims", "id,description,place,lost_on\nC1,Hat,Hall,2027-01-04\n")
    expect run_command("{records_only} --margin 1 --top 1") == CommandResult { stdout }
  })
}

test "a missing file or a wrong option exits with 2" with scenarios {
  with_tool(() => {
    expect run_command("{records_only} {each("--nearby", "--ignore", "--decisions")} x")
      == CommandResult { exit_code: 2, stderr: "lostmatch: x: no such file or folder\n" }
    expect run_command("{records_only} --margin 101") == CommandResult {
      exit_code: 2,
      stderr: "lostmatch: --margin must be 0 to 100 (see --help)\n",
    }
  })
}

test "a second file for one option isn't used in place of the first" with scenarios {
  file = each("found", "claims", "synonyms", "nearby", "ignore", "decisions")
  with_tool(() => {
    expect run_command("{every_file} --{file} {file}") == CommandResult {
      exit_code: 2,
      stderr: "lostmatch: --{file} was given twice (see --help)\n",
    }
  })
}

test "a file that isn't UTF-8 stops the run" with scenarios {
  file = each("found", "claims", "synonyms", "nearby", "ignore", "decisions")
  with_tool(() => {
    write_file(file, [u8('c'), 'a', 'f', 0xe9])
    expect run_command(every_file)
      == CommandResult { exit_code: 2, stderr: "lostmatch: {file}: it isn't UTF-8 text\n" }
  })
}

test "a mistake in any file gives its name and line, and no report" with scenarios {
  (file, text, message) = each(
    ("found", claims_file, "line 1: there's no column named found_on"),
    ("claims", claims_file + ",hat,,2027-01-04", "line 3: the id is blank"),
    (
      "claims",
      """
        id,description,place,lost_on
        C1,"Laptop, 13"" screen",Platform 1,2027-01-04
        C2,"Black wallet
        with cards",Platform 1,2027-01-04
        """,
      "line 3: a quote isn't closed: keep each row on one line, and look for a stray quote",
    ),
    ("synonyms", "tee, t-shirt", "line 1: a synonym has to be one word, not \"t shirt\""),
    ("synonyms", "hat, cap\nt-shirt, ???\n", "line 2: an entry has no letters or digits"),
    ("nearby", "\nHall", "line 2: expected two or more entries, with commas between them"),
    (
      "nearby",
      "# Near one another\nHall, Cafe\nPlatform 1, Platform 2 # over the bridge\n",
      "line 3: a comment needs its own line",
    ),
    (
      "ignore",
      "think\n\nleft, this morning\n",
      "line 3: an entry has to be one word, not \"this morning\"",
    ),
    ("ignore", "left, ???", "line 1: an entry has no letters or digits"),
    ("ignore", "left\nt-shirt, ???\n", "line 2: an entry has to be one word, not \"t shirt\""),
    ("decisions", "", "line 1: there's no column named claim"),
    ("decisions", "claim,item,decision\nC1,f2,returned", "line 2: no item has the id f2"),
  )

  with_tool(() => {
    write_file(file, text)
    expect run_command(every_file)
      == CommandResult { exit_code: 1, stderr: "lostmatch: {file}: {message}\n" }
  })
}

test "a mistyped year in either file is a mistake" with scenarios {
  found = """
    id,description,place,found_on
    F1,hat,Hall,2000-01-01
    F2,scarf,Hall,2099-12-31
    F3,black wallet,Hall,1999-12-31
    """
  claims = """
    id,description,place,lost_on
    C1,hat,Hall,2027-01-04
    C2,black wallet,Hall,2100-01-01
    """
  (file, text, line, date) =
    each(("found", found, 4, "1999-12-31"), ("claims", claims, 3, "2100-01-01"))

  message = "expected a date from 2000-01-01 to 2099-12-31, not \"{date}\""
  with_tool(() => {
    write_file(file, text)
    expect run_command(records_only)
      == CommandResult { exit_code: 1, stderr: "lostmatch: {file}: line {line}: {message}\n" }
  })
}
