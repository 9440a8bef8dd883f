// The report's layout, and the wording of each verdict.
import ./sample_reports { report_on, report_on_pair, report_on_places }

test "each item is listed with the reasons for its score" {
  items = [
    "F1,red backpack,Yard,2027-01-09",
    "F2,Blue knapsack with keys,Hall,2027-01-04",
    "F3,backpack,,2027-01-05",
  ]

  expect report_on(["C1,\"a blue backpack, key\",Cafe,2027-01-04"], items) == """
    Claim C1: a blue backpack, key (lost 2027-01-04 at Cafe)
      MATCH: F2
      1. F2, score 90: Blue knapsack with keys
           description 60: both say blue, backpack = knapsack, key = keys
           place 15: found at Hall, near Cafe
           date 15: found 2027-01-04, the same day
      2. F3, score 49: backpack
           description 34: both say backpack; only the claim says blue, key
           place 0: where it was found isn't known
           date 15: found 2027-01-05, 1 day later
      3. F1, score 28: red backpack
           description 15: both say backpack; only the claim says blue, key; only the item says red; halved, as colors differ
           place 0: found at Yard, not near Cafe
           date 13: found 2027-01-09, 5 days later

    1 claim: 1 matched, 0 held for review, 0 with no match

    """
}

test "a near tie is listed in full, and the items below it are counted" {
  items = ["F1,hat,Yard,2027-01-04", "F2,hat,Cafe,2027-01-04", "F3,hat,Hall,2027-01-04"]
  expect report_on(["C1,hat,Hall,2027-01-04"], items, top: 1) == """
    Claim C1: hat (lost 2027-01-04 at Hall)
      REVIEW: the top 2 items are within 10 points
      1. F3, score 100: hat
           description 60: both say hat
           place 25: found at Hall, the same place
           date 15: found 2027-01-04, the same day
      2. F2, score 90: hat
           description 60: both say hat
           place 15: found at Cafe, near Hall
           date 15: found 2027-01-04, the same day
      and 1 more, scoring 75 or less

    1 claim: 0 matched, 1 held for review, 0 with no match

    """
}

test "each other verdict gives its reason" {
  claims = [
    "C1,hat,Hall,2027-01-04",
    "C2,hat,Hall,2027-01-03",
    "C3,red scarf,,2027-01-04",
    "C4,hat,Hall,2027-01-05",
  ]

  lines = report_on(claims, ["F1,hat,Hall,2027-01-04", "F2,blue scarf,Hall,2027-01-04"])
  expect lines.contains("at Hall)\n  REVIEW: F1 may belong to another claim: C2\n")
  expect lines.contains("red scarf (lost 2027-01-04)\n  REVIEW: the best item, F2, is a poor fit\n")
  expect lines.contains("place 0: found at Hall, but the claim gives no place\n")
  expect lines.ends_with("""
      NO MATCH: nothing like it has been found on or after that day

    4 claims: 0 matched, 3 held for review, 1 with no match

    """)
}

test "a description can't forge a line or control the terminal" {
  lines = report_on(["C1,\"hat\u{85}  MATCH: F1\u{1b}[2K\",,2027-01-04"], [])
  expect lines.starts_with(
    "Claim C1: hat\u{fffd}  MATCH: F1\u{fffd}[2K (lost 2027-01-04)\n  NO MATCH"
  )
}

test "there may be no claims" {
  expect report_on([], []) == "0 claims: 0 matched, 0 held for review, 0 with no match\n"
}

test "a scarf isn't matched to a hat" {
  printed =
    report_on(["C1,light blue scarf,Hall,2027-01-04"], ["F1,light blue hat,Hall,2027-01-04"])
  expect printed == """
    Claim C1: light blue scarf (lost 2027-01-04 at Hall)
      REVIEW: the best item, F1, may be a different thing
      1. F1, score 76: light blue hat
           description 36: both say light, blue; only the claim says scarf; only the item says hat
           place 25: found at Hall, the same place
           date 15: found 2027-01-04, the same day

    1 claim: 0 matched, 1 held for review, 0 with no match

    """
}

test "a claim is held if each side names a thing that the other doesn't" {
  (lost, found, score) = each(
    ("ladies black gloves", "ladies black umbrella", 76),
    ("black Samsung phone", "black Samsung charger", 76),
    ("iPhone 13", "iPhone 15", 70),
  )

  expect report_on_pair(lost, found)
    .contains("  REVIEW: the best item, F1, may be a different thing\n  1. F1, score {score}:")
}

test "one side's extra things, or other details, synonyms and plurals, leave a match" {
  (lost, found, score) = each(
    ("black phone", "black phone charger", 85),
    ("small wallet with cards", "leather wallet", 70),
    ("small wallet", "leather wallet", 80),
    ("Nike backpack with keys", "Nike knapsack with key", 100),
  )

  expect report_on_pair(lost, found).contains("  MATCH: F1\n  1. F1, score {score}:")
}

test "the other reasons for a review come first, and a different thing is still a rival" {
  claims = [
    "C1,light blue scarf,Hall,2027-01-04",
    "C2,red Nike cap,Hall,2027-01-04",
    "C3,black Samsung phone,Hall,2027-01-04",
    "C4,black Samsung charger,Yard,2027-01-04",
  ]

  items = [
    "F1,light blue hat,Hall,2027-01-04",
    "F2,light blue coat,Hall,2027-01-04",
    "F3,green Nike bottle,Hall,2027-01-04",
    "F4,black Samsung charger,Hall,2027-01-04",
  ]

  expect report_on(claims, items).lines().filter(line => line.contains("REVIEW")) == [
    "  REVIEW: the top 2 items are within 10 points",
    "  REVIEW: the best item, F3, is a poor fit",
    "  REVIEW: F4 may belong to another claim: C4",
    "  REVIEW: F4 may belong to another claim: C3",
  ]
}

test "a noun and its plural are a perfect match" {
  (noun, plural) = each(
    ("dress", "dresses"),
    ("pass", "passes"),
    ("lens", "lenses"),
    ("compass", "compasses"),
    ("thermos", "thermoses"),
    ("bus", "buses"),
    ("ID", "IDs"),
    ("CD", "CDs"),
    ("TV", "TVs"),
    ("case", "cases"),
    ("purse", "purses"),
  )

  (lost, found) = each((noun, plural), (plural, noun))
  reason = "description 60: both say {lost.lower_ascii()} = {found.lower_ascii()}\n"
  expect report_on_pair(lost, found)
    .contains("  MATCH: F1\n  1. F1, score 100: {found}\n       {reason}")
}

test "a claim that names no thing is held, and such items are listed" {
  claims = [
    "C1,leathers,Hall,2027-01-04",
    "C2,small and black,Hall,2027-01-04",
    "C3,black hat,Hall,2027-01-04",
  ]

  items = [
    "F1,leathers,Hall,2027-01-04",
    "F2,black umbrella,Hall,2027-01-04",
    "F3,big and red,Hall,2027-01-04",
  ]

  expect report_on(claims, items) == """
    Claim C1: leathers (lost 2027-01-04 at Hall)
      REVIEW: the description names no thing

    Claim C2: small and black (lost 2027-01-04 at Hall)
      REVIEW: the description names no thing

    Claim C3: black hat (lost 2027-01-04 at Hall)
      NO MATCH: nothing like it has been found on or after that day

    3 claims: 0 matched, 2 held for review, 1 with no match
    Items that name no thing, and so are never offered: F1, F3

    """
}

test "one item that names no thing is listed in the same words, even with no claims" {
  expect report_on([], ["F1,hat,Hall,2027-01-04", "\"F2\u{85}F1\",the,Hall,2027-01-04"]) == """
    0 claims: 0 matched, 0 held for review, 0 with no match
    Items that name no thing, and so are never offered: F2\u{fffd}F1

    """
}

test "pounds aren't matched to euros" {
  claims = ["C1,£20 note,Hall,2027-01-04"]

  items = ["F1,€20 note,Hall,2027-01-04"]

  expect report_on(claims, items) == """
    Claim C1: £20 note (lost 2027-01-04 at Hall)
      REVIEW: the best item, F1, may be a different thing
      1. F1, score 80: €20 note
           description 40: both say 20, note; only the claim says £; only the item says €
           place 25: found at Hall, the same place
           date 15: found 2027-01-04, the same day

    1 claim: 0 matched, 1 held for review, 0 with no match

    """
}

test "a currency sign can be a synonym" {
  claims = ["C1,wallet with £20,Hall,2027-01-04"]

  items = ["F1,wallet with 20$,Hall,2027-01-04", "F2,wallet with 20 pounds,Hall,2027-01-04"]

  expect report_on(claims, items, listed: "£, pounds") == """
    Claim C1: wallet with £20 (lost 2027-01-04 at Hall)
      MATCH: F2
      1. F2, score 100: wallet with 20 pounds
           description 60: both say wallet, £ = pounds, 20
           place 25: found at Hall, the same place
           date 15: found 2027-01-04, the same day
      2. F1, score 80: wallet with 20$
           description 40: both say wallet, 20; only the claim says £; only the item says $
           place 25: found at Hall, the same place
           date 15: found 2027-01-04, the same day

    1 claim: 1 matched, 0 held for review, 0 with no match

    """
}

test "a model number has no plural, unless the clerk lists it" {
  claims = [
    "C1,Galaxy A10s,Hall,2027-01-04",
    "C2,PS5s,Hall,2027-01-04",
    "C3,MP3s,Hall,2027-01-04",
    "C4,PS4's controllers,Hall,2027-01-04",
  ]

  items = [
    "F1,Galaxy A10,Hall,2027-01-04",
    "F2,PS5,Hall,2027-01-04",
    "F3,MP3,Hall,2027-01-04",
    "F4,PS4 controller,Hall,2027-01-04",
  ]

  expect report_on(claims, items, listed: "MP3, MP3s") == """
    Claim C1: Galaxy A10s (lost 2027-01-04 at Hall)
      REVIEW: the best item, F1, may be a different thing
      1. F1, score 70: Galaxy A10
           description 30: both say galaxy; only the claim says a10s; only the item says a10
           place 25: found at Hall, the same place
           date 15: found 2027-01-04, the same day

    Claim C2: PS5s (lost 2027-01-04 at Hall)
      NO MATCH: nothing like it has been found on or after that day

    Claim C3: MP3s (lost 2027-01-04 at Hall)
      MATCH: F3
      1. F3, score 100: MP3
           description 60: both say mp3s = mp3
           place 25: found at Hall, the same place
           date 15: found 2027-01-04, the same day

    Claim C4: PS4's controllers (lost 2027-01-04 at Hall)
      MATCH: F4
      1. F4, score 100: PS4 controller
           description 60: both say ps4's = ps4, controllers = controller
           place 25: found at Hall, the same place
           date 15: found 2027-01-04, the same day

    4 claims: 2 matched, 1 held for review, 1 with no match

    """
}

test "the limits that README.md gives are as it says" {
  (lost, found, reason) = each(
    ("Bracelet engraved Louise", "bracelet engraved Louis", "bracelet, engraved, louise = louis"),
    ("Galaxy S21+", "Galaxy S21", "galaxy, s21"),
    ("Type A charger", "Type C charger", "type, charger; only the item says c"),
  )

  printed = report_on_pair(lost, found)
  expect printed.contains("  MATCH: F1\n") and printed.contains(": both say {reason}\n")
  expect report_on_places("Level -1", "Level 1").contains("Level 1, the same place\n")
}

test "an ignored word no longer tells two objects apart" {
  (lost, found, word) = each(("Train ticket", "Bus ticket", "train"), ("£20 note", "€20 note", "£"))
  claims = ["C1,{lost},Hall,2027-01-04"]
  items = ["F1,{found},Hall,2027-01-04"]
  expect report_on(claims, items).lines()[1]
    == "  REVIEW: the best item, F1, may be a different thing"
  expect report_on(claims, items, ignored: word).lines()[1] == "  MATCH: F1"
}

test "I'd and I've are the filler I, and not an ID" {
  claims = [
    "C1,I think I'd left my black wallet on the train,Platform 1,2027-01-04",
    "C2,I’ve lost my keys,Platform 1,2027-01-04",
  ]
  items = [
    "F1,Black wallet,Platform 1,2027-01-04",
    "F2,Black wallet with ID,Platform 1,2027-01-04",
    "F3,Keys,Platform 1,2027-01-04",
  ]
  expect report_on(claims, items, ignored: "think, left, train\n") == """
    Claim C1: I think I'd left my black wallet on the train (lost 2027-01-04 at Platform 1)
      MATCH: F1
      1. F1, score 100: Black wallet
           description 60: both say black, wallet
           place 25: found at Platform 1, the same place
           date 15: found 2027-01-04, the same day
      2. F2, score 85: Black wallet with ID
           description 45: both say black, wallet; only the item says id
           place 25: found at Platform 1, the same place
           date 15: found 2027-01-04, the same day

    Claim C2: I’ve lost my keys (lost 2027-01-04 at Platform 1)
      MATCH: F3
      1. F3, score 100: Keys
           description 60: both say keys
           place 25: found at Platform 1, the same place
           date 15: found 2027-01-04, the same day

    2 claims: 2 matched, 0 held for review, 0 with no match

    """
}

test "a gray scarf is matched to a grey one" {
  claims = ["C1,Gray scarf,#12 bus,2027-01-04"]
  items = ["F1,Scarf,Gate #2,2027-01-04", "F2,Grey scarf,Gate #2,2027-01-04"]
  expect report_on(claims, items, near: "# Stops # and gates\n#12 bus, Gate #2\n") == """
    Claim C1: Gray scarf (lost 2027-01-04 at #12 bus)
      MATCH: F2
      1. F2, score 90: Grey scarf
           description 60: both say gray = grey, scarf
           place 15: found at Gate #2, near #12 bus
           date 15: found 2027-01-04, the same day
      2. F1, score 78: Scarf
           description 48: both say scarf; only the claim says gray
           place 15: found at Gate #2, near #12 bus
           date 15: found 2027-01-04, the same day

    1 claim: 1 matched, 0 held for review, 0 with no match

    """
}

test "a synonym of gray is a color, and means grey too" {
  claims = ["C1,Slate scarf,Hall,2027-01-04"]
  items = ["F1,Blue scarf,Hall,2027-01-04", "F2,Grey scarf,Hall,2027-01-04"]
  expect report_on(claims, items, listed: "slate, gray\n") == """
    Claim C1: Slate scarf (lost 2027-01-04 at Hall)
      MATCH: F2
      1. F2, score 100: Grey scarf
           description 60: both say slate = grey, scarf
           place 25: found at Hall, the same place
           date 15: found 2027-01-04, the same day
      2. F1, score 60: Blue scarf
           description 20: both say scarf; only the claim says slate; only the item says blue; halved, as colors differ
           place 25: found at Hall, the same place
           date 15: found 2027-01-04, the same day

    1 claim: 1 matched, 0 held for review, 0 with no match

    """
}

test "part of an amount, another order of words and clashing details all leave a match" {
  claims = [
    "C1,£50 cash,Hall,2027-01-04",
    "C2,Black bag with red strap,Hall,2027-01-04",
    "C3,Small leather wallet,Hall,2027-01-04",
  ]
  items = [
    "F1,£20.50 cash,Hall,2027-01-04",
    "F2,Red bag with black strap,Hall,2027-01-04",
    "F3,Large plastic wallet,Hall,2027-01-04",
  ]
  expect report_on(claims, items) == """
    Claim C1: £50 cash (lost 2027-01-04 at Hall)
      MATCH: F1
      1. F1, score 91: £20.50 cash
           description 51: both say £, 50, cash; only the item says 20
           place 25: found at Hall, the same place
           date 15: found 2027-01-04, the same day

    Claim C2: Black bag with red strap (lost 2027-01-04 at Hall)
      MATCH: F2
      1. F2, score 100: Red bag with black strap
           description 60: both say black, bag, red, strap
           place 25: found at Hall, the same place
           date 15: found 2027-01-04, the same day

    Claim C3: Small leather wallet (lost 2027-01-04 at Hall)
      MATCH: F3
      1. F3, score 70: Large plastic wallet
           description 30: both say wallet; only the claim says small, leather; only the item says large, plastic
           place 25: found at Hall, the same place
           date 15: found 2027-01-04, the same day

    3 claims: 3 matched, 0 held for review, 0 with no match

    """
}

test "a vague claim can beat a detailed one, no loss is too old, and not known is a place" {
  claims = [
    "C1,Wallet,Hall,2027-01-04",
    "C2,Black wallet with driving licence and bank cards,Hall,2027-01-04",
    "C3,Hat,not known,2021-01-04",
  ]
  items = ["F1,Black wallet,Hall,2027-01-04", "F2,Hat,Not known,2027-01-04"]
  expect report_on(claims, items) == """
    Claim C1: Wallet (lost 2027-01-04 at Hall)
      MATCH: F1
      1. F1, score 88: Black wallet
           description 48: both say wallet; only the item says black
           place 25: found at Hall, the same place
           date 15: found 2027-01-04, the same day

    Claim C2: Black wallet with driving licence and bank cards (lost 2027-01-04 at Hall)
      REVIEW: the best item, F1, is a poor fit
      1. F1, score 65: Black wallet
           description 25: both say black, wallet; only the claim says driving, licence, bank, cards
           place 25: found at Hall, the same place
           date 15: found 2027-01-04, the same day

    Claim C3: Hat (lost 2021-01-04 at not known)
      MATCH: F2
      1. F2, score 85: Hat
           description 60: both say hat
           place 25: found at Not known, the same place
           date 0: found 2027-01-04, 2,191 days later

    3 claims: 2 matched, 1 held for review, 0 with no match

    """
}

test "control characters are replaced in a claim's lines and in the closing ones" {
  claims = ["C1,\"Laptop, 13\"\" screen\",Hall,2027-01-04"]
  items = ["F1,Laptop\u{7}13 screen,Hall,2027-01-04", "F\u{1b}2,Small and black,Hall,2027-01-04"]
  expect report_on(claims, items) == """
    Claim C1: Laptop, 13" screen (lost 2027-01-04 at Hall)
      MATCH: F1
      1. F1, score 100: Laptop\u{fffd}13 screen
           description 60: both say laptop, 13, screen
           place 25: found at Hall, the same place
           date 15: found 2027-01-04, the same day

    1 claim: 1 matched, 0 held for review, 0 with no match
    Items that name no thing, and so are never offered: F\u{fffd}2

    """
}
