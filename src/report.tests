// The report's layout, and the wording of each verdict.
import ./sample_reports { report_on, report_on_pair }

test "each item is listed with the reasons for its score" {
  items = [
    "F1,red backpack,Yard,2027-01-09",
    "F2,Blue knapsack with keys,Hall,2027-01-04",
    "F3,backpack,,2027-01-05",
  ]

  expect report_on(["C1,\"a blue backpack, key\",Cafe,2027-01-04"], items) == """
    Claim C1: a blue backpack, key (lost 2027-01-04 at Cafe)
      MATCH: F2
      1. F2, score 90: Blue knapsack with keys
           description 60: both say blue, backpack = knapsack, key = keys
           place 15: found at Hall, near Cafe
           date 15: found 2027-01-04, the same day
      2. F3, score 49: backpack
           description 34: both say backpack; only the claim says blue, key
           place 0: where it was found isn't known
           date 15: found 2027-01-05, 1 day later
      3. F1, score 28: red backpack
           description 15: both say backpack; only the claim says blue, key; only the item says red; halved, as colors differ
           place 0: found at Yard, not near Cafe
           date 13: found 2027-01-09, 5 days later

    1 claim: 1 matched, 0 held for review, 0 with no match

    """
}

test "a near tie is listed in full, and the items below it are counted" {
  items = ["F1,hat,Yard,2027-01-04", "F2,hat,Cafe,2027-01-04", "F3,hat,Hall,2027-01-04"]
  expect report_on(["C1,hat,Hall,2027-01-04"], items, top: 1) == """
    Claim C1: hat (lost 2027-01-04 at Hall)
      REVIEW: the top 2 items are within 10 points
      1. F3, score 100: hat
           description 60: both say hat
           place 25: found at Hall, the same place
           date 15: found 2027-01-04, the same day
      2. F2, score 90: hat
           description 60: both say hat
           place 15: found at Cafe, near Hall
           date 15: found 2027-01-04, the same day
      and 1 more, scoring 75 or less

    1 claim: 0 matched, 1 held for review, 0 with no match

    """
}

test "there may be no claims" {
  expect report_on([], []) == "0 claims: 0 matched, 0 held for review, 0 with no match\n"
}

test "each other verdict gives its reason" {
  claims = [
    "C1,hat,Hall,2027-01-04",
    "C2,hat,Hall,2027-01-03",
    "C3,red scarf,,2027-01-04",
    "C4,hat,Hall,2027-01-05",
  ]

  lines = report_on(claims, ["F1,hat,Hall,2027-01-04", "F2,blue scarf,Hall,2027-01-04"])
  expect lines.contains("at Hall)\n  REVIEW: F1 may belong to another claim: C2\n")
  expect lines.contains("red scarf (lost 2027-01-04)\n  REVIEW: the best item, F2, is a poor fit\n")
  expect lines.contains("place 0: found at Hall, but the claim gives no place\n")
  expect lines.ends_with("""
      NO MATCH: nothing like it has been found on or after that day

    4 claims: 0 matched, 3 held for review, 1 with no match

    """)
}

test "a scarf isn't matched to a hat" {
  printed =
    report_on(["C1,light blue scarf,Hall,2027-01-04"], ["F1,light blue hat,Hall,2027-01-04"])
  expect printed == """
    Claim C1: light blue scarf (lost 2027-01-04 at Hall)
      REVIEW: the best item, F1, may be a different thing
      1. F1, score 76: light blue hat
           description 36: both say light, blue; only the claim says scarf; only the item says hat
           place 25: found at Hall, the same place
           date 15: found 2027-01-04, the same day

    1 claim: 0 matched, 1 held for review, 0 with no match

    """
}

test "a claim is held if each side names a thing that the other doesn't" {
  (lost, found, score) = each(
    ("ladies black gloves", "ladies black umbrella", 76),
    ("black Samsung phone", "black Samsung charger", 76),
    ("iPhone 13", "iPhone 15", 70),
  )

  expect report_on_pair(lost, found)
    .contains("  REVIEW: the best item, F1, may be a different thing\n  1. F1, score {score}:")
}

test "one side's extra things, or other details, synonyms and plurals, leave a match" {
  (lost, found, score) = each(
    ("black phone", "black phone charger", 85),
    ("small wallet with cards", "leather wallet", 70),
    ("small wallet", "leather wallet", 80),
    ("Nike backpack with keys", "Nike knapsack with key", 100),
  )

  expect report_on_pair(lost, found).contains("  MATCH: F1\n  1. F1, score {score}:")
}

test "the other reasons for a review come first, and a different thing is still a rival" {
  claims = [
    "C1,light blue scarf,Hall,2027-01-04",
    "C2,red Nike cap,Hall,2027-01-04",
    "C3,black Samsung phone,Hall,2027-01-04",
    "C4,black Samsung charger,Yard,2027-01-04",
  ]

  items = [
    "F1,light blue hat,Hall,2027-01-04",
    "F2,light blue coat,Hall,2027-01-04",
    "F3,green Nike bottle,Hall,2027-01-04",
    "F4,black Samsung charger,Hall,2027-01-04",
  ]

  expect report_on(claims, items).lines().filter(line => line.contains("REVIEW")) == [
    "  REVIEW: the top 2 items are within 10 points",
    "  REVIEW: the best item, F3, is a poor fit",
    "  REVIEW: F4 may belong to another claim: C4",
    "  REVIEW: F4 may belong to another claim: C3",
  ]
}

test "a claim that names no thing is held, and such items are listed" {
  claims = [
    "C1,leathers,Hall,2027-01-04",
    "C2,small and black,Hall,2027-01-04",
    "C3,black hat,Hall,2027-01-04",
  ]

  items = [
    "F1,leathers,Hall,2027-01-04",
    "F2,black umbrella,Hall,2027-01-04",
    "F3,big and red,Hall,2027-01-04",
  ]

  expect report_on(claims, items) == """
    Claim C1: leathers (lost 2027-01-04 at Hall)
      REVIEW: the description names no thing

    Claim C2: small and black (lost 2027-01-04 at Hall)
      REVIEW: the description names no thing

    Claim C3: black hat (lost 2027-01-04 at Hall)
      NO MATCH: nothing like it has been found on or after that day

    3 claims: 0 matched, 2 held for review, 1 with no match
    Items that name no thing, and so are never offered: F1, F3

    """
}

test "one item that names no thing is listed in the same words, even with no claims" {
  expect report_on([], ["F1,hat,Hall,2027-01-04", "\"F2\u{85}F1\",the,Hall,2027-01-04"]) == """
    0 claims: 0 matched, 0 held for review, 0 with no match
    Items that name no thing, and so are never offered: F2\u{fffd}F1

    """
}

test "a description can't forge a line or control the terminal" {
  lines = report_on(["C1,\"hat\u{85}  MATCH: F1\u{1b}[2K\",,2027-01-04"], [])
  expect lines.starts_with(
    "Claim C1: hat\u{fffd}  MATCH: F1\u{fffd}[2K (lost 2027-01-04)\n  NO MATCH"
  )
}

test "control characters are replaced in a claim's lines and in the closing ones" {
  claims = ["C1,\"Laptop, 13\"\" screen\",Hall,2027-01-04"]
  items = ["F1,Laptop\u{7}13 screen,Hall,2027-01-04", "F\u{1b}2,Small and black,Hall,2027-01-04"]
  expect report_on(claims, items) == """
    Claim C1: Laptop, 13" screen (lost 2027-01-04 at Hall)
      MATCH: F1
      1. F1, score 100: Laptop\u{fffd}13 screen
           description 60: both say laptop, 13, screen
           place 25: found at Hall, the same place
           date 15: found 2027-01-04, the same day

    1 claim: 1 matched, 0 held for review, 0 with no match
    Items that name no thing, and so are never offered: F\u{fffd}2

    """
}
