// What the report makes of unknown and nearby places.
import ./sample_reports { report_on, report_on_places }

test "unknown and N/A aren't places, but a longer name is" {
  claims = [
    "C1,black wallet,unknown,2027-01-04",
    "C2,red scarf,N/A,2027-01-04",
    "C3,blue hat,Hall,2027-01-04",
    "C4,green coat,unknown pleasures bar,2027-01-04",
  ]

  items = [
    "F1,black wallet,Unknown,2027-03-01",
    "F2,red scarf,Hall,2027-01-04",
    "F3,blue hat,n/a,2027-01-04",
    "F4,green coat,Unknown Pleasures bar,2027-01-04",
  ]

  expect report_on(claims, items) == """
    Claim C1: black wallet (lost 2027-01-04)
      REVIEW: the best item, F1, is a poor fit
      1. F1, score 60: black wallet
           description 60: both say black, wallet
           place 0: where it was found isn't known
           date 0: found 2027-03-01, 56 days later

    Claim C2: red scarf (lost 2027-01-04)
      MATCH: F2
      1. F2, score 75: red scarf
           description 60: both say red, scarf
           place 0: found at Hall, but the claim gives no place
           date 15: found 2027-01-04, the same day

    Claim C3: blue hat (lost 2027-01-04 at Hall)
      MATCH: F3
      1. F3, score 75: blue hat
           description 60: both say blue, hat
           place 0: where it was found isn't known
           date 15: found 2027-01-04, the same day

    Claim C4: green coat (lost 2027-01-04 at unknown pleasures bar)
      MATCH: F4
      1. F4, score 100: green coat
           description 60: both say green, coat
           place 25: found at Unknown Pleasures bar, the same place
           date 15: found 2027-01-04, the same day

    4 claims: 3 matched, 1 held for review, 0 with no match

    """
}

test "a synonym of unknown isn't a place, even if the nearby list names it" {
  claims = ["C1,black wallet,unsure,2027-01-04"]

  items = ["F1,black wallet,Hall,2027-01-04", "F2,black wallet,unsure,2027-01-04"]

  expect report_on(claims, items, listed: "unknown, unsure", near: "Hall, unknown") == """
    Claim C1: black wallet (lost 2027-01-04)
      REVIEW: the top 2 items are within 10 points
      1. F1, score 75: black wallet
           description 60: both say black, wallet
           place 0: found at Hall, but the claim gives no place
           date 15: found 2027-01-04, the same day
      2. F2, score 75: black wallet
           description 60: both say black, wallet
           place 0: where it was found isn't known
           date 15: found 2027-01-04, the same day

    1 claim: 0 matched, 1 held for review, 0 with no match

    """
}

test "however an unknown place is typed, the report is that of a blank one" {
  names = ["unknown", "UNKNOWN?", "(Unknowns)", "unsure", "N/A", "n.a.", "n / a", "?"]
  name = each(names)
  for other in names {
    expect report_on_places(name, other) == report_on_places("", "")
  }

  for other in ["", "Hall", "Yard", "Unknown Pleasures bar"] {
    expect report_on_places(name, other) == report_on_places("", other)
    expect report_on_places(other, name) == report_on_places(other, "")
  }
}

test "lines of synonyms that share a word are joined, but lines of nearby places aren't" {
  claims = ["C1,Blue backpack,Hall,2027-01-04"]
  items = [
    "F1,Blue backpack,Hall,2027-01-03",
    "F2,Blue rucksack,Yard,2027-01-04",
    "F3,Blue rucksack,Cafe,2027-01-04",
  ]
  listed = "backpack, knapsack\nrucksack, knapsack\n"
  expect report_on(claims, items, listed: listed, near: "Hall, Cafe\nCafe, Yard\n") == """
    Claim C1: Blue backpack (lost 2027-01-04 at Hall)
      MATCH: F3
      1. F3, score 90: Blue rucksack
           description 60: both say blue, backpack = rucksack
           place 15: found at Cafe, near Hall
           date 15: found 2027-01-04, the same day
      2. F2, score 75: Blue rucksack
           description 60: both say blue, backpack = rucksack
           place 0: found at Yard, not near Hall
           date 15: found 2027-01-04, the same day

    1 claim: 1 matched, 0 held for review, 0 with no match

    """
}
