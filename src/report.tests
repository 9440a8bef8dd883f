import ./places
import ./records
import ./synonyms

fn report_on(claims: [Str], items: [Str], top: Top = 3) -> Text {
  known = synonyms.read("backpack, knapsack")
  inputs = Inputs {
    claims: records.read("id,description,place,lost_on\n{claims.join("\n")}", :claims),
    items: records.read("id,description,place,found_on\n{items.join("\n")}", :items),
    synonyms: known,
    nearby: places.read("Hall, Cafe", known),
  }

  var output = List<u8>()
  write(inputs, 10, top, bytes => output.extend(bytes))
  output.utf8_lossy()
}

test "each item is listed with the reasons for its score" {
  items = [
    "F1,red backpack,Yard,2027-01-09",
    "F2,Blue knapsack with keys,Hall,2027-01-04",
    "F3,backpack,,2027-01-05",
  ]

  expect report_on(["C1,\"a blue backpack, key\",Cafe,2027-01-04"], items) == """
    Claim C1: a blue backpack, key (lost 2027-01-04 at Cafe)
      MATCH: F2
      1. F2, score 90: Blue knapsack with keys
           description 60: both say blue, backpack = knapsack, key = keys
           place 15: found at Hall, near Cafe
           date 15: found 2027-01-04, the same day
      2. F3, score 49: backpack
           description 34: both say backpack; only the claim says blue, key
           place 0: where it was found isn't known
           date 15: found 2027-01-05, 1 day later
      3. F1, score 28: red backpack
           description 15: both say backpack; only the claim says blue, key; only the item says red; halved, as colors differ
           place 0: found at Yard, not near Cafe
           date 13: found 2027-01-09, 5 days later

    1 claim: 1 matched, 0 held for review, 0 with no match

    """
}

test "a near tie is listed in full, and the items below it are counted" {
  items = ["F1,hat,Yard,2027-01-04", "F2,hat,Cafe,2027-01-04", "F3,hat,Hall,2027-01-04"]
  expect report_on(["C1,hat,Hall,2027-01-04"], items, top: 1) == """
    Claim C1: hat (lost 2027-01-04 at Hall)
      REVIEW: the top 2 items are within 10 points
      1. F3, score 100: hat
           description 60: both say hat
           place 25: found at Hall, the same place
           date 15: found 2027-01-04, the same day
      2. F2, score 90: hat
           description 60: both say hat
           place 15: found at Cafe, near Hall
           date 15: found 2027-01-04, the same day
      and 1 more, scoring 75 or less

    1 claim: 0 matched, 1 held for review, 0 with no match

    """
}

test "each other verdict gives its reason" {
  claims = [
    "C1,hat,Hall,2027-01-04",
    "C2,hat,Hall,2027-01-03",
    "C3,red scarf,,2027-01-04",
    "C4,hat,Hall,2027-01-05",
  ]

  lines = report_on(claims, ["F1,hat,Hall,2027-01-04", "F2,blue scarf,Hall,2027-01-04"])
  expect lines.contains("at Hall)\n  REVIEW: F1 may belong to another claim: C2\n")
  expect lines.contains("red scarf (lost 2027-01-04)\n  REVIEW: the best item, F2, is a poor fit\n")
  expect lines.contains("place 0: found at Hall, but the claim gives no place\n")
  expect lines.ends_with("""
      NO MATCH: nothing like it has been found on or after that day

    4 claims: 0 matched, 3 held for review, 1 with no match

    """)
}

test "a description can't forge a line or control the terminal" {
  lines = report_on(["C1,\"hat\n  MATCH: F1\u{1b}[2K\",,2027-01-04"], [])
  expect lines.starts_with(
    "Claim C1: hat\u{fffd}  MATCH: F1\u{fffd}[2K (lost 2027-01-04)\n  NO MATCH"
  )
}

test "there may be no claims" {
  expect report_on([], []) == "0 claims: 0 matched, 0 held for review, 0 with no match\n"
}
