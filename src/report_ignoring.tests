// What ignored words do to the report.
import ./sample_reports { report_on }

test "an empty list ignores nothing" {
  claims = ["C1,I think I left my black wallet on the train this morning,Platform 1,2027-01-04"]
  items = [
    "F1,Black wallet,Platform 1,2027-01-04",
    "F2,Umbrella left on train,Platform 1,2027-01-04",
  ]
  ignored = ""
  expect report_on(claims, items, ignored: ignored) == """
    Claim C1: I think I left my black wallet on the train this morning (lost 2027-01-04 at Platform 1)
      REVIEW: the top 2 items are within 10 points
      1. F2, score 68: Umbrella left on train
           description 28: both say left, train; only the claim says think, black, wallet, morning; only the item says umbrella
           place 25: found at Platform 1, the same place
           date 15: found 2027-01-04, the same day
      2. F1, score 65: Black wallet
           description 25: both say black, wallet; only the claim says think, left, train, morning
           place 25: found at Platform 1, the same place
           date 15: found 2027-01-04, the same day

    1 claim: 0 matched, 1 held for review, 0 with no match

    """
}

test "an ignored word is taken out however it's typed, and the reasons don't mention it" {
  claims = ["C1,Red scarf with tassels on a cafe seat,Hall,2027-01-04"]
  items = ["F1,Red wool scarf from the Trains,Hall,2027-01-06"]
  ignored = "CAFÉ, Seats,,\n\ntrain, train\n# tassels\n"
  expect report_on(claims, items, ignored: ignored) == """
    Claim C1: Red scarf with tassels on a cafe seat (lost 2027-01-04 at Hall)
      MATCH: F1
      1. F1, score 79: Red wool scarf from the Trains
           description 40: both say red, scarf; only the claim says tassels; only the item says wool
           place 25: found at Hall, the same place
           date 14: found 2027-01-06, 2 days later

    1 claim: 1 matched, 0 held for review, 0 with no match

    """
}

test "ignoring a word ignores its synonyms, even a filler's or a color's" {
  listed = "train, railway\nset, kit\nred, crimson"
  claims = ["C1,{each("train", "railway", "set", "kit", "red", "crimson")} hat,Hall,2027-01-04"]
  ignored = each("train, set, red", "railways, kits, crimson")
  printed = report_on(claims, ["F1,hat,Hall,2027-01-04"], listed: listed, ignored: ignored)
  expect printed.lines()[1..4]
    == ["  MATCH: F1", "  1. F1, score 100: hat", "       description 60: both say hat"]
}

test "ignoring I'd and she'll doesn't ignore an ID or a shell" {
  claims = [
    "C1,ID card,Platform 1,2027-01-04",
    "C2,Shell necklace,Platform 1,2027-01-04",
    "C3,I’d’ve had O'Brien's passport,Platform 1,2027-01-04",
  ]
  items = [
    "F1,Bank card,Platform 1,2027-01-04",
    "F2,Pearl necklace,Platform 1,2027-01-04",
    "F3,OBrien passport,Platform 1,2027-01-04",
  ]
  expect report_on(claims, items, ignored: "I'd, she'll\n") == """
    Claim C1: ID card (lost 2027-01-04 at Platform 1)
      REVIEW: the best item, F1, may be a different thing
      1. F1, score 70: Bank card
           description 30: both say card; only the claim says id; only the item says bank
           place 25: found at Platform 1, the same place
           date 15: found 2027-01-04, the same day

    Claim C2: Shell necklace (lost 2027-01-04 at Platform 1)
      REVIEW: the best item, F2, may be a different thing
      1. F2, score 70: Pearl necklace
           description 30: both say necklace; only the claim says shell; only the item says pearl
           place 25: found at Platform 1, the same place
           date 15: found 2027-01-04, the same day

    Claim C3: I’d’ve had O'Brien's passport (lost 2027-01-04 at Platform 1)
      MATCH: F3
      1. F3, score 100: OBrien passport
           description 60: both say o'brien's = obrien, passport
           place 25: found at Platform 1, the same place
           date 15: found 2027-01-04, the same day

    3 claims: 1 matched, 2 held for review, 0 with no match

    """
}

test "an ignored color can't halve a score" {
  claims = ["C1,Black phone,Hall,2027-01-04"]
  items = ["F1,Old silver phone,Hall,2027-01-04"]
  ignored = "silver, old\n"
  expect report_on(claims, items, ignored: ignored) == """
    Claim C1: Black phone (lost 2027-01-04 at Hall)
      MATCH: F1
      1. F1, score 88: Old silver phone
           description 48: both say phone; only the claim says black
           place 25: found at Hall, the same place
           date 15: found 2027-01-04, the same day

    1 claim: 1 matched, 0 held for review, 0 with no match

    """
}

test "a description that's left with no thing, or with no words, names no thing" {
  claims = [
    "C1,Black item left on the train,Hall,2027-01-04",
    "C2,Gloves left on train,Hall,2027-01-04",
  ]
  items = [
    "F1,Misc,Hall,2027-01-04",
    "F2,Hat left on train,Hall,2027-01-04",
    "F3,Small misc item,Hall,2027-01-04",
  ]
  ignored = "left, train, misc, item\n"
  expect report_on(claims, items, ignored: ignored) == """
    Claim C1: Black item left on the train (lost 2027-01-04 at Hall)
      REVIEW: the description names no thing

    Claim C2: Gloves left on train (lost 2027-01-04 at Hall)
      NO MATCH: nothing like it has been found on or after that day

    2 claims: 0 matched, 1 held for review, 1 with no match
    Items that name no thing, and so are never offered: F1, F3

    """
}

test "the ignored words still count in a place's name" {
  claims = ["C1,Blue hat,Train shed,2027-01-04"]
  items = ["F1,Blue hat,Shed,2027-01-04", "F2,Blue hat from the train,Train shed,2027-01-04"]
  ignored = "train\n"
  expect report_on(claims, items, ignored: ignored) == """
    Claim C1: Blue hat (lost 2027-01-04 at Train shed)
      MATCH: F2
      1. F2, score 100: Blue hat from the train
           description 60: both say blue, hat
           place 25: found at Train shed, the same place
           date 15: found 2027-01-04, the same day
      2. F1, score 75: Blue hat
           description 60: both say blue, hat
           place 0: found at Shed, not near Train shed
           date 15: found 2027-01-04, the same day

    1 claim: 1 matched, 0 held for review, 0 with no match

    """
}

test "ignored words don't count in a contest, or in a warning of what has gone" {
  claims = [
    "C1,Black umbrella,Hall,2027-01-04",
    "C2,I think I left a black umbrella,Hall,2027-01-04",
  ]
  items = ["F1,Black umbrella,Hall,2027-01-04", "F2,Black umbrella left on train,Hall,2027-01-04"]
  ignored = "think, left, train\n"
  expect report_on(claims, items, decided: ",F2,disposed", ignored: ignored) == """
    Claim C1: Black umbrella (lost 2027-01-04 at Hall)
      REVIEW: F1 may belong to another claim: C2
      1. F1, score 100: Black umbrella
           description 60: both say black, umbrella
           place 25: found at Hall, the same place
           date 15: found 2027-01-04, the same day
      Already gone: F2, score 100, disposed of

    Claim C2: I think I left a black umbrella (lost 2027-01-04 at Hall)
      REVIEW: F1 may belong to another claim: C1
      1. F1, score 100: Black umbrella
           description 60: both say black, umbrella
           place 25: found at Hall, the same place
           date 15: found 2027-01-04, the same day
      Already gone: F2, score 100, disposed of

    2 claims: 0 matched, 2 held for review, 0 with no match
    Decided: 0 returned, 0 withdrawn, 1 disposed of

    """
}
