// What the clerk's decisions do to the report.
import ./sample_reports { report_on }

test "a file with no decisions only adds their counts" {
  claims = ["C1,hat,Hall,2027-01-04"]
  items = ["F1,hat,Hall,2027-01-04"]
  expect report_on(claims, items, decided: "")
    == report_on(claims, items) + "Decided: 0 returned, 0 withdrawn, 0 disposed of\n"
}

test "closed claims and gone items leave the report, and are counted last" {
  claims = ["C1,hat,Hall,2027-01-04", "C2,hat,Hall,2027-01-04", "C3,suit,Hall,2027-01-04"]
  items = ["F1,hat,Hall,2027-01-04", "F2,leathers,Hall,2027-01-04", "F3,black,Hall,2027-01-04"]
  expect report_on(claims, items, decided: "C1,,withdrawn\nC3,F2,returned") == """
    Claim C2: hat (lost 2027-01-04 at Hall)
      MATCH: F1
      1. F1, score 100: hat
           description 60: both say hat
           place 25: found at Hall, the same place
           date 15: found 2027-01-04, the same day

    1 claim: 1 matched, 0 held for review, 0 with no match
    Items that name no thing, and so are never offered: F3
    Decided: 1 returned, 1 withdrawn, 0 disposed of

    """
}

test "one person's rejection ends their contest, and leaves the other's ranking alone" {
  claims = ["C1,black umbrella,Hall,2027-01-04", "C2,black umbrella,Hall,2027-01-04"]
  items = ["F1,black umbrella,Hall,2027-01-04", "F2,black umbrella,Yard,2027-01-04"]
  decided = "C1,F1,rejected"
  expect report_on(claims, items, decided: decided) == """
    Claim C1: black umbrella (lost 2027-01-04 at Hall)
      REVIEW: F2 may belong to another claim: C2
      1. F2, score 75: black umbrella
           description 60: both say black, umbrella
           place 0: found at Yard, not near Hall
           date 15: found 2027-01-04, the same day
      Rejected: F1

    Claim C2: black umbrella (lost 2027-01-04 at Hall)
      MATCH: F1
      1. F1, score 100: black umbrella
           description 60: both say black, umbrella
           place 25: found at Hall, the same place
           date 15: found 2027-01-04, the same day
      2. F2, score 75: black umbrella
           description 60: both say black, umbrella
           place 0: found at Yard, not near Hall
           date 15: found 2027-01-04, the same day

    2 claims: 1 matched, 1 held for review, 0 with no match
    Decided: 0 returned, 0 withdrawn, 0 disposed of

    """
}

test "rejections are listed once each in file order, and a tie among the rest is still held" {
  claims = ["C1,red hat,Hall,2027-01-04", "C2,blue scarf,Hall,2027-01-04"]

  items = [
    "F1,red hat,Hall,2027-01-04",
    "F2,red hat,Hall,2027-01-06",
    "F3,red hat,Hall,2027-01-08",
    "F4,blue scarf,Hall,2027-01-04",
    "F5,blue scarf,Hall,2027-01-06",
    "F6,blue scarf,Cafe,2027-01-06",
  ]

  decided = "C1,F3,Rejected\n,,\nC1,F1,REJECTED\n C1 , F3 , rejected \nC2,F4,rejected"
  expect report_on(claims, items, decided: decided) == """
    Claim C1: red hat (lost 2027-01-04 at Hall)
      MATCH: F2
      1. F2, score 99: red hat
           description 60: both say red, hat
           place 25: found at Hall, the same place
           date 14: found 2027-01-06, 2 days later
      Rejected: F1, F3

    Claim C2: blue scarf (lost 2027-01-04 at Hall)
      REVIEW: the top 2 items are within 10 points
      1. F5, score 99: blue scarf
           description 60: both say blue, scarf
           place 25: found at Hall, the same place
           date 14: found 2027-01-06, 2 days later
      2. F6, score 89: blue scarf
           description 60: both say blue, scarf
           place 15: found at Cafe, near Hall
           date 14: found 2027-01-06, 2 days later
      Rejected: F4

    2 claims: 1 matched, 1 held for review, 0 with no match
    Decided: 0 returned, 0 withdrawn, 0 disposed of

    """
}

test "NO MATCH blames decisions only if they took what would have been ranked" {
  claims = [
    "C1,red hat,Hall,2027-01-04",
    "C2,blue scarf,Hall,2027-01-04",
    "C3,wallet,Hall,2027-01-04",
    "C4,motorbike suit,Hall,2027-01-04",
    "C5,big and black,Hall,2027-01-04",
  ]

  items = [
    "F1,red hat,Hall,2027-01-04",
    "F2,blue scarf,Hall,2027-01-05",
    "F3,wallet,Hall,2027-01-03",
    "F4,leathers,Hall,2027-01-04",
    "F5,small and black,Hall,2027-01-04",
  ]

  decided = """
    C1,F1,rejected
    ,F2,disposed
    ,F3,disposed
    C4,F4,returned
    C5,F5,rejected
    C3,F1,rejected
    """
  expect report_on(claims, items, decided: decided) == """
    Claim C1: red hat (lost 2027-01-04 at Hall)
      NO MATCH: everything like it has been rejected or has gone
      Rejected: F1

    Claim C2: blue scarf (lost 2027-01-04 at Hall)
      NO MATCH: everything like it has been rejected or has gone
      Already gone: F2, score 100, disposed of

    Claim C3: wallet (lost 2027-01-04 at Hall)
      NO MATCH: nothing like it has been found on or after that day
      Rejected: F1

    Claim C5: big and black (lost 2027-01-04 at Hall)
      REVIEW: the description names no thing
      Rejected: F5

    4 claims: 0 matched, 1 held for review, 3 with no match
    Items that name no thing, and so are never offered: F5
    Decided: 1 returned, 0 withdrawn, 2 disposed of

    """
}

test "a warning names the earliest of the best gone items, but not one that was rejected" {
  claims = [
    "C1,blue backpack,Hall,2027-01-04",
    "C2,blue backpack,Hall,2027-01-03",
    "C3,blue backpack,Hall,2027-01-04",
  ]

  items = [
    "F1,blue knapsack,Hall,2027-01-04",
    "F2,blue backpack,Hall,2027-01-04",
    "F3,blue backpack,Hall,2027-01-04",
    "F4,blue backpack,Hall,2027-01-08",
    "F5,blue backpack,Yard,2027-01-04",
  ]

  decided = """
    ,F3,disposed
    C2,F2,returned
    C1,F1,rejected
    C3,,withdrawn
    ,F1,disposed
    C3,F4,rejected
    """
  expect report_on(claims, items, top: 1, decided: decided) == """
    Claim C1: blue backpack (lost 2027-01-04 at Hall)
      MATCH: F4
      1. F4, score 98: blue backpack
           description 60: both say blue, backpack
           place 25: found at Hall, the same place
           date 13: found 2027-01-08, 4 days later
      and 1 more, scoring 75 or less
      Rejected: F1
      Already gone: F2, score 100, returned to C2

    1 claim: 1 matched, 0 held for review, 0 with no match
    Decided: 1 returned, 1 withdrawn, 2 disposed of

    """
}

test "there's no warning of a poor fit, or of an item that a ranked one beats" {
  claims = [
    "C1,hat,Hall,2027-01-04",
    "C2,scarf,Hall,2027-01-04",
    "C3,wallet,Hall,2027-01-04",
    "C4,red umbrella,Hall,2027-01-04",
  ]

  items = [
    "F1,hat,Hall,2027-01-04",
    "F2,hat,Hall,2027-01-04",
    "F3,scarf,Hall,2027-01-06",
    "F4,scarf,Hall,2027-01-04",
    "F5,wallet,Yard,2027-01-26",
    "F6,blue umbrella,Hall,2027-01-04",
    "F7,red umbrella,Yard,2027-01-24",
    "F8,red umbrella,Hall,2027-01-03",
  ]

  decided = ",F2,disposed\n,F3,disposed\n,F5,disposed\n,F6,disposed\n,F7,disposed\n,F8,disposed"
  expect report_on(claims, items, decided: decided) == """
    Claim C1: hat (lost 2027-01-04 at Hall)
      MATCH: F1
      1. F1, score 100: hat
           description 60: both say hat
           place 25: found at Hall, the same place
           date 15: found 2027-01-04, the same day
      Already gone: F2, score 100, disposed of

    Claim C2: scarf (lost 2027-01-04 at Hall)
      MATCH: F4
      1. F4, score 100: scarf
           description 60: both say scarf
           place 25: found at Hall, the same place
           date 15: found 2027-01-04, the same day

    Claim C3: wallet (lost 2027-01-04 at Hall)
      NO MATCH: everything like it has been rejected or has gone

    Claim C4: red umbrella (lost 2027-01-04 at Hall)
      NO MATCH: everything like it has been rejected or has gone
      Already gone: F7, score 65, disposed of

    4 claims: 2 matched, 0 held for review, 2 with no match
    Decided: 0 returned, 0 withdrawn, 6 disposed of

    """
}

test "an id can't forge a line from among the decisions" {
  claims = ["C1,hat,Hall,2027-01-04", "C\u{1b}2,hat,Hall,2027-01-04"]
  items = ["\"F\u{85}1\",hat,Hall,2027-01-04", "F\u{7}2,hat,Hall,2027-01-04"]
  printed = report_on(claims, items, decided: "C1,\"F\u{85}1\",rejected\nC\u{1b}2,F\u{7}2,returned")
  expect printed.lines()[2..4]
    == ["  Rejected: F\u{fffd}1", "  Already gone: F\u{fffd}2, score 100, returned to C\u{fffd}2"]
}
