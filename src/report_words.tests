// Which words the report takes for the same, and which it keeps apart.
import ./sample_reports { report_on, report_on_pair }

test "a noun and its plural are a perfect match" {
  (noun, plural) = each(
    ("dress", "dresses"),
    ("pass", "passes"),
    ("lens", "lenses"),
    ("compass", "compasses"),
    ("thermos", "thermoses"),
    ("bus", "buses"),
    ("ID", "IDs"),
    ("CD", "CDs"),
    ("TV", "TVs"),
    ("case", "cases"),
    ("purse", "purses"),
  )

  (lost, found) = each((noun, plural), (plural, noun))
  reason = "description 60: both say {lost.lower_ascii()} = {found.lower_ascii()}\n"
  expect report_on_pair(lost, found)
    .contains("  MATCH: F1\n  1. F1, score 100: {found}\n       {reason}")
}

test "a model number has no plural, unless the clerk lists it" {
  claims = [
    "C1,Galaxy A10s,Hall,2027-01-04",
    "C2,PS5s,Hall,2027-01-04",
    "C3,MP3s,Hall,2027-01-04",
    "C4,PS4's controllers,Hall,2027-01-04",
  ]

  items = [
    "F1,Galaxy A10,Hall,2027-01-04",
    "F2,PS5,Hall,2027-01-04",
    "F3,MP3,Hall,2027-01-04",
    "F4,PS4 controller,Hall,2027-01-04",
  ]

  expect report_on(claims, items, listed: "MP3, MP3s") == """
    Claim C1: Galaxy A10s (lost 2027-01-04 at Hall)
      REVIEW: the best item, F1, may be a different thing
      1. F1, score 70: Galaxy A10
           description 30: both say galaxy; only the claim says a10s; only the item says a10
           place 25: found at Hall, the same place
           date 15: found 2027-01-04, the same day

    Claim C2: PS5s (lost 2027-01-04 at Hall)
      NO MATCH: nothing like it has been found on or after that day

    Claim C3: MP3s (lost 2027-01-04 at Hall)
      MATCH: F3
      1. F3, score 100: MP3
           description 60: both say mp3s = mp3
           place 25: found at Hall, the same place
           date 15: found 2027-01-04, the same day

    Claim C4: PS4's controllers (lost 2027-01-04 at Hall)
      MATCH: F4
      1. F4, score 100: PS4 controller
           description 60: both say ps4's = ps4, controllers = controller
           place 25: found at Hall, the same place
           date 15: found 2027-01-04, the same day

    4 claims: 2 matched, 1 held for review, 1 with no match

    """
}

test "I'd and I've are the filler I, and not an ID" {
  claims = [
    "C1,I think I'd left my black wallet on the train,Platform 1,2027-01-04",
    "C2,I’ve lost my keys,Platform 1,2027-01-04",
  ]
  items = [
    "F1,Black wallet,Platform 1,2027-01-04",
    "F2,Black wallet with ID,Platform 1,2027-01-04",
    "F3,Keys,Platform 1,2027-01-04",
  ]
  expect report_on(claims, items, ignored: "think, left, train\n") == """
    Claim C1: I think I'd left my black wallet on the train (lost 2027-01-04 at Platform 1)
      MATCH: F1
      1. F1, score 100: Black wallet
           description 60: both say black, wallet
           place 25: found at Platform 1, the same place
           date 15: found 2027-01-04, the same day
      2. F2, score 85: Black wallet with ID
           description 45: both say black, wallet; only the item says id
           place 25: found at Platform 1, the same place
           date 15: found 2027-01-04, the same day

    Claim C2: I’ve lost my keys (lost 2027-01-04 at Platform 1)
      MATCH: F3
      1. F3, score 100: Keys
           description 60: both say keys
           place 25: found at Platform 1, the same place
           date 15: found 2027-01-04, the same day

    2 claims: 2 matched, 0 held for review, 0 with no match

    """
}

test "pounds aren't matched to euros" {
  claims = ["C1,£20 note,Hall,2027-01-04"]

  items = ["F1,€20 note,Hall,2027-01-04"]

  expect report_on(claims, items) == """
    Claim C1: £20 note (lost 2027-01-04 at Hall)
      REVIEW: the best item, F1, may be a different thing
      1. F1, score 80: €20 note
           description 40: both say 20, note; only the claim says £; only the item says €
           place 25: found at Hall, the same place
           date 15: found 2027-01-04, the same day

    1 claim: 0 matched, 1 held for review, 0 with no match

    """
}

test "a currency sign can be a synonym" {
  claims = ["C1,wallet with £20,Hall,2027-01-04"]

  items = ["F1,wallet with 20$,Hall,2027-01-04", "F2,wallet with 20 pounds,Hall,2027-01-04"]

  expect report_on(claims, items, listed: "£, pounds") == """
    Claim C1: wallet with £20 (lost 2027-01-04 at Hall)
      MATCH: F2
      1. F2, score 100: wallet with 20 pounds
           description 60: both say wallet, £ = pounds, 20
           place 25: found at Hall, the same place
           date 15: found 2027-01-04, the same day
      2. F1, score 80: wallet with 20$
           description 40: both say wallet, 20; only the claim says £; only the item says $
           place 25: found at Hall, the same place
           date 15: found 2027-01-04, the same day

    1 claim: 1 matched, 0 held for review, 0 with no match

    """
}

test "a gray scarf is matched to a grey one" {
  claims = ["C1,Gray scarf,#12 bus,2027-01-04"]
  items = ["F1,Scarf,Gate #2,2027-01-04", "F2,Grey scarf,Gate #2,2027-01-04"]
  expect report_on(claims, items, near: "# Stops # and gates\n#12 bus, Gate #2\n") == """
    Claim C1: Gray scarf (lost 2027-01-04 at #12 bus)
      MATCH: F2
      1. F2, score 90: Grey scarf
           description 60: both say gray = grey, scarf
           place 15: found at Gate #2, near #12 bus
           date 15: found 2027-01-04, the same day
      2. F1, score 78: Scarf
           description 48: both say scarf; only the claim says gray
           place 15: found at Gate #2, near #12 bus
           date 15: found 2027-01-04, the same day

    1 claim: 1 matched, 0 held for review, 0 with no match

    """
}

test "a synonym of gray is a color, and means grey too" {
  claims = ["C1,Slate scarf,Hall,2027-01-04"]
  items = ["F1,Blue scarf,Hall,2027-01-04", "F2,Grey scarf,Hall,2027-01-04"]
  expect report_on(claims, items, listed: "slate, gray\n") == """
    Claim C1: Slate scarf (lost 2027-01-04 at Hall)
      MATCH: F2
      1. F2, score 100: Grey scarf
           description 60: both say slate = grey, scarf
           place 25: found at Hall, the same place
           date 15: found 2027-01-04, the same day
      2. F1, score 60: Blue scarf
           description 20: both say scarf; only the claim says slate; only the item says blue; halved, as colors differ
           place 25: found at Hall, the same place
           date 15: found 2027-01-04, the same day

    1 claim: 1 matched, 0 held for review, 0 with no match

    """
}
