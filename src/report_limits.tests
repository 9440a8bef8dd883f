// The doubtful answers that README.md owns up to, under Limits.
import ./sample_reports { report_on, report_on_pair, report_on_places }

test "a name's last letter, a plus, a minus and a lone A can all be lost" {
  (lost, found, reason) = each(
    ("Bracelet engraved Louise", "bracelet engraved Louis", "bracelet, engraved, louise = louis"),
    ("Galaxy S21+", "Galaxy S21", "galaxy, s21"),
    ("Type A charger", "Type C charger", "type, charger; only the item says c"),
  )

  printed = report_on_pair(lost, found)
  expect printed.contains("  MATCH: F1\n") and printed.contains(": both say {reason}\n")
  expect report_on_places("Level -1", "Level 1").contains("Level 1, the same place\n")
}

test "part of an amount, another order of words and clashing details all leave a match" {
  claims = [
    "C1,£50 cash,Hall,2027-01-04",
    "C2,Black bag with red strap,Hall,2027-01-04",
    "C3,Small leather wallet,Hall,2027-01-04",
  ]
  items = [
    "F1,£20.50 cash,Hall,2027-01-04",
    "F2,Red bag with black strap,Hall,2027-01-04",
    "F3,Large plastic wallet,Hall,2027-01-04",
  ]
  expect report_on(claims, items) == """
    Claim C1: £50 cash (lost 2027-01-04 at Hall)
      MATCH: F1
      1. F1, score 91: £20.50 cash
           description 51: both say £, 50, cash; only the item says 20
           place 25: found at Hall, the same place
           date 15: found 2027-01-04, the same day

    Claim C2: Black bag with red strap (lost 2027-01-04 at Hall)
      MATCH: F2
      1. F2, score 100: Red bag with black strap
           description 60: both say black, bag, red, strap
           place 25: found at Hall, the same place
           date 15: found 2027-01-04, the same day

    Claim C3: Small leather wallet (lost 2027-01-04 at Hall)
      MATCH: F3
      1. F3, score 70: Large plastic wallet
           description 30: both say wallet; only the claim says small, leather; only the item says large, plastic
           place 25: found at Hall, the same place
           date 15: found 2027-01-04, the same day

    3 claims: 3 matched, 0 held for review, 0 with no match

    """
}

test "an ignored word no longer tells two objects apart" {
  (lost, found, word) = each(("Train ticket", "Bus ticket", "train"), ("£20 note", "€20 note", "£"))
  claims = ["C1,{lost},Hall,2027-01-04"]
  items = ["F1,{found},Hall,2027-01-04"]
  expect report_on(claims, items).lines()[1]
    == "  REVIEW: the best item, F1, may be a different thing"
  expect report_on(claims, items, ignored: word).lines()[1] == "  MATCH: F1"
}

test "a vague claim can beat a detailed one, no loss is too old, and not known is a place" {
  claims = [
    "C1,Wallet,Hall,2027-01-04",
    "C2,Black wallet with driving licence and bank cards,Hall,2027-01-04",
    "C3,Hat,not known,2021-01-04",
  ]
  items = ["F1,Black wallet,Hall,2027-01-04", "F2,Hat,Not known,2027-01-04"]
  expect report_on(claims, items) == """
    Claim C1: Wallet (lost 2027-01-04 at Hall)
      MATCH: F1
      1. F1, score 88: Black wallet
           description 48: both say wallet; only the item says black
           place 25: found at Hall, the same place
           date 15: found 2027-01-04, the same day

    Claim C2: Black wallet with driving licence and bank cards (lost 2027-01-04 at Hall)
      REVIEW: the best item, F1, is a poor fit
      1. F1, score 65: Black wallet
           description 25: both say black, wallet; only the claim says driving, licence, bank, cards
           place 25: found at Hall, the same place
           date 15: found 2027-01-04, the same day

    Claim C3: Hat (lost 2021-01-04 at not known)
      MATCH: F2
      1. F2, score 85: Hat
           description 60: both say hat
           place 25: found at Not known, the same place
           date 0: found 2027-01-04, 2,191 days later

    3 claims: 2 matched, 1 held for review, 0 with no match

    """
}

test "an amount with a comma isn't the same as one without" {
  expect report_on_pair("\"£1,000 cash\"", "£1000 cash")
    .contains("only the claim says 1, 000; only the item says 1000\n")
}

test "an unknown color, or a name that looks like a color or a filler, leaves a match" {
  (lost, found) = each(
    ("Burgundy wallet", "Green wallet"),
    ("Passport of Sarah Brown", "Passport of Sarah Jones"),
    ("Passport of Nguyen Thi Lan", "Passport of Nguyen Van Lan"),
  )

  expect report_on_pair(lost, found).lines()[1] == "  MATCH: F1"
}

test "a synonym or an ignored word can reach further than was meant" {
  (lost, found, listed, ignored) = each(
    ("Blue Levi's jeans", "Blue Levi's jacket", "denim, jeans", ""),
    ("Brown Coach handbag", "Brown Gucci handbag", "train, coach", "train"),
    ("SOS bracelet", "Charm bracelet", "", "so"),
  )

  claims = ["C1,{lost},Hall,2027-01-04"]
  items = ["F1,{found},Hall,2027-01-04"]
  expect report_on(claims, items).lines()[1]
    == "  REVIEW: the best item, F1, may be a different thing"
  expect report_on(claims, items, listed: listed, ignored: ignored).lines()[1] == "  MATCH: F1"
}
