import ./samples { facts }

// Each item's position and total, best first.
fn ranked(lost: Facts, items: [Facts]) -> Text {
  rank(lost, items, samples.nearby())
    .map(candidate => "{candidate.item}={candidate.score.total()}")
    .join(" ")
}

test "description, place and date all count" {
  items = [
    facts("blue knapsack", "Car park"),
    facts("blue knapsack", "Cafe"),
    facts("blue umbrella"),
    facts("knapsack"),
    facts("blue knapsack", date: "2027-01-05"),
    facts("blue knapsack"),
  ]

  expect ranked(facts("blue backpack"), items) == "5=100 4=98 1=90 3=88 0=75"
}

test "a perfect fit that was found the day before the loss isn't offered" {
  items = [facts("hat", date: "2026-12-31"), facts("hat", date: "2027-01-01")]
  expect ranked(facts("hat"), items) == "1=100"
}

test "date points run out after 29 days, but the item is still offered" {
  items = ["2027-01-30", "2027-01-31", "9999-12-31"].map(date => facts("hat", date: date))
  expect ranked(facts("hat"), items) == "0=86 1=85 2=85"
}

test "there may be nothing to rank" { expect ranked(facts("hat"), []) == "" }
