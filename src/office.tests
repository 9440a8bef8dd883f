import ./decisions { Decision }
import ./samples { facts }

fn verdicts(claims: [Facts], items: [Facts], margin: Margin = 10) -> List<Verdict> {
  office = Office { claims, items, nearby: samples.nearby(), decided: Decided.of([]), margin }
  List.filled_by(claims.size, at => office.decide(at).verdict)
}

test "a lead of the margin is a near tie, and one point more is a match" {
  items = [facts("hat", "Cafe"), facts("hat"), facts("hat", "Car park")]  // 90, 100 and 75
  expect verdicts([facts("hat")], items, margin: 9) == [:matched]
  expect verdicts([facts("hat")], items, margin: 10) == [:near_tie(2)]
  expect verdicts([facts("hat")], items, margin: 25) == [:near_tie(3)]
}

test "an exact tie is held even with no margin" {
  expect verdicts([facts("hat")], [facts("hat"), facts("hat")], margin: 0) == [:near_tie(2)]
}

test "an item that was found before the loss makes no tie" {
  early = facts("hat", date: "2026-12-31")
  expect verdicts([facts("hat")], [early, facts("hat")]) == [:matched]
  expect verdicts([facts("hat")], [early]) == [:no_match]
}

test "a lone item is held if it's a poor fit" {
  expect verdicts([facts("black hat")], [facts("red hat")]) == [:poor_fit]
  expect verdicts([facts("hat")], [facts("hat", "Car park", "2027-01-21")]) == [:matched]  // 65
  expect verdicts([facts("hat")], [facts("hat", "Car park", "2027-01-23")]) == [:poor_fit]
}

test "two claims that fit one item nearly as well are both held" {
  expect verdicts([facts("hat"), facts("hat", "Cafe")], [facts("hat")])
    == [:contested([1]), :contested([0])]
}

test "a claim that fits an item clearly better gets it, and the other is held" {
  expect verdicts([facts("hat"), facts("hat", "Car park")], [facts("hat")])
    == [:matched, :contested([0])]
}

fn verdicts_after(decisions: [Decision], claims: [Facts], items: [Facts]) -> List<Verdict> {
  decided = Decided.of(decisions)
  office = Office { claims, items, nearby: samples.nearby(), decided, margin: 10 }
  office.open_claims().map(at => office.decide(at).verdict)
}

test "a near tie is among the items that are left" {
  hats = List.filled(3, facts("hat"))
  expect verdicts_after([:rejected(0, 0)], hats[..1], hats) == [:near_tie(2)]
  expect verdicts_after([:rejected(0, 0), :disposed(2)], hats[..1], hats) == [:matched]
}

test "a claim doesn't contest an item once it's closed, or has rejected it" {
  hats = List.filled(3, facts("hat"))
  expect verdicts_after([:withdrawn(0)], hats, hats[..1]) == [:contested([2]), :contested([1])]
  expect verdicts_after([:withdrawn(0), :rejected(1, 0)], hats, hats[..1]) == [:none_left, :matched]
}

test "decisions are only blamed if they took something that would have been ranked" {
  early = facts("hat", date: "2026-12-31")
  claims = [facts("hat"), facts("scarf"), facts("black")]
  expect verdicts_after([:disposed(0), :disposed(1)], claims, [early, facts("scarf")])
    == [:no_match, :none_left, :no_thing]
}
