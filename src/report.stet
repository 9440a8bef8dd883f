// Writes what the clerk reads: each claim's verdict, and its items with the reasons for their
// scores.
import printf
import ./decisions { Decision }
import ./descriptions { Term }
import ./inputs { Inputs }
import ./office { Margin, Office, Outcome, Verdict }
import ./ranking { Candidate, Score }
import ./records { Record }

// How many items to list for a claim. All that are in a near tie are listed, however many.
pub type Top = Int where it >= 1

type Report { inputs: read Inputs, office: Office, top: Top }

// Passes the text to `add` a claim at a time, since a long report needn't be held in memory.
pub fn write<E>(inputs: Inputs, margin: Margin, top: Top, add: fn([u8]) fails E) {
  report = Report { inputs, office: Office.new(inputs, margin), top }
  var tally = Tally {}
  for at in report.office.open_claims() {
    outcome = report.office.decide(at)
    tally.count(outcome.verdict)
    write_lines(report.claim_lines(at, outcome), add)
    add("\n")
  }

  write_lines(report.closing_lines(tally), add)
}

// The public writes the descriptions, and they mustn't be able to forge a line of the report.
fn write_lines<E>(lines: [Text], add: fn([u8]) fails E) {
  for line in lines { add("{printf.replace_control_chars(line)}\n") }
}

// How many claims have had each kind of verdict.
type Tally { matched: Int = 0, held: Int = 0, unmatched: Int = 0 }

fn Tally.count(edit self, verdict: Verdict) {
  match verdict {
    :matched => @matched += 1
    :no_thing | :near_tie(_) | :poor_fit | :contested(_) | :different_thing => @held += 1
    :no_match | :none_left => @unmatched += 1
  }
}

fn Tally.summary(self) -> Text {
  claims = (@matched + @held + @unmatched).with_noun("claim", "claims")
  "{claims}: {@matched.with_commas()} matched, {@held.with_commas()} held for review, "
    + "{@unmatched.with_commas()} with no match"
}

fn Report.closing_lines(self, tally: Tally) -> List<Text> {
  var lines: List<Text> = [tally.summary()]
  vague = @office.items_naming_no_thing()
  if not vague.is_empty() {
    lines.push("Items that name no thing, and so are never offered: {@item_ids(vague)}")
  }

  if @inputs.decisions is some(decisions) { lines.push(decided_line(decisions)) }

  lines
}

fn Report.item_ids(self, items: [Size]) -> Text {
  items.map(item => @inputs.items[item].id).join(", ")
}

fn decided_line(decisions: [Decision]) -> Text {
  returned = decisions.count(decision => decision is :returned(_, _)).with_commas()
  withdrawn = decisions.count(decision => decision is :withdrawn(_)).with_commas()
  disposed = decisions.count(decision => decision is :disposed(_)).with_commas()
  "Decided: {returned} returned, {withdrawn} withdrawn, {disposed} disposed of"
}

fn Report.claim_lines(self, at: Size, outcome: Outcome) -> List<Text> {
  proved require at < @office.claims.size and not @office.decided.is_closed(at)
  proved require outcome == @office.decide(at)

  claim result.size >= 2 and result[1] == "  {@verdict_text(outcome)}"

  // The clerk sees the top items in order, and every other that comes close to the best. Each takes
  // four lines.
  claim every position, offer in outcome.candidates {
    if position < @top
        or offer.score.total() + @office.margin >= outcome.candidates[0].score.total() {
      2 + 4 * position < result.size and result[2 + 4 * position] == @item_line(position, offer)
    }
  }

  lost = @inputs.claims[at]
  place = if @office.claims[at].place.is_empty() { "" } else { " at {lost.place}" }
  var lines: List<Text> = [
    "Claim {lost.id}: {lost.description} (lost {lost.date}{place})",
    "  {@verdict_text(outcome)}",
  ]

  listed = if outcome.verdict is :near_tie(count) { max(count, @top) } else { @top }
  for index, candidate in outcome.candidates.first_items(listed) {
    invariant lines.size == 2 + 4 * index and every position in 0..index {
      lines[2 + 4 * position] == @item_line(position, outcome.candidates[position])
    }

    found = @inputs.items[candidate.item]
    score = candidate.score
    lines.push(@item_line(index, candidate))
    lines.push("       description {score.description}: {@description_reason(at, candidate)}")
    lines.push("       place {score.closeness.points}: {@place_reason(lost, candidate)}")
    lines.push("       date {score.date_points()}: {date_reason(found, score)}")
  }

  if outcome.candidates.get(listed) is some(next) {
    lines.push(
      "  and {outcome.candidates.size - listed} more, scoring {next.score.total()} or less"
    )
  }

  rejected = @office.decided.rejected_by(at)
  if not rejected.is_empty() { lines.push("  Rejected: {@item_ids(rejected)}") }
  if outcome.already_gone is some(gone) { lines.push(@gone_line(gone)) }

  lines
}

fn Report.gone_line(self, gone: Candidate) -> Text {
  fate = match @office.decided.returned_to(gone.item) {
    some(owner) => "returned to {@inputs.claims[owner].id}"
    none => "disposed of"
  }

  "  Already gone: {@inputs.items[gone.item].id}, score {gone.score.total()}, {fate}"
}

fn Report.item_line(self, position: Size, candidate: Candidate) -> Text {
  found = @inputs.items[candidate.item]
  "  {position + 1}. {found.id}, score {candidate.score.total()}: {found.description}"
}

fn Report.verdict_text(self, outcome: Outcome) -> Text {
  // Only a match is called one, and it names the best item.
  claim if outcome.verdict is :matched {
    result == "MATCH: {@inputs.items[outcome.candidates[0].item].id}"
  } else if outcome.verdict is :no_match | :none_left {
    result.starts_with("NO MATCH: ")
  } else {
    result.starts_with("REVIEW: ")
  }

  match outcome.verdict {
    :no_thing => "REVIEW: the description names no thing"
    :no_match => "NO MATCH: nothing like it has been found on or after that day"
    :none_left => "NO MATCH: everything like it has been rejected or has gone"
    :matched => "MATCH: {@best_id(outcome)}"
    :near_tie(count) => {
      "REVIEW: the top {count} items are within {@office.margin.with_noun("point", "points")}"
    }
    :poor_fit => "REVIEW: the best item, {@best_id(outcome)}, is a poor fit"
    :contested(rivals) => {
      ids = rivals.map(rival => @inputs.claims[rival].id).join(", ")
      "REVIEW: {@best_id(outcome)} may belong to another claim: {ids}"
    }
    :different_thing => "REVIEW: the best item, {@best_id(outcome)}, may be a different thing"
  }
}

fn Report.best_id(self, outcome: Outcome) -> Text { @inputs.items[outcome.candidates[0].item].id }

fn Report.description_reason(self, at: Size, candidate: Candidate) -> Text {
  lost = @spellings(@inputs.claims[at])
  found = @spellings(@inputs.items[candidate.item])
  lost_terms = @office.claims[at].terms
  found_terms = @office.items[candidate.item].terms

  shared = lost_terms.filter(term => found_terms.has(term)).map(term => {
    claimed = lost.of(term)
    logged = found.of(term)
    if claimed == logged { claimed } else { "{claimed} = {logged}" }
  })

  var reason = "both say {shared.join(", ")}"
  reason.add(unshared("claim", lost, lost_terms, found_terms))
  reason.add(unshared("item", found, found_terms, lost_terms))
  if descriptions.colors_clash(lost_terms, found_terms) { reason.add("; halved, as colors differ") }

  reason
}

fn unshared(side: Str, spellings: Spellings, terms: [Term], others: [Term]) -> Text {
  extra = terms.filter(term => not others.has(term)).map(term => spellings.of(term))
  if extra.is_empty() { "" } else { "; only the {side} says {extra.join(", ")}" }
}

// How one description first spells each of its meanings.
type Spellings { by_meaning: Map<Text, Text> }

fn Report.spellings(self, record: Record) -> Spellings {
  var by_meaning = Map<Text, Text>()
  for word in record.description_words {
    _ = by_meaning.get_or_insert(@inputs.synonyms.meaning(word.stem), word.spelling)
  }

  Spellings { by_meaning }
}

fn Spellings.of(self, term: Term) -> Text {
  @by_meaning.get(term.meaning) else panic("a record's terms come from its words")
}

fn Report.place_reason(self, lost: Record, candidate: Candidate) -> Text {
  found = @inputs.items[candidate.item]
  match candidate.score.closeness {
    :same => "found at {found.place}, the same place"
    :near => "found at {found.place}, near {lost.place}"
    :elsewhere => "found at {found.place}, not near {lost.place}"
    :unknown if @office.items[candidate.item].place.is_empty() => "where it was found isn't known"
    :unknown => "found at {found.place}, but the claim gives no place"
  }
}

fn date_reason(found: Record, score: Score) -> Text {
  if score.days_later == 0 { return "found {found.date}, the same day" }
  "found {found.date}, {score.days_later.with_noun("day", "days")} later"
}
