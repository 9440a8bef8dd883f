const header = "claim,item,decision\n"

// C1 was lost on the day that F1 was found, which was a day after F2 was.
fn read_sample(text: Str) -> List<Decision> {
  claims = "id,description,place,lost_on\nC1,red hat,Hall,2027-01-04\nC2,scarf,Hall,2027-01-02\n"
  items = "id,description,place,found_on\nF1,red hat,Hall,2027-01-04\nF2,red hat,Hall,2027-01-03\n"
  read(text, records.read(claims, :claims), records.read(items, :items))
}

test "each kind of decision is read, in any capitals" {
  expect read_sample("{header}C1,F2,Rejected\nC2,F1,RETURNED\nC1,,withdrawn\n,F2,disPosed\n")
    == [:rejected(0, 1), :returned(1, 0), :withdrawn(0), :disposed(1)]
}

test "a spreadsheet's export is read, whatever its other columns and their order" {
  text = "\u{feff}Decision,note, ITEM ,claim,note\r\n,,,\r\n"
    + " rejected ,\"no bobble, she says\", F2\u{a0}, C1 ,\r\ndisposed,,F1, ,\r\n"
  expect read_sample(text) == [:rejected(0, 1), :disposed(0)]
}

test "a file may have no decisions, but it needs its header" {
  expect read_sample(header).is_empty()

  (text, message) = each(
    ("", "there's no column named claim"),
    ("claim,decision", "there's no column named item"),
    ("claim,item", "there's no column named decision"),
    ("claim,item,decision,Item", "two columns have the same name"),
  )

  expect read_sample(text) fails Problem { line: 1, message: said } and said == message
}

test "a bad row is refused, with its line" {
  (row, message) = each(
    ("C1,F1,lost", "expected rejected, returned, withdrawn or disposed, not \"lost\""),
    (",F1,disposed of", "expected rejected, returned, withdrawn or disposed, not \"disposed of\""),
    ("C1,F1,", "expected rejected, returned, withdrawn or disposed, not \"\""),
    ("C2,f2,returned", "no item has the id f2"),
    ("c1,F1,rejected", "no claim has the id c1"),
    ("F1,C1,rejected", "no claim has the id F1"),
    ("C3,,withdrawn", "no claim has the id C3"),
    (",F3,disposed", "no item has the id F3"),
    (",F1,rejected", "the claim is blank"),
    ("C1,,rejected", "the item is blank"),
    (",F1,returned", "the claim is blank"),
    ("C1, ,returned", "the item is blank"),
    (",,withdrawn", "the claim is blank"),
    (",,disposed", "the item is blank"),
    ("C1,F1,withdrawn", "the item has to be blank when a claim is withdrawn"),
    ("C1,F1,disposed", "the claim has to be blank when an item is disposed of"),
    ("C1,withdrawn", "a row has a different number of cells than the header"),
    ("C1,F1,rejected,", "a row has a different number of cells than the header"),
  )

  expect read_sample("{header}C1,F1,rejected\n\n{row}\nC9,F9,lost\n") fails Problem {
    line: 4,
    message: said,
  } and said == message
}

test "a row that isn't CSV is refused" {
  expect read_sample("{header}C1,\"F1,rejected\n") fails Problem { line: 2, .. }
}

test "where two rows clash, the later is blamed" {
  (first, second, message) = each(
    ("C1,,withdrawn", "C1,,withdrawn", "the claim C1 was already closed on line 2"),
    ("C1,,withdrawn", "C1,F1,returned", "the claim C1 was already closed on line 2"),
    ("C2,F1,returned", "C2,F2,returned", "the claim C2 was already closed on line 2"),
    ("C1,F1,returned", "C1,F1,returned", "the claim C1 was already closed on line 2"),
    (",F1,disposed", ",F1,disposed", "the item F1 had already gone on line 2"),
    ("C1,F1,returned", ",F1,disposed", "the item F1 had already gone on line 2"),
    ("C1,F1,returned", "C2,F1,returned", "the item F1 had already gone on line 2"),
    ("C1,F1,rejected", "C1,F1,returned", "F1 was rejected by C1 on line 2"),
    ("C1,F1,returned", "C1,F1,rejected", "F1 was returned to C1 on line 2"),
  )

  expect read_sample("{header}{first}\nC1,F2,rejected\n{second}\n") fails Problem {
    line: 4,
    message: said,
  } and said == message
}

test "an item can't be returned to someone who lost theirs after it was found" {
  expect read_sample("{header}C2,F1,returned\nC1,F2,returned\n") fails Problem {
    line: 3,
    message: "F2 was found on 2027-01-03, before C1's loss on 2027-01-04",
  }
}

type Position = Int where 0 <= it <= 1
data Choice { kind: Kind, at: Position, item: Position }

fn Choice.row(self) -> Text {
  claim_id = if @kind == :disposed { "" } else { "C{@at + 1}" }
  item_id = if @kind == :withdrawn { "" } else { "F{@item + 1}" }
  "{claim_id},{item_id},{@kind.name}\n"
}

// README.md's list of mistakes, for rows whose ids are all in their files.
fn is_allowed(choices: [Choice]) -> Bool {
  choices.all(one => {
    closings = choices.count(each => each.kind is :returned | :withdrawn and each.at == one.at)
    goings = choices.count(each => each.kind is :returned | :disposed and each.item == one.item)
    is_too_early = one.at == 0 and one.item == 1
    closings <= 1
      and goings <= 1
      and not (one.kind == :returned
        and (is_too_early or choices.has(Choice { ..one, kind: :rejected })))
  })
}

test "any three rows are read, or refused at the first that makes a mistake" {
  choices =
    List.filled_by(3, _ => Choice { kind: each(Kind.all), at: each(0, 1), item: each(0, 1) })
  var text = Text(header)
  for index, choice in choices {
    text.add(choice.row())
    if not is_allowed(choices[..index + 1]) {
      expect read_sample(text) fails Problem { line, .. } and line == index + 2
      return
    }

    expect read_sample(text).size == index + 1
  }
}

test "ditto marks can't hide that an item was returned" {
  text = """
    claim,item,decision,date,clerk,note
    C2,,withdrawn,2027-01-05,Jo,Rang
    ,F2,disposed,",","
    C1,F1,returned,2027-01-06,",Signed for
    """
  expect read_sample(text) fails Problem { line: 3, .. }
}
