// Reads the CSV file in which the clerk records what has been decided.
import unicode
import ./problem { Problem }
import ./records { Record }
import ./sheet { are_cells, find_column, has_cell, next_row, rows_of }

// `at` is a position in the list of claims, and `item` one in the list of found items.
pub type Decision =
  | rejected(at: Size, item: Size)
  | returned(at: Size, item: Size)
  | withdrawn(at: Size)
  | disposed(item: Size)

pub fn Decision.closed_claim(self) -> Size? {
  match self {
    :returned(at, _) | :withdrawn(at) => at
    :rejected(_, _) | :disposed(_) => none
  }
}

pub fn Decision.gone_item(self) -> Size? {
  match self {
    :returned(_, item) | :disposed(item) => item
    :rejected(_, _) | :withdrawn(_) => none
  }
}

// Fails at the first bad row. Skipping one could offer someone an item that has gone.
pub fn read(text: Str, claims: [Record], items: [Record]) -> List<Decision> {
  // No decision is left out, added or changed.
  claim if succeeds {
    rows_of(text) is [header, ..]
      and are_decisions_of(result, header, rows_of(text)[1..], claims, items)
  }

  // No claim is closed twice, no item goes twice, and nobody is handed what they've rejected.
  claim if succeeds { have_no_clash(result) }

  // Nobody is handed an item that was found before they lost theirs.
  claim if succeeds {
    every decision in result { is_in_time(decision, claims, items) }
  }

  var reader = sheet.Reader.new(text)
  if not next_row(edit reader) {
    fail Problem { line: 1, message: "there's no column named claim" }
  }

  claim_ids = Ids.of(claims, "claim")
  item_ids = Ids.of(items, "item")
  columns = read_header(reader.row, reader.line)
  var decisions = List<Decision>(), earlier = Lines {}
  spec header = rows_of(text)[0]
  spec var done = rows_of(text)[..0]
  while next_row(edit reader) {
    // The rows that are done and those that remain are the whole file.
    invariant done + reader.remaining() == rows_of(text)[1..]

    // Each row that's done has its decision, and a later one will be checked against it.
    invariant are_decisions_of(decisions, header, done, claims, items)
    invariant every decision in decisions {
      earlier.has(decision) and is_in_time(decision, claims, items)
    }

    invariant have_no_clash(decisions)

    spec cells = rows_of(text)[1 + done.size]
    spec done = done + [cells]
    prove are_cells(cells, reader.row)

    row = read_row(reader.row, columns, reader.line)
    prove has_cell(header, cells, "claim", row.claim_id)
    prove has_cell(header, cells, "item", row.item_id)
    prove has_cell(header, cells, "decision", row.word)

    decision = row.decision(claim_ids, item_ids)
    prove is_decision_of(decision, header, cells, claims, items)

    earlier.add(decision, row)
    if decision is :returned(at, item) { row.check_dates(claims[at], items[item]) }
    decisions.push(decision)
  }

  decisions
}

// How many columns the header has, and the positions of those that are read.
data Columns { count: Size, claim_id: Size, item_id: Size, word: Size }

fn read_header(headings: [Text], line: Int) -> Columns {
  Columns {
    count: headings.size,
    claim_id: find_column(headings, "claim", line),
    item_id: find_column(headings, "item", line),
    word: find_column(headings, "decision", line),
  }
}

// A row's cells, without the spaces around them.
data Row { claim_id: Text, item_id: Text, word: Text, line: Int }

fn read_row(cells: [Text], columns: Columns, line: Int) -> Row {
  sheet.check_width(cells, columns.count, line)
  Row {
    claim_id: unicode.trim(cells[columns.claim_id]),
    item_id: unicode.trim(cells[columns.item_id]),
    word: unicode.trim(cells[columns.word]),
    line,
  }
}

type Kind = rejected | returned | withdrawn | disposed

fn kind_of(word: Str) -> Kind? {
  claim if result is some(kind) { word.lower_ascii() == kind.name }

  Kind.from_name(word.lower_ascii())
}

fn Row.decision(self, claims: Ids, items: Ids) -> Decision {
  kind = kind_of(@word)
    else fail @mistake("expected rejected, returned, withdrawn or disposed, not \"{@word}\"")

  match kind {
    :rejected => :rejected(claims.find(@claim_id, @line), items.find(@item_id, @line))
    :returned => :returned(claims.find(@claim_id, @line), items.find(@item_id, @line))
    :withdrawn if @item_id.is_empty() => :withdrawn(claims.find(@claim_id, @line))
    :withdrawn => fail @mistake("the item has to be blank when a claim is withdrawn")
    :disposed if @claim_id.is_empty() => :disposed(items.find(@item_id, @line))
    :disposed => fail @mistake("the claim has to be blank when an item is disposed of")
  }
}

fn Row.check_dates(self, lost: Record, found: Record) {
  if found.date < lost.date {
    fail @mistake("{found.id} was found on {found.date}, before {lost.id}'s loss on {lost.date}")
  }
}

fn Row.mistake(self, take message: Text) -> Problem { Problem { line: @line, message } }

// The positions of one file's records, and what a message calls them.
type Ids { positions: Map<Text, Size>, noun: Text }

fn Ids.of(records: [Record], noun: Str) -> Ids {
  claim every id, at in result.positions { at < records.size and records[at].id == id }

  var positions = Map<Text, Size>()
  for at, record in records { positions[record.id] = at }
  Ids { positions, noun }
}

fn Ids.find(self, id: Str, line: Int) -> Size {
  if id.is_empty() { fail Problem { line, message: "the {@noun} is blank" } }
  @positions.get(id) else fail Problem { line, message: "no {@noun} has the id {id}" }
}

// The lines of the decisions so far, by what a later one could clash with.
type Lines {
  closed: Map<Size, Int> = Map(),
  gone: Map<Size, Int> = Map(),
  rejected: Map<(Size, Size), Int> = Map(),
  returned: Map<(Size, Size), Int> = Map(),
}

fn Lines.add(edit self, decision: Decision, row: Row) {
  if decision.closed_claim() is some(at) {
    if @closed.get(at) is some(line) {
      fail row.mistake("the claim {row.claim_id} was already closed on line {line}")
    }

    @closed[at] = row.line
  }

  if decision.gone_item() is some(item) {
    if @gone.get(item) is some(line) {
      fail row.mistake("the item {row.item_id} had already gone on line {line}")
    }

    @gone[item] = row.line
  }

  if decision is :rejected(at, item) {
    if @returned.get((at, item)) is some(line) {
      fail row.mistake("{row.item_id} was returned to {row.claim_id} on line {line}")
    }

    @rejected[(at, item)] = row.line
  }

  if decision is :returned(at, item) {
    if @rejected.get((at, item)) is some(line) {
      fail row.mistake("{row.item_id} was rejected by {row.claim_id} on line {line}")
    }

    @returned[(at, item)] = row.line
  }
}

spec fn Lines.has(self, decision: Decision) -> Bool {
  match decision {
    :rejected(at, item) => @rejected.has((at, item))
    :returned(at, item) => @returned.has((at, item)) and @closed.has(at) and @gone.has(item)
    :withdrawn(at) => @closed.has(at)
    :disposed(item) => @gone.has(item)
  }
}

spec fn have_no_clash(decisions: [Decision]) -> Bool {
  every later in 0..decisions.size {
    every earlier in 0..later {
      not clashes(decisions[earlier], decisions[later])
        and not clashes(decisions[later], decisions[earlier])
    }
  }
}

// `have_no_clash` tries each pair both ways round.
spec fn clashes(one: Decision, other: Decision) -> Bool {
  match one {
    :rejected(at, item) => other == :returned(at, item)
    :returned(at, item) => other is :returned(owner, gone) and (owner == at or gone == item)
    :withdrawn(at) => other is :returned(closed, _) | :withdrawn(closed) and closed == at
    :disposed(item) => other is :returned(_, gone) | :disposed(gone) and gone == item
  }
}

spec fn is_in_time(decision: Decision, claims: [Record], items: [Record]) -> Bool {
  if decision is :returned(at, item) {
    at < claims.size and item < items.size and claims[at].date <= items[item].date
  }
}

// Is true if each row has its decision, in the same order.
spec fn are_decisions_of(
  decisions: [Decision],
  header: [List<u8>],
  rows: [List<List<u8>>],
  claims: [Record],
  items: [Record],
) -> Bool {
  decisions.size == rows.size and every at, decision in decisions {
    is_decision_of(decision, header, rows[at], claims, items)
  }
}

spec fn is_decision_of(
  decision: Decision,
  header: [List<u8>],
  row: [List<u8>],
  claims: [Record],
  items: [Record],
) -> Bool {
  opaque
  match decision {
    :rejected(at, item) => {
      at < claims.size
        and item < items.size
        and says(header, row, claims[at].id, items[item].id, "rejected")
    }
    :returned(at, item) => {
      at < claims.size
        and item < items.size
        and says(header, row, claims[at].id, items[item].id, "returned")
    }
    :withdrawn(at) => at < claims.size and says(header, row, claims[at].id, "", "withdrawn")
    :disposed(item) => item < items.size and says(header, row, "", items[item].id, "disposed")
  }
}

spec fn says(header: [List<u8>], row: [List<u8>], claim_id: Str, item_id: Str, word: Str) -> Bool {
  has_cell(header, row, "claim", claim_id)
    and has_cell(header, row, "item", item_id)
    and any typed: Text {
      has_cell(header, row, "decision", typed) and typed.lower_ascii() == word
    }
}
