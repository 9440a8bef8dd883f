// Reads the CSV file in which the clerk records what has been decided.
import csv
import unicode
import ./problem { Problem }
import ./quotes
import ./records { Record }
import ./sheet { are_cells, filled_rows, find_column, has_cell, next_row, rows_of }

// `at` is a position in the list of claims, and `item` one in the list of found items.
pub type Decision =
  | rejected(at: Size, item: Size)
  | returned(at: Size, item: Size)
  | withdrawn(at: Size)
  | disposed(item: Size)

pub fn Decision.closed_claim(self) -> Size? {
  match self {
    :returned(at, _) | :withdrawn(at) => at
    :rejected(_, _) | :disposed(_) => none
  }
}

pub fn Decision.gone_item(self) -> Size? {
  match self {
    :returned(_, item) | :disposed(item) => item
    :rejected(_, _) | :withdrawn(_) => none
  }
}

// Fails at the first bad row. Skipping one could offer someone an item that has gone.
pub fn read(text: Str, claims: [Record], items: [Record]) -> List<Decision> {
  read_rows(text, claims, items) catch csv.ParseError(e) { fail Problem.from_csv(e, e.line) }
}

fn read_rows(text: Str, claims: [Record], items: [Record]) -> List<Decision> {
  var reader = csv.reader(text, ',')
  if not next_row(edit reader) {
    fail Problem { line: 1, message: "there's no column named claim" }
  }

  claim_ids = Ids.of(claims, "claim")
  item_ids = Ids.of(items, "item")
  columns = read_header(reader.row, reader.line, claim_ids, item_ids)
  var decisions = List<Decision>(), earlier = Lines {}
  while next_row(edit reader) {
    row = read_row(reader.row, columns, reader.line)
    decision = row.decision(claim_ids, item_ids)
    earlier.add(decision, row)
    if decision is :returned(at, item) { row.check_dates(claims[at], items[item]) }
    decisions.push(decision)
  }

  decisions
}

// How many columns the header has, and the positions of those that are read.
data Columns { count: Size, claim_id: Size, item_id: Size, word: Size }

fn read_header(headings: [Text], line: Int, claims: Ids, items: Ids) -> Columns {
  // A heading may be "date returned" on two lines, so it takes an id as well to show a row.
  quotes.check_header(headings, line, cells => {
    cells.any(is_decision) and cells.any(cell => claims.has(cell) or items.has(cell))
  })

  Columns {
    count: headings.size,
    claim_id: find_column(headings, "claim", line),
    item_id: find_column(headings, "item", line),
    word: find_column(headings, "decision", line),
  }
}

// A row's cells, without the spaces around them.
data Row { claim_id: Text, item_id: Text, word: Text, line: Int }

fn read_row(cells: [Text], columns: Columns, line: Int) -> Row {
  sheet.check_width(cells, columns.count, line)
  quotes.check_row(cells, columns.word, line, is_decision)
  Row {
    claim_id: unicode.trim(cells[columns.claim_id]),
    item_id: unicode.trim(cells[columns.item_id]),
    word: unicode.trim(cells[columns.word]),
    line,
  }
}

type Kind = rejected | returned | withdrawn | disposed

fn kind_of(word: Str) -> Kind? { Kind.from_name(word.lower_ascii()) }

fn is_decision(cell: Str) -> Bool { kind_of(unicode.trim(cell)) is not none }

fn Row.decision(self, claims: Ids, items: Ids) -> Decision {
  kind = kind_of(@word)
    else fail @mistake("expected rejected, returned, withdrawn or disposed, not \"{@word}\"")

  match kind {
    :rejected => :rejected(claims.find(@claim_id, @line), items.find(@item_id, @line))
    :returned => :returned(claims.find(@claim_id, @line), items.find(@item_id, @line))
    :withdrawn if @item_id.is_empty() => :withdrawn(claims.find(@claim_id, @line))
    :withdrawn => fail @mistake("the item has to be blank when a claim is withdrawn")
    :disposed if @claim_id.is_empty() => :disposed(items.find(@item_id, @line))
    :disposed => fail @mistake("the claim has to be blank when an item is disposed of")
  }
}

fn Row.check_dates(self, lost: Record, found: Record) {
  if found.date < lost.date {
    fail @mistake("{found.id} was found on {found.date}, before {lost.id}'s loss on {lost.date}")
  }
}

fn Row.mistake(self, take message: Text) -> Problem { Problem { line: @line, message } }

// The positions of one file's records, and what a message calls them.
type Ids { positions: Map<Text, Size>, noun: Text }

fn Ids.of(records: [Record], noun: Str) -> Ids {
  var positions = Map<Text, Size>()
  for at, record in records { positions[record.id] = at }
  Ids { positions, noun }
}

fn Ids.has(self, cell: Str) -> Bool { @positions.has(unicode.trim(cell)) }

fn Ids.find(self, id: Str, line: Int) -> Size {
  if id.is_empty() { fail Problem { line, message: "the {@noun} is blank" } }
  @positions.get(id) else fail Problem { line, message: "no {@noun} has the id {id}" }
}

// The lines of the decisions so far, by what a later one could clash with.
type Lines {
  closed: Map<Size, Int> = Map(),
  gone: Map<Size, Int> = Map(),
  rejected: Map<(Size, Size), Int> = Map(),
  returned: Map<(Size, Size), Int> = Map(),
}

fn Lines.add(edit self, decision: Decision, row: Row) {
  if decision.closed_claim() is some(at) {
    if @closed.get(at) is some(line) {
      fail row.mistake("the claim {row.claim_id} was already closed on line {line}")
    }

    @closed[at] = row.line
  }

  if decision.gone_item() is some(item) {
    if @gone.get(item) is some(line) {
      fail row.mistake("the item {row.item_id} had already gone on line {line}")
    }

    @gone[item] = row.line
  }

  if decision is :rejected(at, item) {
    if @returned.get((at, item)) is some(line) {
      fail row.mistake("{row.item_id} was returned to {row.claim_id} on line {line}")
    }

    @rejected[(at, item)] = row.line
  }

  if decision is :returned(at, item) {
    if @rejected.get((at, item)) is some(line) {
      fail row.mistake("{row.item_id} was rejected by {row.claim_id} on line {line}")
    }

    @returned[(at, item)] = row.line
  }
}
