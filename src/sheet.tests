// What holds of all three CSV files.
import ./decisions
import ./records

type File = found | claims | decisions

// Each sample is a header and three good rows, of six cells.
const found_sample = """
  id,description,found_on,place,clerk,note
  F1,hat,2027-01-04,Hall,Jo,
  F2,red bag,2027-01-05,,Jo,top shelf
  F3,keys, 2027-01-06,Cafe,Jo,wet
  """
const claims_sample = """
  id,description,place,lost_on,clerk,note
  C1,hat,Hall,2027-01-04,Jo,
  C2,red bag,,2027-01-05,Jo,top shelf
  C3,keys,Cafe, 2027-01-06,Jo,wet
  """
const decisions_sample = """
  claim,item,decision,date,clerk,note
  C1,F1,rejected,2027-01-05,Jo,
  C2,,Withdrawn,2027-01-05,Jo,rang
  ,F2,disposed,2027-01-05,Jo,wet
  """

// The sample's lines as cells. `turn` moves that many columns from the front to the back.
fn File.sample(self, turn: Int = 0) -> List<List<Text>> {
  text = match self {
    :found => found_sample
    :claims => claims_sample
    :decisions => decisions_sample
  }

  text.lines().map(line => {
    cells = line.split(',').map(cell => Text(cell))
    cells[turn..] + cells[..turn]
  })
}

fn file_of(lines: [List<Text>], line_end: Str) -> Text {
  lines.map(cells => cells.join(",") + line_end).join("")
}

// Returns how many records or decisions are read.
fn File.count(self, lines: [List<Text>], line_end: Str = "\n") -> Size {
  text = file_of(lines, line_end)
  match self {
    :found => records.read(text, :items).size
    :claims => records.read(text, :claims).size
    :decisions => {
      claims = records.read(claims_sample, :claims)
      decisions.read(text, claims, records.read(found_sample, :items)).size
    }
  }
}

test "wherever two stray quotes fall, a file is refused or every line is read" {
  file = each(File.all)
  var lines = file.sample(each(0..6))
  first = each(0..24)
  opened = each("\"", "\"{lines[first / 6][first % 6]}", "\"one, two")
  line_end = each("\n", "\r\n", "\n\n")
  lines[first / 6][first % 6] = opened
  for second in first + 1..24 {
    for closed in ["\"", "{lines[second / 6][second % 6]}\"", "one, two\""] {
      var damaged = copy lines
      damaged[second / 6][second % 6] = closed
      lost = (3 - file.count(damaged, line_end)) catch _ { 0 }
      expect (damaged, lost) == (damaged, 0)
    }
  }
}

test "however many ditto marks there are, a file is refused or every line is read" {
  file = each(File.all)

  // Each bit stands for one of the last three cells on one of the four lines.
  for marks in 0..4096 {
    var lines = file.sample()
    for bit in 0..12 {
      if ((marks >> bit) & 1) == 1 { lines[bit / 3][3 + bit % 3] = "\"" }
    }

    lost = (3 - file.count(lines)) catch _ { 0 }
    expect (lines, lost) == (lines, 0)
  }
}

fn expect_line_break(file: File, lines: [List<Text>], line_end: Str, start: Int) {
  expect file.count(lines, line_end) fails Problem { line, message }
    and line == start
    and message.ends_with("keep each row on one line, and look for a stray quote")
}

test "a line break in any cell is refused at the line where its row begins" {
  file = each(File.all)
  var lines = file.sample()
  lines.insert(2, List.filled(6, Text("")))
  at = each(0..5)
  column = each(0..6)
  lines[at][column] = "\"{lines[at][column]}{each("\n", "\r\n", "\r", "\n\n")}\""
  expect_line_break(file, lines, each("\n", "\r\n"), at + 1)
}

test "a cell of several lines is refused at its first, however much they look like rows" {
  file = each(File.all)
  var lines = file.sample(each(0..6))
  column = each(0..6)
  cell = each(
    "black bag\nwith keys, a wallet, a phone, a hat, and a book",
    "bag, black, leather, old, torn\nwith keys, a wallet, a phone, a hat, and a book",
    "2027-01-04, rang, no reply\n2027-01-05, rang, no reply",
    "ticket dated\n2027-01-04\nto York, by Leeds, first class, return, unused",
    "rang, no reply\nrang, wrote, gave up, sorry",
    "shelf,\nbox",
    "date\nreturned",
    "was\nrejected",
  )

  // The cell is in the header, in a row, or in both.
  (first, last) = each((0, 0), (2, 2), (0, 2))
  for at in [first, last] { lines[at][column] = "\"{cell}\"" }

  expect file.count(lines) fails Problem { line, message }
    and line == first + 1
    and message == "a quote isn't closed: keep each row on one line, and look for a stray quote"
}

test "a ditto mark is blamed, and not what it does to a later line" {
  file = each(File.all)
  var lines = file.sample()
  at = each(0..3)
  lines[at][each(0..6)] = "\""
  lines[3][5] = each("wet", "\"wet, torn\"", "\"\"", "7\" brim", "\",extra")
  expect_line_break(file, lines, "\n", at + 1)
}

test "quoted commas and doubled quotes are read" {
  file = each(File.all)
  var lines = file.sample()
  lines[each(0..4)][each(4, 5)] = each("\"wet, torn\"", "\"7\"\" brim\"", "\"\"\"\"", "\"\"")
  expect file.count(lines, each("\n", "\r\n")) == 3
}

type Blank = Int where 0 <= it <= 7

fn blank_line(commas: Blank) -> Text { " ,".repeat(commas) + "\u{a0}\n" }

test "blank rows and other columns change no record, wherever they are" (
  turn: u8,
  blanks: List<(u8, Blank)>,
  extras: List<(u8, Bool)>,
) {
  plain = File.found.sample(Int(turn) % 6)
  var lines = copy plain
  for (position, is_named) in extras {
    for at, edit cells in lines {
      extra = if at > 0 { "x" } else if is_named { "note" } else { "" }
      cells.insert(Int(position) % (cells.size + 1), extra)
    }
  }

  var typed = lines.map(cells => file_of([cells], "\n"))
  for (position, commas) in blanks {
    typed.insert(Int(position) % (typed.size + 1), blank_line(commas))
  }

  expect records.read(typed.join(""), :items) == records.read(file_of(plain, "\n"), :items)
}
