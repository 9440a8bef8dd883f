import ./decisions
import ./records

// The cells that begin each kind of file's header and rows. N is the row's number.
table File  | headings: Str                   | cells: Str {
  found     | "id,description,found_on,place" | "FN,hat,2027-01-04,Hall"
  claims    | "id,description,place,lost_on"  | "CN,hat,Hall,2027-01-04"
  decisions | "claim,item,decision,date"      | ",FN,disposed,2027-01-05"
}

// A header and three good rows, as cells.
fn File.sample(self) -> List<List<Text>> {
  rows = ["1", "2", "3"].map(number => @cells.replace("N", number) + ",Jo,wet")
  (["{@headings},clerk,note"] + rows).map(line => line.split(',').map(cell => Text(cell)))
}

// Returns how many records or decisions are read.
fn File.count(self, lines: [List<Text>], line_end: Str = "\n") -> Size {
  text = lines.map(cells => cells.join(",") + line_end).join("")
  match self {
    :found => records.read(text, :items).size
    :claims => records.read(text, :claims).size
    :decisions => {
      items = File.found.sample().map(cells => cells.join(",")).join("\n")
      decisions.read(text, [], records.read(items, :items)).size
    }
  }
}

test "however many ditto marks there are, a file is refused or every line is read" {
  file = each(File.all)

  // Each bit stands for one of the last three cells on one of the four lines.
  for marks in 0..4096 {
    var lines = file.sample()
    for bit in 0..12 {
      if ((marks >> bit) & 1) == 1 { lines[bit / 3][3 + bit % 3] = "\"" }
    }

    lost = (3 - file.count(lines)) catch _ { 0 }
    expect (lines, lost) == (lines, 0)
  }
}

fn expect_line_break(file: File, lines: [List<Text>], line_end: Str, start: Int) {
  expect file.count(lines, line_end) fails Problem { line, message }
    and line == start
    and message.ends_with("keep each row on one line, and look for a stray quote")
}

test "a line break in any cell is refused at the line where its row begins" {
  file = each(File.all)
  var lines = file.sample()
  lines.insert(2, List.filled(6, Text("")))
  at = each(0..5)
  column = each(0..6)
  lines[at][column] = "\"{lines[at][column]}{each("\n", "\r\n", "\r", "\n\n")}\""
  expect_line_break(file, lines, each("\n", "\r\n"), at + 1)
}

test "a ditto mark is blamed, and not what it does to a later line" {
  file = each(File.all)
  var lines = file.sample()
  at = each(0..3)
  lines[at][each(0..6)] = "\""
  lines[3][5] = each("wet", "\"wet, torn\"", "\"\"", "7\" brim", "\",extra")
  expect_line_break(file, lines, "\n", at + 1)
}

test "quoted commas and doubled quotes are read" {
  file = each(File.all)
  var lines = file.sample()
  lines[each(0..4)][each(4, 5)] = each("\"wet, torn\"", "\"7\"\" brim\"", "\"\"\"\"", "\"\"")
  expect file.count(lines, each("\n", "\r\n")) == 3
}
