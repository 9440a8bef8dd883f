const header = "id,description,place,found_on\n"
const unclosed = "a quote isn't closed: keep each row on one line, and look for a stray quote"

test "a spreadsheet's export is read, whatever its other columns and their order" {
  text = "\u{feff}Lost_On, ID ,Phone,Place,Description\r\n"
    + "2027-01-04, C1 ,555,,\"Bag, blue\"\r\n,,,,\r\n"
  [record] = read(text, :claims) else panic("there's one record")
  expect "{record.id}|{record.description}|{record.place}|{record.date}"
    == "C1|Bag, blue||2027-01-04"
}

test "a file may have no records" { expect read(header, :items).is_empty() }

test "the wrong file is refused" {
  expect read(header, :claims) fails Problem { line: 1, message: "there's no column named lost_on" }
  expect read("", :items) fails Problem { line: 1, message: "there's no column named id" }
}

test "a bad row is refused, with its line" {
  (row, message) = each(
    (" ,hat,Hall,2027-01-04", "the id is blank"),
    ("F1,hat,Hall,2027-01-04", "the id F1 is also on line 2"),
    ("F2,?,Hall,2027-01-04", "the description has no words"),
    ("F2,hat,Hall,2027-02-30", "expected a date as YYYY-MM-DD, not \"2027-02-30\""),
    ("F2,hat,Hall,04/01/2027", "expected a date as YYYY-MM-DD, not \"04/01/2027\""),
    ("F2,hat,Hall,27-01-04", "expected a date as YYYY-MM-DD, not \"27-01-04\""),
    ("F2,hat,Hall,", "expected a date as YYYY-MM-DD, not \"\""),
  )

  expect read("{header}F1,bag,Hall,2027-01-04\n{row}\n", :items) fails Problem {
    line: 3,
    message: said,
  } and said == message
}

test "a date is accepted just when its year begins with 20" {
  source = each(Source.all)
  day = each("01-01", "12-31")
  for year in 0..=9999 {
    date = "{year.zero_pad(4)}-{day}"
    text = "id,description,place,{source.date_column}\n1,hat,Hall,{date}\n"
    if date.starts_with("20") {
      expect read(text, source).map(record => "{record.date}") == [date]
    } else {
      expect read(text, source) fails Problem { line: 2, .. }
    }
  }
}

test "a row that isn't CSV, or doesn't fit the header, is refused" {
  row = each("F1,bag, blue,Hall,2027-01-04", "F1,bag,2027-01-04", "F1,\"bag,Hall,2027-01-04")
  expect read("{header}{row}\n", :items) fails Problem { line: 2, .. }
}

test "a damaged file is refused or read whole" (position: u16, new_byte: u8) {
  rows = "F1,\"bag, blue\",Hall,2027-01-04\nF2,hat,,2027-01-05\n"
  var bytes = copy rows.bytes
  bytes[Int(position) % bytes.size] = new_byte
  records = read(header + bytes.utf8_lossy(), :items) catch _ { return }
  expect records.size == 2
}

// What a generated row holds.
table Content | cells: Str                        | mistake: Str? {
  plain       | "hat,Hall,2027-01-04"             | none
  quoted      | "\"hat, 7\"\" brim\",,2027-01-04" | none
  two_lines   | "\"hat\nF9,bag\",Hall,2027-01-04" | unclosed
  no_words    | " ,Hall,2027-01-04"               | "the description has no words"
  id_alone    | ",,"                              | "the description has no words"
  no_date     | "hat,Hall,"                       | "expected a date as YYYY-MM-DD, not \"\""
}

type Line = empty | blank_cells | row(id: u8, Content)

test "a file is read whole, or refused at its first bad row" (lines: List<Line>, is_crlf: Bool) {
  var text = Text(header), ids = List<Text>(), starts = List<Int>()
  for line in lines {
    start = text.count("\n") + 1
    text.add(match line {
      :empty => ""
      :blank_cells => " ,,\u{a0},"
      :row(id, content) => "F{id},{content.cells}"
    })

    text.add(if is_crlf { "\r\n" } else { "\n" })
    :row(id, content) = line else continue
    repeat = ids.find("F{id}").map(at => "the id F{id} is also on line {starts[at]}")
    if (content.mistake.map(message => Text(message)) else repeat) is some(message) {
      expect read("{text}F256,bag,Hall,2027-01-04", :items) fails Problem {
        line: at,
        message: said,
      }
        and at == start
        and said == message
      return
    }

    ids.push("F{id}")
    starts.push(start)
    expect read(text, :items).map(record => record.id) == ids
  }
}

test "ditto marks can't join two rows into one" {
  rows = "F1,umbrella,Hall,2027-01-04\nF2,hat,\",2027-01-04\nF3,umbrella,\",2027-01-04\n"
  expect read(header + rows, :items) fails Problem { line: 3, message } and message == unclosed
}

test "four ditto marks, or two and a bad date, can't hide good rows" {
  four = """
    id,found_on,description,place,finder,shelf
    F1,2027-01-04,Red hat,Hall,Jo,3
    F2,2027-01-04,Blue scarf,",","
    F3,2027-01-04,Black wallet,Hall,Al,4
    F4,2027-01-04,Umbrella,Cafe,",5
    """
  two = """
    id,description,place,found_on,note
    F1,hat,Hall,2027-01-04,"
    F2,wallet,Hall,2027-01-04,
    F3,hat,Hall,4 Jan,"
    """
  (text, start) = each((four, 3), (two, 2))
  expect read(text, :items) fails Problem { line, .. } and line == start
}

test "a mistyped year can't hide in rows that ditto marks join" {
  rows = "F1,hat,\",0027-01-04\nF2,umbrella,\",2027-01-04\n"
  expect read(header + rows, :items) fails Problem { line: 2, .. }
}

test "a blank line is skipped, even if it has spaces or the wrong number of commas" {
  blank = each(" ", "\t", ",,", ",,,,,,")
  expect read("{header}F1,hat,Hall,2027-01-04\n{blank}\n", :items).size == 1
  expect read("{blank}\n{header}F1,hat,Hall,2027-01-04\n", :items).size == 1
}

test "two columns that are ignored may have the same name" {
  text = "id,description,place,found_on,Notes,Notes\nF1,hat,Hall,2027-01-04,wet,torn\n"
  expect read(text, :items).size == 1
}

test "a mistake in the header is reported with the header's line" {
  expect read("\n\n{header}", :claims) fails Problem { line: 3, .. }
}

test "a column that's read can't be there twice" {
  column = each("ID", "description", " Place", "found_on")
  expect read("id,description,place,found_on,{column}\n", :items) fails Problem {
    line: 1,
    message: "two columns have the same name",
  }
}
