const header = "id,description,place,found_on\n"

test "a spreadsheet's export is read, whatever its other columns and their order" {
  text = "\u{feff}Lost_On, ID ,Phone,Place,Description\r\n"
    + "2027-01-04, C1 ,555,,\"Bag, blue\"\r\n,,,,\r\n"
  [record] = read(text, :claims) else panic("there's one record")
  expect "{record.id}|{record.description}|{record.place}|{record.date}"
    == "C1|Bag, blue||2027-01-04"
}

test "a file may have no records" { expect read(header, :items).is_empty() }

test "the wrong file is refused" {
  expect read(header, :claims) fails Problem { line: 1, message: "there's no column named lost_on" }
  expect read("", :items) fails Problem { line: 1, message: "there's no column named id" }
}

test "a bad row is refused, with its line" {
  (row, message) = each(
    (" ,hat,Hall,2027-01-04", "the id is blank"),
    ("F1,hat,Hall,2027-01-04", "the id F1 is also on line 2"),
    ("F2,?,Hall,2027-01-04", "the description has no words"),
    ("F2,hat,Hall,2027-02-30", "expected a date as YYYY-MM-DD, not \"2027-02-30\""),
    ("F2,hat,Hall,04/01/2027", "expected a date as YYYY-MM-DD, not \"04/01/2027\""),
    ("F2,hat,Hall,27-01-04", "expected a date as YYYY-MM-DD, not \"27-01-04\""),
    ("F2,hat,Hall,", "expected a date as YYYY-MM-DD, not \"\""),
  )

  expect read("{header}F1,bag,Hall,2027-01-04\n{row}\n", :items) fails Problem {
    line: 3,
    message: said,
  } and said == message
}

test "a row that isn't CSV, or doesn't fit the header, is refused" {
  row = each("F1,bag, blue,Hall,2027-01-04", "F1,bag,2027-01-04", "F1,\"bag,Hall,2027-01-04")
  expect read("{header}{row}\n", :items) fails Problem { line: 2, .. }
}

test "a damaged file is refused or read whole" (position: u16, new_byte: u8) {
  rows = "F1,\"bag, blue\",Hall,2027-01-04\nF2,hat,,2027-01-05\n"
  var bytes = copy rows.bytes
  bytes[Int(position) % bytes.size] = new_byte
  records = read(header + bytes.utf8_lossy(), :items) catch _ { return }
  expect records.size == 2
}
