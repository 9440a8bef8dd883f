// What holds of all three of the clerk's lists.
import ./ignore_list
import ./places
import ./synonyms

type File = synonyms | nearby | ignore

fn File.read(self, text: Str) {
  match self {
    :synonyms => _ = synonyms.read(text)
    :nearby => _ = places.read(text, synonyms.read(""))
    :ignore => _ = ignore_list.read(text)
  }
}

// How many words each entry has, on each line that has entries.
fn sizes(text: Str) -> List<List<Int>> {
  var lines = List<List<Int>>()
  each_line(text, (entries, _) => lines.push(entries.map(entry => Int(entry.size))))
  lines
}

test "comments, blank lines and empty cells are skipped" {
  expect "{sizes("# a \"comment\n\n,,\nbus stop, cafe,,\r\n")}" == "[[2, 1]]"
}

test "an entry may begin with # or be quoted" {
  expect "{sizes("#12 bus,\"Hall, east end\"")}" == "[[2, 3]]"
}

test "a line that isn't a group is refused" {
  expect each(File.synonyms, :nearby).read("a, b\n{each("a; b", "a, ?", "a, \"b")}") fails Problem {
    line: 2,
    ..,
  }
}

test "a comment is still one when two saved lists are joined" {
  expect "{sizes("\u{feff}wallet, billfold\n\u{feff}# purse, handbag\n")}" == "[[1, 1]]"
}

test "a line that looks like a comment is one" {
  unseen = ["", "\u{feff}", "\u{200b}", "\u{200e}"]
  indent = each("", " ", "\t", "\u{a0}", "\u{3000}")
  space = each(" ", "\t", "\u{a0}", "\u{2009}", "\u{3000}")
  expect sizes("\n{each(unseen)}{indent}#{each(unseen)}{space}purse, handbag").is_empty()
}

test "a # and a space are refused anywhere after the start of a line, even in quotes" {
  file = each(File.all)
  good = each("bag,\"sack\",,tote", "\"bag\", sack", ",bag, sack", "#12, #2")
  mark = "#{each("", "\u{200b}")}{each(" ", "\t", "\u{a0}")}{each("", "old, \"torn")}"
  for at in 1..=good.size {
    typed = "{good.first_bytes(at)}{mark}{good.last_bytes(good.size - at)}"
    expect file.read("hat, cap\n{typed}\n") fails Problem {
      line: 2,
      message: "a comment needs its own line",
    }
  }
}

test "any other # is accepted" {
  line = each("# Stops # and gates", "#", "#12, #2", "C#,F#", "bag, sack #")
  expect each(File.all).read("{line}{each("", "\n", "\r\n")}") succeeds
}

test "lines that end in CR alone are refused, and a comment neither hides that nor is blamed" {
  text = each(
    "think\rleft\r",
    "# Chatter\rleft\r",
    "# Synonyms\rbag, sack\r",
    "bag, sack\r# Hats\rhat, cap\r",
  )

  expect each(File.all).read(text) fails Problem {
    line: 1,
    message: "a CR isn't followed by an LF",
  }
}

test "a last comment may end in CR alone, since it hides nothing" {
  expect "{sizes("# Synonyms\r\nbag, sack\r\n# The end\r")}" == "[[1, 1]]"
}

// A line of a list, and whether it's a mistake in each of the three.
table Line    | typed: Str           | in_synonyms: Bool | in_nearby: Bool | in_ignore: Bool {
  blank       | " ,"                 | false             | false           | false
  comment     | "# ???"              | false             | false           | false
  words       | "bag, sack"          | false             | false           | false
  phrase      | "cell phone, mobile" | true              | false           | true
  alone       | "bag"                | true              | true            | false
  no_word     | "???, bag"           | true              | true            | true
  quote       | "bag, \"sack"        | true              | true            | true
  lone_phrase | "this morning"       | true              | true            | true
  lone_marks  | "???"                | true              | true            | true
  lone_quote  | "\"left"             | true              | true            | true
  lone_cr     | "# Bags\rbag, sack"  | true              | true            | true
  remark      | "bag, sack, # old"   | true              | true            | true
}

fn File.refuses(self, line: Line) -> Bool {
  match self {
    :synonyms => line.in_synonyms
    :nearby => line.in_nearby
    :ignore => line.in_ignore
  }
}

// The message for a list that has just this line, or none if that's accepted.
fn File.message_for(self, line: Line) -> Text? {
  @read(line.typed) catch e { return e.message }
  none
}

test "any three lines are read, or refused at the earliest that has a mistake" {
  file = each(File.all)
  lines = List.filled_by(3, _ => each(Line.all))
  text = lines.map(line => Text(line.typed)).join("\n")
  if lines.find_where(line => file.refuses(line)) is some(index) {
    expect file.read(text) fails Problem { line, message }
      and line == index + 1
      and message == file.message_for(lines[index])
  } else {
    expect file.read(text) succeeds
  }
}
