fn sizes(text: Str) -> List<List<Int>> {
  read(text).map(group => group.entries.map(entry => Int(entry.size)))
}

test "comments, blank lines and empty cells are skipped" {
  expect "{sizes("# a \"comment\n\n,,\nbus stop, cafe,,\r\n")}" == "[[2, 1]]"
}

test "an entry may begin with # or be quoted" {
  expect "{sizes("#12 bus,\"Hall, east end\"")}" == "[[2, 3]]"
}

test "a line that isn't a group is refused" {
  expect read("a, b\n{each("a; b", "a, ?", "a, \"b")}") fails Problem { line: 2, .. }
}

test "a comment can't hide the lines after it, in a file whose lines end in CR alone" {
  expect read("# Synonyms\rbag, sack\r") fails Problem {
    line: 1,
    message: "a CR isn't followed by an LF",
  }

  expect "{sizes("# Synonyms\r\nbag, sack\r\n# The end\r")}" == "[[1, 1]]"
}

test "a comment is still one when two saved lists are joined" {
  expect "{sizes("\u{feff}wallet, billfold\n\u{feff}# purse, handbag\n")}" == "[[1, 1]]"
}

test "a line that looks like a comment is one" {
  unseen = ["", "\u{feff}", "\u{200b}", "\u{200e}"]
  indent = each("", " ", "\t", "\u{a0}", "\u{3000}")
  space = each(" ", "\t", "\u{a0}", "\u{2009}", "\u{3000}")
  expect read("\n{each(unseen)}{indent}#{each(unseen)}{space}purse, handbag").is_empty()
}
