// What holds of all three of the clerk's lists.
import ./ignore_list
import ./places
import ./problem { Problem }
import ./synonyms

type File = synonyms | nearby | ignore

fn File.read(self, text: Str) {
  match self {
    :synonyms => _ = synonyms.read(text)
    :nearby => _ = places.read(text, synonyms.read(""))
    :ignore => _ = ignore_list.read(text)
  }
}

test "a # and a space are refused anywhere after the start of a line, even in quotes" {
  file = each(File.all)
  good = each("bag,\"sack\",,tote", "\"bag\", sack", ",bag, sack", "#12, #2")
  mark = "#{each("", "\u{200b}")}{each(" ", "\t", "\u{a0}")}{each("", "old, \"torn")}"
  for at in 1..=good.size {
    typed = "{good.first_bytes(at)}{mark}{good.last_bytes(good.size - at)}"
    expect file.read("hat, cap\n{typed}\n") fails Problem {
      line: 2,
      message: "a comment needs its own line",
    }
  }
}

test "any other # is accepted" {
  line = each("# Stops # and gates", "#", "#12, #2", "C#,F#", "bag, sack #")
  expect each(File.all).read("{line}{each("", "\n", "\r\n")}") succeeds
}

test "a comment isn't blamed for lines that end in CR alone" {
  expect each(File.all).read("bag, sack\r# Hats\rhat, cap\r") fails Problem {
    line: 1,
    message: "a CR isn't followed by an LF",
  }
}
