test "names keep their order, and may be repeated" {
  expect parse_list("B-2\nWägeraum 3\nB-2") == ["B-2", "Wägeraum 3", "B-2"]
}

test "blank lines, comments and the marks of a Windows editor are skipped" {
  expect parse_list("\u{feff}# Room 1\r\n\r\n  B-1\t\r\n") == ["B-1"]
  expect parse_list("").is_empty()
}

test "two lists from a Windows editor can be joined" {
  expect parse_list("\u{feff}B-1\r\n\u{feff}# Room 2\r\nB-2\u{feff}B-3") == ["B-1", "B-2", "B-3"]
}

test "a no-break space is a blank like any other" {
  expect parse_list("B-1\u{a0}\n\u{a0}\n\u{a0}# Room 2\n") == ["B-1"]
}

table Blank   | text: Str {
  nothing     | ""
  space       | " "
  tab         | "\t"
  no_break    | "\u{a0}"
  narrow      | "\u{202f}"
  ideographic | "\u{3000}"
}

table Content | text: Str    | names: List<Text> {
  empty       | ""           | []
  comment     | "# Room 1"   | []
  plain       | "B-1"        | ["B-1"]
  two_words   | "Wägeraum 3" | ["Wägeraum 3"]
}

// A line ends with a line break, or where the next file begins with its byte-order mark.
table Ending | text: Str {
  unix       | "\n"
  windows    | "\r\n"
  next_file  | "\u{feff}"
}

test "a list has just the names that its reader sees" (
  lines: List<(Blank, Content, Blank, Ending)>,
) {
  var text = "", names = List<Text>()
  for (indent, content, padding, ending) in lines {
    text.add("{indent.text}{content.text}{padding.text}{ending.text}")
    names.extend(content.names)
  }

  expect parse_list(text) == names
}

test "a name that could change a path or the terminal is refused" {
  name = each(".", "..", "a/b", `a\b`, "a\u{1b}[2J", "a\tb")
  expect parse_list("# Room 1\nB-1\n{name}\n") fails BadName { line_number: 3 }
}
