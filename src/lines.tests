test "a line ends at its first ending, wherever that falls and however much has been searched" {
  padding = "x".repeat(each(0, 1) * window_size + each(window_size - 3..=window_size + 1))
  line = padding + each("\n", "\u{feff}")
  searched = each(0, 1, line.size - 2, line.size - 1)
  expect first_size(line + "A\u{feff}B\n", searched) == line.size
  expect first_size(line.bytes[..line.size - 1], searched) is none
}
