fn numbered(text: Str) -> List<Text> { lines(text).map(it => "{it.number}:{it.cells.join("|")}") }

test "lines end in LF or CRLF, and those with only empty cells are skipped but numbered" {
  expect numbered("a\tb\r\n\n\t\t\r\nc\td\ne") == ["1:a|b", "4:c|d", "5:e"]
  expect numbered(each("", "\n", "\t\r\n")).is_empty()
}

test "nothing is trimmed, and quotes and apostrophes are ordinary text" {
  expect numbered(" a \t\tb\t\n \n\u{feff}c\rd") == ["1: a ||b|", "2: ", "3:\u{feff}c\rd"]
  expect numbered("'-a\t\"b\tc\nd\"\"\"") == [`1:'-a|"b|c`, `2:d"""`]
}
