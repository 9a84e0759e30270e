import unicode

// visible.stet lists these itself, since what a saved type accepts mustn't change with Unicode's
// tables. This checks its lists against them.
test "every space, control, format character, ignorable and placeholder is invisible" {
  var missed = List<Text>()
  for code in 0..0xf0000 {
    char = Char.of(code) else continue
    is_undrawn = unicode.is_default_ignorable(char)
      or unicode.trim("{char}").is_empty()
      or unicode.category(char) is :control | :format
      or char == '\u{fffc}'
    if is_undrawn and not is_invisible(char) { missed.push(code.hex(4)) }
  }

  expect missed == []
}
