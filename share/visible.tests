import unicode

// The page has its own short table, so that it needn't download Unicode's.
test "every character that Unicode calls a space or ignorable is invisible" {
  for code in 0..0xf0000 {
    char = Char.of(code) else continue
    if unicode.is_default_ignorable(char) or unicode.trim("{char}").is_empty() {
      expect is_invisible(char)
    }
  }
}
