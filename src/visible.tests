test "what can be seen is kept" {
  text = each("10m", "10M", "M1  X", "M²", "½", "Ø–2", "DÜSE", "ПРУЖИНА", "镜头")
  expect form("\u{200b}{text}") == text
}

test "a part number that's copied from a report is the same part" (text: Text) {
  expect form(form(text)) == form(text)
  expect unicode.format_table([[form(text)]], []) == "{form(text)}\n"
}

test "it makes no difference how accents are encoded" (text: Text) {
  expect form(unicode.nfd(text)) == form(text)
}

test "each line break is one space, whether it's LF, CRLF or CR" (start: Text, end: Text) {
  (breaks, spaces) = each(("\n", 1), ("\r\n", 1), ("\r", 1), ("\r\n\r\n", 2), ("\n\r", 2))
  expect form("{start}a{breaks}b{end}") == form("{start}a{" ".repeat(spaces)}b{end}")
}
