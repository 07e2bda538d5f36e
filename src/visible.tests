test "what can be seen is kept" {
  text = each("10m", "10M", "M1  X", "M²", "½", "Ø–2", "DÜSE", "ПРУЖИНА", "镜头")
  expect form("\u{200b}{text}") == text
}

test "a part number that's copied from a report is the same part" (text: Text) {
  expect form(form(text)) == form(text)
  expect unicode.format_table([[form(text)]], []) == "{form(text)}\n"
}

test "it makes no difference how accents are encoded" (text: Text) {
  expect form(unicode.nfd(text)) == form(text)
}
