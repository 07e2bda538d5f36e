import ../export { parse }
import ../tests/helpers { list_refusal, refusal }
import ../tests/lists { header }
import ../tests/sheet { Sheet }
import ../tests/spoiling { StrayQuotes, with_one_stray_quote, with_stray_quotes }

test "a blank row is skipped wherever it is, and however many cells it has" {
  blank = each("", "  ", "\t", ",,", ",,,,,,", ", ,,,,,,,,", `""`, "\u{a0}") + "\n"
  text = blank + header + blank + "1,A,1,,,,\n" + blank + "2,B,1,,,,\n" + blank
  expect parse(text).list.lines.map(line => line.part) == ["A", "B"]
  expect parse(text + "1,,1,,,,") fails InvalidLine { line: 8, problem: :no_part }
}

test "a row with anything in it is never skipped" {
  at = each(0..9)
  expect parse(
    "note," + header + ",".repeat(at) + "1" + ",".repeat(max(7 - at, 0))
  ) fails InvalidLine { line: 2, .. }
}

test "a cell is refused just when it has a line break, and as many commas as the header" {
  (unnamed, commas, line_break) = (each(0, 3), each(6..12), each("", "\n", "\r\n", "\r"))
  text = each(
    "a{",".repeat(commas)}{line_break}b",
    "{line_break}{",".repeat(commas)}",
    "{",".repeat(commas)}{line_break}",
  )

  // The cell is the last heading, or the part, the description or an ignored cell of a row.
  (heading, row, line) = each(
    ("\"{text}\"", "A,,", 1),
    ("note", "\"{text}\",,", 2),
    ("note", "A,\"{text}\",", 2),
    ("note", "A,,\"{text}\"", 2),
  )
  padding = ",".repeat(unnamed)
  list = "{padding}level,quantity,unit,from,to,phantom,part,description,{heading}\n"
    + "{padding}1,1,,,,,{row}\n"
  answer = list_refusal(list)
  if line_break != "" and commas >= 8 + unnamed {
    expect answer.starts_with("{line}: ") and answer.contains("a stray quote")
  } else {
    expect answer == "accepted"
  }
}

test "a CR with no LF doesn't start a new line number" {
  expect refusal("1,\"A\rB\",1,,,,\n1,,1,,,,") == "3: the part number is blank"
}

test "two stray quotes are refused, whichever rows and columns they're in" (
  sheet: Sheet,
  quotes: StrayQuotes,
) {
  for list in with_stray_quotes(sheet.for_every_serial(), quotes) {
    expect parse(list) fails InvalidLine { .. }
  }
}

test "one stray quote is refused where its row begins, whichever cell it's in" (
  sheet: Sheet,
  position: u8,
) {
  for list in with_one_stray_quote(sheet, position) {
    expect list_refusal(list.csv).starts_with("{list.line}: ")
  }
}

test "a mistake in a row's quotes also names the later line where it shows" {
  (last_cells, reason) = each(
    (`"x,1,,,,`, "there's text after a cell's closing quote"),
    (`",1",,,,`, "an unquoted cell contains a quote"),
    (`","1,,,,`, "a quote isn't closed"),
  )
  (between, line_end) = (each(0, 1, 900), each("\n", "\r\n"))
  rows = "\n1,\"A,1,,,,\n{"1,B,1,,,,\n".repeat(between)}1,{last_cells}\n1,C,1,,,,"
  expect list_refusal((header + rows).replace("\n", line_end))
    == "3: this row has a mistake in its quotes, which shows on line {4 + between}, where {reason}"
}

test "text that isn't CSV is refused at its line" {
  expect refusal("1,A,1,,,,\n1,\"B,1,,,,\n1,C,1,,,,") == "3: a quote isn't closed"
  expect refusal("1,A,1,,,,\r1,B,1,,,,") == "2: a CR isn't followed by an LF"
  expect refusal("1,\"A\nB\",1,,,,\r1,B,1,,,,") == "3: a CR isn't followed by an LF"
}
