import ./tests/helpers { parse_rows, unit_of }
import ./tests/lists { described_header }

// The report from serial number 1 to 2.
fn report(rows: [Str]) -> Text {
  parsed = parse_rows(rows, described_header)
  render(compare.compare(unit_of(parsed.list, 1), unit_of(parsed.list, 2)), parsed.catalog)
}

test "each part is followed by the places that differ" {
  rows = ["1,WIRE,Wire,1/3,m,,1,", "1,ARM,Arm,2,ea,2,,", "2,WIRE,,0.25,m,,,"]
  expect report(rows).lines() == [
    "CHANGE   PART          BEFORE  AFTER   NET  MOVED  UNIT  DESCRIPTION",
    "added    ARM                0      2    +2         ea    Arm",
    "           at the top       0      2",
    "changed  WIRE             1/3    0.5  +1/6    1/3  m     Wire",
    "           at the top     1/3      0",
    "           in ARM           0    0.5",
    "",
    "1 added, 0 removed, 1 changed, 0 moved",
  ]
}

test "regrouping on paper is no difference" {
  expect report(["1,KIT,,2,,,1,yes", "2,PIN,,3,,,,", "1,PIN,,6,,2,,"])
    == "The two builds are the same.\n"
}

test "going from one copy of a subassembly to another is no difference" {
  expect report(["1,ARM,,1,,,,", "2,PIN,,1,,,1,", "1,ARM,,1,,,,", "2,PIN,,1,,2,,"])
    == "The two builds are the same.\n"
}

test "part numbers that differ by a dash, a doubled space, case or alphabet are two parts" {
  other = each("A\u{2013}1 L", "A-1  L", "a-1 L", "\u{410}-1 L")
  expect report(["1,A-1 L,,1,,,1,", "1,{other},,1,,2,,"])
    .ends_with("1 added, 1 removed, 0 changed, 0 moved\n")
}

test "a list can't send control characters to the terminal" {
  expect not report(["1,A\u{1b}[2J,B\u{1b},1,C\u{1b},2,,"]).contains("\u{1b}")
}

test "each line break in a description is one space, whether it's LF, CRLF or CR" {
  expect report(["1,A,\"a\n\nb\r\n\r\nc \nd\re\r\r\nf\n\rg\",1,,2,,"])
    .contains("  a  b  c  d e  f  g\n")
}

test "10m and 10M are two parts, which are sorted by their bytes" {
  expect report(["1,9,,1,,2,,", "1,10m,,2,m,2,,", "1,10M,,3,ea,2,,"]).lines() == [
    "CHANGE  PART          BEFORE  AFTER  NET  MOVED  UNIT  DESCRIPTION",
    "added   10M                0      3   +3         ea",
    "          at the top       0      3",
    "added   10m                0      2   +2         m",
    "          at the top       0      2",
    "added   9                  0      1   +1",
    "          at the top       0      1",
    "",
    "3 added, 0 removed, 0 changed, 0 moved",
  ]
}

test "only the spaces around a part number make no difference" {
  expect report(["1,10m,,1,,,1,", "1,\u{a0}10m ,,1,,2,,"]) == "The two builds are the same.\n"
  other = each("10M", "010m", "10 m")
  expect report(["1,10m,,1,,,1,", "1,{other},,1,,2,,"])
    .ends_with("1 added, 1 removed, 0 changed, 0 moved\n")
}

test "a part that moved isn't new because of something that nobody can see" {
  (plain, pasted) = each(
    ("SEAL-7", "SEAL-7\u{200b}"),
    ("SEAL-7", "\u{200e}SEAL-7"),
    ("SEAL-7", "\u{feff} SEAL-7"),
    ("SEAL-7", "SEAL\u{2011}7"),
    ("SEAL 7", "SEAL\u{a0}7"),
    ("DÜSE", "DU\u{308}SE"),
  )
  rows = ["1,A,,1,,,,", "2,{plain},,2,,,1,", "1,B,,1,,,,", "2,{pasted},,2,,2,,"]
  expect report(rows).ends_with("0 added, 0 removed, 0 changed, 1 moved\n")
}

test "no kind of space, and no character that takes up no room, makes a new part" {
  for code in 0..=0x10ffff {
    char = Char.of(u32(code)) else continue
    is_hidden = unicode.category(char) is :control | :format and unicode.char_width(char) == 0
    if not (char.is_space() or is_hidden) { continue }

    gap = if char.is_space() { "{char}" } else { " {char}" }
    rows = ["1,M1 X,,1,,,1,", "1,\"{char}M1{gap}X{char}\",,1,,2,,"]
    expect (code, report(rows)) == (code, "The two builds are the same.\n")
  }
}
