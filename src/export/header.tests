import ../export { parse }
import ../tests/lists { header, marked_header }
import ../tests/sheet { Disguise }
import ./problem { InvalidLine }

test "every column but description and whole is required" {
  missing = each("level", "part", "quantity", "unit", "from", "to", "phantom")
  expect parse("\n" + header.replace(missing, "other")) fails InvalidLine { line: 2, .. }
  expect parse("") fails InvalidLine { line: 1, problem: :missing_column("level") }
}

test "nothing is marked in a list that has no column for it" {
  expect not parse(header + "1,A,1,,,,").list.lines[0].is_whole
}

test "a header can't name a known column twice, in any case" {
  name = each("level", "part", "description", "quantity", "unit", "from", "to", "phantom", "whole")
  again = each("{name}", " {name.upper_ascii()} ")
  expect parse("{again},description,whole," + header) fails InvalidLine {
    line: 1,
    problem: :repeated_column,
  }
}

test "a heading that looks like a column's name is that column" (disguise: Disguise) {
  plain = "description,level,part,quantity,unit,from,to,phantom,whole"
  name = each("level", "part", "description", "quantity", "unit", "from", "to", "phantom", "whole")
  heading = disguise.apply(each("{name}", name.upper_ascii()))
  pasted = plain.split(',').map(each => if each == name { heading } else { "{each}" }).join(",")
  rows = "\nKit,1,KIT,2,ea,3,4,yes,no\nCamera,2,CAM,1,ea,,,no,yes"
  expect parse(pasted + rows) == parse(plain + rows)
  expect parse("{heading},{plain}") fails InvalidLine { line: 1, problem: :repeated_column }
}

test "a heading that differs visibly is an ignored column" {
  heading = each("whole?", "who le", "who\u{a0}le", "whole\u{301}", "wh\u{43e}le", "\"who\nle\"")
  expect not parse(marked_header.replace("whole", heading) + "1,A,1,,,,,yes").list.lines[0].is_whole
}

test "ignored columns may have one name, or none" {
  extra = each("note,Note,", ",,").repeat(each(1, 250))
  expect parse(extra + header + extra + "1,A,1,,,,").list.lines.size == 1
}
