import ./tests/helpers { parse_rows, unit_of }

// The contents of each real line in the unit with serial number 1.
fn all_contents(rows: [Str]) -> List<Amounts> {
  list = parse_rows(rows).list
  unit = unit_of(list, 1)
  unit.map(holder => contents_of(list, unit, holder))
}

fn described(rows: [Str]) -> List<Text> {
  all_contents(rows).map(each => each.by_part.map((part, amount) => "{amount} {part}").join(", "))
}

test "contents are totals at any depth, for one of the line" {
  expect described(["1,A,3,,,,", "2,B,0.5,,,,", "3,WIRE,1/3,,,,", "2,WIRE,2,,,,", "1,WIRE,7,,,,"])
    == ["0.5 B, 13/6 WIRE", "1/3 WIRE", "", "", ""]
}

test "a paper grouping multiplies contents, and isn't among them" {
  expect described(["1,A,1,,,,", "2,KIT,2,,,,y", "3,PIN,3,,,,"]) == ["6 PIN", ""]
}

test "the parts of a paper grouping that follows a line aren't beneath it" {
  expect described(["1,A,1,,,,", "1,KIT,2,,,,y", "2,PIN,3,,,,"]) == ["", ""]
}

test "a line that isn't in the unit isn't among the contents" {
  expect described(["1,A,1,,,,", "2,B,1,,2,,", "3,PIN,1,,,,", "2,C,0,,,,", "3,PIN,1,,,,"]) == [""]
}

test "contents are equal just when every part's total is" {
  (beneath, is_same) = each(
    ("2,PIN,1,,,,\n2,B,2,,,,\n2,PIN,5,,,,", true),
    ("2,B,2,,,,\n2,PIN,3,,,,", false),
    ("2,B,2,,,,", false),
  )
  found = all_contents(["1,A,1,,,,", "2,B,2,,,,", "3,PIN,3,,,,", "1,A,5,,,,", beneath])
  expect found[0].equals(found[3]) == is_same and found[3].equals(found[0]) == is_same
}
