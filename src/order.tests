import ./tests/helpers { parse_rows, unit_of }
import ./tests/lists { marked_header }

// The order from serial number 1 to 2, as "action part: quantity = net - inside", or its refusal.
fn order(rows: [Str]) -> List<Text> {
  list = parse_rows(rows, marked_header).list
  entries = plan(list, unit_of(list, 1), unit_of(list, 2)) catch e { return [e.message(list)] }
  entries
    .sorted_by(each => each.usage.part[..])
    .map(each => "{each.action} {each.usage.part}: {each.quantity} = {each.net} - {each.inside}")
}

test "a marked subassembly comes with all that's beneath it, marked or not" {
  expect order(["1,A,2,,2,,,y", "2,B,3,,,,,{each("y", "n")}", "3,WIRE,1/7,,,,,"])
    == ["buy A: 2 = 2 - 0", "included B: 0 = 6 - 6", "included WIRE: 0 = 6/7 - 6/7"]
}

test "an unmarked subassembly is built, and its parts are bought" {
  expect order(["1,A,2,,2,,,", "2,PIN,3,,,,,"]) == ["build A: 2 = 2 - 0", "buy PIN: 6 = 6 - 0"]
}

test "a subassembly with nothing in it in the second unit is bought" {
  expect order(["1,A,1,,2,,,", "2,PIN,3,,3,,,", "2,B,0,,,,,", "2,KIT,1,,,,y,"])
    == ["buy A: 1 = 1 - 0"]
}

test "a part is inside a subassembly even if the list has it earlier, or higher up" {
  rows = [
    "1,PIN,1,,2,,,", "1,B,1,,2,,,y", "2,PIN,2,,,,,", "1,A,1,,2,,,y", "2,B,3,,,,,y", "3,PIN,2,,,,,",
  ]
  expect order(rows) == ["buy A: 1 = 1 - 0", "buy B: 1 = 4 - 3", "buy PIN: 1 = 9 - 8"]
}

test "only the copies that don't arrive ready-made are built" {
  rows = ["1,A,1,,2,,,y", "2,B,3,,,,,", "3,PIN,2,,,,,", "1,B,1,,2,,,", "2,PIN,2,,,,,"]
  expect order(rows) == ["buy A: 1 = 1 - 0", "build B: 1 = 4 - 3", "buy PIN: 2 = 8 - 6"]
}

test "the parts of a removed subassembly are reused, so more may arrive than is needed" {
  rows = [
    "1,OLD,1,,,1,,y", "2,PIN,3,,,,,", "2,SEAL,1,,,,,", "1,A,1,,2,,,y", "2,PIN,4,,,,,",
    "2,SEAL,1,,,,,",
  ]
  expect order(rows) == ["buy A: 1 = 1 - 0", "included PIN: 0 = 1 - 4"]
}

test "a marked subassembly that isn't bought adds nothing to INSIDE" {
  expect order(["0,SCOPE,1,,,,,y", "1,A,1,,,,,y", "2,PIN,4,,2,,,"]) == ["buy PIN: 4 = 4 - 0"]
}

fn other_contents(line: Int, part: Str, first: Int) -> List<Text> {
  ["line {line}: {part} has different contents here and on line {first}, so it can't be ordered"]
}

test "a part's lines have to have the same contents, whether it's bought or built" {
  (mark, beneath) = (each("y", ""), each("2,PIN,3,,,,,", "2,SEAL,2,,,,,", "2,PIN,2,,3,,,"))
  expect order(["1,A,1,,2,,,{mark}", "2,PIN,2,,,,,", "1,A,1,,2,,,{mark}", beneath])
    == other_contents(4, "A", 2)
}

test "a part's marks only have to agree if it has contents" {
  (one, other) = each(("y", ""), ("", "y"))
  expect order(["1,A,1,,2,,,{one}", "1,A,1,,2,,,{other}"]) == ["buy A: 2 = 2 - 0"]
  expect order(["1,A,1,,2,,,{one}", "2,PIN,2,,,,,", "1,A,1,,2,,,{other}", "2,PIN,2,,,,,"])
    == ["line 4: A has different marks under 'whole' here and on line 2, so it can't be ordered"]
}

test "a line may differ if it's on paper, isn't in the second unit, or has no positive net" {
  other = each("1,A,1,,,,y,", "1,A,1,,3,,,", "1,A,0,,2,,,")
  expect order([other, "2,SEAL,1,,,,,", "1,A,1,,2,,,y", "2,PIN,2,,,,,"])
    == ["buy A: 1 = 1 - 0", "included PIN: 0 = 2 - 2"]
  expect order(["1,A,1,,,,,y", "1,A,1,,,,,", "2,PIN,2,,2,,,"]) == ["buy PIN: 2 = 2 - 0"]
}

test "a part's lines have to agree even if it would all be included" {
  expect order(["1,A,1,,2,,,y", "2,B,1,,,,,", "2,B,1,,,,,", "3,PIN,1,,,,,"])
    == other_contents(4, "B", 3)
}

test "the earliest line that disagrees is named, whichever part comes first or last" {
  rows = ["1,A,1,,2,,,", "1,B,1,,2,,,", "1,B,1,,2,,,", "2,PIN,1,,,,,", "1,A,1,,2,,,", "2,B,1,,,,,"]
  expect order(rows) == other_contents(4, "B", 3)
}

test "a difference deep inside makes the outer line disagree first" {
  rows = ["1,A,1,,2,,,", "2,B,1,,,,,", "3,PIN,1,,,,,", "1,A,1,,2,,,", "2,B,1,,,,,", "3,PIN,2,,,,,"]
  expect order(rows) == other_contents(5, "A", 2)
}

test "a part that's inside itself is refused" {
  expect order(["1,A,1,,2,,,y", "2,A,1,,,,,y"]) == other_contents(3, "A", 2)
  expect order(["1,A,1,,2,,,y", "2,B,1,,,,,y", "1,B,1,,2,,,y", "2,A,1,,,,,y"])
    == other_contents(4, "B", 3)
}
