import big { Nat }
import ./export

// The order from serial number 1 to 2, as "action part: quantity = net - inside".
fn order(rows: [Str]) -> List<Text> {
  list = export.parse("level,part,quantity,unit,from,to,phantom,whole\n" + rows.join("\n")).list
  plan(list, build.usages(list, Nat.from_u64(1)), build.usages(list, Nat.from_u64(2)))
    .sorted_by(each => each.usage.part[..])
    .map(each => "{each.action} {each.usage.part}: {each.quantity} = {each.net} - {each.inside}")
}

test "a marked subassembly brings all that's beneath it, marked or not" {
  expect order(["1,A,2,,2,,,y", "2,B,3,,,,,{each("y", "n")}", "3,WIRE,1/7,,,,,"])
    == ["buy A: 2 = 2 - 0", "included B: 0 = 6 - 6", "included WIRE: 0 = 6/7 - 6/7"]
}

test "an unmarked subassembly is built, and its parts are bought" {
  expect order(["1,A,2,,2,,,", "2,PIN,3,,,,,"]) == ["build A: 2 = 2 - 0", "buy PIN: 6 = 6 - 0"]
}

test "a subassembly with nothing in it in the second unit is bought" {
  expect order(["1,A,1,,2,,,", "2,PIN,3,,3,,,", "2,B,0,,,,,", "2,KIT,1,,,,y,"])
    == ["buy A: 1 = 1 - 0"]
}

test "a part is inside a subassembly even if the list has it earlier, or higher up" {
  rows = [
    "1,PIN,1,,2,,,", "1,B,1,,2,,,y", "2,PIN,2,,,,,", "1,A,1,,2,,,y", "2,B,3,,,,,y", "3,PIN,2,,,,,",
  ]
  expect order(rows) == ["buy A: 1 = 1 - 0", "buy B: 1 = 4 - 3", "buy PIN: 1 = 9 - 8"]
}

test "only the copies that don't arrive ready-made are built" {
  rows = ["1,A,1,,2,,,y", "2,B,3,,,,,", "3,PIN,2,,,,,", "1,B,1,,2,,,", "2,PIN,2,,,,,"]
  expect order(rows) == ["buy A: 1 = 1 - 0", "build B: 1 = 4 - 3", "buy PIN: 2 = 8 - 6"]
}

test "the parts of a removed subassembly are reused, so more may arrive than is needed" {
  rows = [
    "1,OLD,1,,,1,,y", "2,PIN,3,,,,,", "2,SEAL,1,,,,,", "1,A,1,,2,,,y", "2,PIN,4,,,,,",
    "2,SEAL,1,,,,,",
  ]
  expect order(rows) == ["buy A: 1 = 1 - 0", "included PIN: 0 = 1 - 4"]
}

test "a marked subassembly that isn't bought brings nothing" {
  expect order(["0,SCOPE,1,,,,,y", "1,A,1,,,,,y", "2,PIN,4,,2,,,"]) == ["buy PIN: 4 = 4 - 0"]
}
