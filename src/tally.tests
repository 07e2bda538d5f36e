fn usage(part: Str, amount: Str) -> Usage {
  Usage { line: 0, part, place: none, quantity: Quantity.parse(amount) else panic("it's valid") }
}

test "thirds, decimals and whole numbers total exactly" {
  expect total([]).is_zero()
  expect "{total([usage("A", "1/3"), usage("A", "0.5"), usage("A", "1/6"), usage("A", "2")])}"
    == "3"
}

test "every key of either build gets one group, in order of appearance" {
  before = [usage("C", "1"), usage("B", "2"), usage("C", "3")]
  after = [usage("B", "5"), usage("A", "6")]
  groups = side_by_side(before, after, each => each.part)
  expect groups.map(group => "{group.key} {total(group.before)} {total(group.after)}").join(", ")
    == "C 4 0, B 2 5, A 0 6"
}
