import ./tests/helpers { usage }

test "thirds, decimals and whole numbers total exactly" {
  expect total([]).is_zero()
  expect "{total([usage("1/3", "A"), usage("0.5", "A"), usage("1/6", "A"), usage("2", "A")])}"
    == "3"
}

test "every key of either unit gets one group, in order of appearance" {
  before = [usage("1", "C"), usage("2", "B"), usage("3", "C")]
  after = [usage("5", "B"), usage("6", "A")]
  groups = side_by_side(before, after, each => each.part)
  expect groups.map(group => "{group.key} {total(group.before)} {total(group.after)}").join(", ")
    == "C 4 0, B 2 5, A 0 6"
}
