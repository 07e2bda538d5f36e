import ./tests/helpers { summary, usage }

test "parts are added, removed or changed in number" {
  before = [usage("1", "OLD", "A"), usage("4", "SCREW", "A"), usage("1", "SAME", "A")]
  after = [usage("1", "SAME", "A"), usage("6", "SCREW", "A"), usage("2", "NEW", "A")]
  expect summary(compare(before, after))
    == "NEW added +2 -0 ~0, OLD removed +0 -1 ~0, SCREW changed_in_number +2 -0 ~0"
}

test "a part that only moves is nothing to buy, even if it's split up" {
  before = [usage("0.3", "WIRE", "A")]
  after = [usage("0.1", "WIRE", "A"), usage("0.2", "WIRE", "B")]
  expect summary(compare(before, after)) == "WIRE moved +0 -0 ~0.2"
}

test "a part can move and change in number at once" {
  fewer = [usage("4", "SCREW", "A")]
  more = [usage("6", "SCREW", "B")]
  expect summary(compare(fewer, more)) == "SCREW changed_in_number +2 -0 ~4"
  expect summary(compare(more, fewer)) == "SCREW changed_in_number +0 -2 ~4"
}

test "how a place's parts are split into lines makes no difference" {
  before = [usage("1", "SCREW", "A"), usage("3", "SCREW", "A")]
  expect summary(compare(before, [usage("4", "SCREW", "A")])) == ""
}

test "what moved is the smaller of all that left and all that arrived" {
  before = [usage("1/3", "WIRE", "A"), usage("2", "WIRE", "B"), usage("5", "WIRE", "C")]
  after = [usage("1.5", "WIRE", "B"), usage("5.25", "WIRE", "C"), usage("1", "WIRE", "D")]
  expect summary(compare(before, after)) == "WIRE changed_in_number +5/12 -0 ~5/6"
  expect summary(compare(after, before)) == "WIRE changed_in_number +0 -5/12 ~5/6"
}
