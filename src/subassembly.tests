import ./tests/helpers { parse_rows, summary, unit_of }

// Describes what's under ARM in the unit with serial number 1.
fn in_arm(rows: [Str]) -> Text {
  list = parse_rows(rows).list
  split(list, unit_of(list, 1), "ARM", mark_lines(list, "ARM")).under
    .map(usage => "{usage.quantity} {usage.part}")
    .join(", ")
}

// Describes what differs under ARM, from serial number 1 to 2.
fn changes_in_arm(rows: [Str]) -> Text {
  list = parse_rows(rows).list
  summary(compare_under(list, unit_of(list, 1), unit_of(list, 2), "ARM"))
}

test "every copy counts, at any depth, and quantities multiply from the top" {
  rows = ["1,A,2,,,,", "2,ARM,1,,,,", "3,CAP,1,,,,", "4,PIN,3,,,,", "1,ARM,1,,,,", "2,PIN,1,,,,"]
  expect in_arm(rows) == "2 CAP, 6 PIN, 1 PIN"
}

test "what follows a subassembly isn't beneath it, even in a paper grouping" {
  expect in_arm(["1,ARM,1,,,,", "2,CAP,1,,,,", "1,KIT,1,,,,y", "2,PIN,1,,,,"]) == "1 CAP"
}

test "a paper line with the subassembly's number isn't a copy of it" {
  expect in_arm(["1,ARM,1,,,,y", "2,PIN,1,,,,", "1,ARM,1,,,,", "2,ARM,2,,,,y", "3,CAP,1,,,,"])
    == "2 CAP"
}

test "a copy inside another is beneath it, and what both hold counts once" {
  expect in_arm(["1,ARM,1,,,,", "2,ARM,2,,,,", "3,PIN,3,,,,", "2,CAP,1,,,,"])
    == "2 ARM, 6 PIN, 1 CAP"
}

test "what differs elsewhere isn't listed, and nor is the subassembly itself" {
  expect changes_in_arm([
    "1,ARM,1,,,1,", "2,PIN,2,,,,", "1,ARM,2,,2,,", "2,PIN,1,,,,", "1,PIN,1,,2,,",
  ]) == ""
}

test "only the part of a gain that didn't move in from elsewhere is something to buy" {
  (outside_before, outside_after, expected) = each(
    ("4", "4", "added +5 -0 ~0"),
    ("4", "9", "added +5 -0 ~0"),
    ("4", "2", "changed_in_number +3 -0 ~2"),
    ("1/3", "0", "changed_in_number +14/3 -0 ~1/3"),
    ("5", "0", "moved +0 -0 ~5"),
    ("9", "1", "moved +0 -0 ~5"),
  )
  outside = ["1,PIN,{outside_before},,,1,", "1,PIN,{outside_after},,2,,"].join("\n")
  expect changes_in_arm(["1,ARM,1,,,,", "2,PIN,5,,2,,", outside]) == "PIN {expected}"
}

test "a part that moves in adds to what moved within the subassembly" {
  rows = ["1,PIN,3,,,1,", "1,ARM,1,,,,", "2,PIN,1,,,1,", "2,CAP,1,,,,", "3,PIN,4,,2,,"]
  expect changes_in_arm(rows) == "PIN moved +0 -0 ~4"
}

test "nothing inside a subassembly that moves in is something to buy" {
  rows = ["1,CAP,1,,,1,", "2,PIN,4,,,,", "1,ARM,1,,,,", "2,CAP,1,,2,,", "3,PIN,4,,,,"]
  expect changes_in_arm(rows) == "CAP moved +0 -0 ~1, PIN moved +0 -0 ~4"
}

test "a part that moves out is removed from the subassembly" {
  expect changes_in_arm(["1,ARM,1,,,,", "2,PIN,2,,,1,", "1,PIN,2,,2,,"]) == "PIN removed +0 -2 ~0"
}

test "only a module's new pins are bought when it moves in, whatever the rest of the unit gains" {
  (moving, staying, new, gained_elsewhere) = (each(1..3), each(0..2), each(0..3), each(0..4))
  caps = moving + staying
  rows = [
    "1,CAP,{caps},,,1,\n2,PIN,2,,,,",
    "1,CAP,{staying},,2,,\n2,PIN,2,,,,",
    "1,ARM,1,,,,\n2,CAP,{moving},,2,,\n3,PIN,{2 + new},,,,",
    "1,PLUG,1,,,,\n2,PIN,{gained_elsewhere},,2,,",
  ]
  kind = if new == 0 { "moved" } else { "changed_in_number" }
  expect changes_in_arm(rows)
    == "CAP moved +0 -0 ~{moving}, PIN {kind} +{moving * new} -0 ~{moving * 2}"
}

test "loose parts that leave one place while two others gain them count as new in both" {
  rows = ["1,PIN,2,,,1,", "1,ARM,1,,,,", "2,PIN,2,,2,,", "1,PLUG,1,,,,", "2,PIN,2,,2,,"]
  expect changes_in_arm(rows) == "PIN added +2 -0 ~0"
}
