import big { Nat }
import ./export

fn list_of(rows: [Str]) -> PartsList {
  export.parse("level,part,quantity,unit,from,to,phantom\n" + rows.join("\n")).list
}

// Describes what's under ARM in the unit with serial number 1.
fn in_arm(rows: [Str]) -> Text {
  list = list_of(rows)
  usages_under(list, build.usages(list, Nat.from_u64(1)), "ARM")
    .map(usage => "{usage.quantity} {usage.part}")
    .join(", ")
}

test "every copy counts, at any depth, and quantities multiply from the top" {
  rows = ["1,A,2,,,,", "2,ARM,1,,,,", "3,CAP,1,,,,", "4,PIN,3,,,,", "1,ARM,1,,,,", "2,PIN,1,,,,"]
  expect in_arm(rows) == "2 CAP, 6 PIN, 1 PIN"
}

test "what follows a subassembly isn't beneath it, even in a paper grouping" {
  expect in_arm(["1,ARM,1,,,,", "2,CAP,1,,,,", "1,KIT,1,,,,y", "2,PIN,1,,,,"]) == "1 CAP"
}

test "a paper line with the subassembly's number isn't a copy of it" {
  expect in_arm(["1,ARM,1,,,,y", "2,PIN,1,,,,", "1,ARM,1,,,,", "2,ARM,2,,,,y", "3,CAP,1,,,,"])
    == "2 CAP"
}

test "a copy inside another is beneath it, and what both hold counts once" {
  expect in_arm(["1,ARM,1,,,,", "2,ARM,2,,,,", "3,PIN,3,,,,", "2,CAP,1,,,,"])
    == "2 ARM, 6 PIN, 1 CAP"
}
