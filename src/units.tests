import ./tests/helpers { parse_rows, unit_of }

// Describes each usage as "quantity part in place".
fn unit(rows: [Str], serial: u64) -> Text {
  unit_of(parse_rows(rows).list, serial)
    .map(usage => "{usage.quantity} {usage.part} in {usage.place else "top"}")
    .join(", ")
}

test "quantities multiply down the levels" {
  expect unit(["1,A,3,,,,", "2,B,2,,,,", "3,WIRE,1/3,,,,", "2,TUBE,0.1,,,,"], 1)
    == "3 A in top, 6 B in A, 2 WIRE in B, 0.3 TUBE in A"
}

test "nothing applies beneath a line that doesn't" {
  rows = ["1,A,1,,,9,", "2,B,1,,,,", "3,C,1,,5,20,", "1,D,1,,,,"]
  expect unit(rows, 4) == "1 A in top, 1 B in A, 1 D in top"
  expect unit(rows, 9) == "1 A in top, 1 B in A, 1 C in B, 1 D in top"
  expect unit(rows, 10) == "1 D in top"
}

test "paper groupings dissolve, but still multiply and still have ranges" {
  rows = ["1,P,2,,,,y", "2,A,1,,,,", "3,Q,3,,,,y", "4,R,5,,,9,y", "5,B,1,,,,"]
  expect unit(rows, 9) == "2 A in top, 30 B in A"
  expect unit(rows, 10) == "2 A in top"
}

test "a quantity of zero leaves out a part and all that's in it" {
  expect unit(["1,A,0,,,,", "2,B,5,,,,", "1,C,1,,,,"], 1) == "1 C in top"
}
