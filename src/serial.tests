test "a serial number is a prefix and its final digits" {
  expect Serial.parse("1042") == Serial { prefix: "", number: Nat.from_u64(1042) }
  expect Serial.parse("G2-0042") == Serial { prefix: "G2-", number: Nat.from_u64(42) }
  expect Serial.parse("Ø7") == Serial { prefix: "Ø", number: Nat.from_u64(7) }
  expect Serial.parse("9".repeat(30)) is not none
  expect Serial.parse(each("", "GX", "42A", "42é")) is none
}

test "a range includes both of its ends" {
  range = SerialRange { first: Nat.from_u64(9), last: Nat.from_u64(10) }
  expect [8, 9, 10, 11].map(n => range.covers(Nat.from_u64(u64(n)))) == [false, true, true, false]
  expect not range.is_backwards()
  expect SerialRange { first: range.last, last: range.first }.is_backwards()
}

test "a missing end leaves a range open" (number: u64) {
  serial = Nat.from_u64(number)
  expect SerialRange {}.covers(serial)
  expect SerialRange { first: Nat.from_u64(5) }.covers(serial) == (number >= 5)
  expect SerialRange { last: Nat.from_u64(5) }.covers(serial) == (number <= 5)
}
