type Denominator = u8 where it > 0

fn fraction(top: u64, bottom: u64) -> Quantity {
  in_lowest_terms(Nat.from_u64(top), Nat.from_u64(bottom))
}

test "tenths and thirds add up exactly" {
  expect fraction(1, 10).plus(fraction(2, 10)) == fraction(3, 10)
  expect fraction(1, 3).times(Quantity.whole(3)) == Quantity.whole(1)
}

test "a product can outgrow a machine word" {
  huge = Quantity.whole(1 << 60).times(Quantity.whole(1 << 60))
  expect huge.plus(fraction(1, 3)).excess_over(huge) == fraction(1, 3)
}

test "equal amounts have one form" (top: u8, bottom: Denominator, factor: Denominator) {
  expect fraction(u64(top) * factor, u64(bottom) * factor) == fraction(top, bottom)
}

test "an excess undoes a sum" (a: u8, b: Denominator, c: u8, d: Denominator) {
  start = fraction(a, b)
  total = start.plus(fraction(c, d))
  expect total.excess_over(start) == fraction(c, d)
  expect start.excess_over(total).is_zero()
  expect start.is_below(total) == (c > 0)
}
