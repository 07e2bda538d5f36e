type Denominator = u8 where it > 0

fn fraction(top: u64, bottom: u64) -> Quantity {
  in_lowest_terms(Nat.from_u64(top), Nat.from_u64(bottom))
}

test "tenths and thirds add up exactly" {
  expect fraction(1, 10).plus(fraction(2, 10)) == fraction(3, 10)
  expect fraction(1, 3).times(Quantity.whole(3)) == Quantity.whole(1)
}

test "a product can outgrow a machine word" {
  huge = Quantity.whole(1 << 60).times(Quantity.whole(1 << 60))
  expect huge.plus(fraction(1, 3)).excess_over(huge) == fraction(1, 3)
}

test "equal amounts have one form" (top: u8, bottom: Denominator, factor: Denominator) {
  expect fraction(u64(top) * factor, u64(bottom) * factor) == fraction(top, bottom)
}

test "an excess undoes a sum" (a: u8, b: Denominator, c: u8, d: Denominator) {
  start = fraction(a, b)
  total = start.plus(fraction(c, d))
  expect total.excess_over(start) == fraction(c, d)
  expect start.excess_over(total).is_zero()
  expect start.equals(total) == (c == 0)
}

test "decimals, fractions and mixed numbers are read" {
  expect Quantity.parse("4") == fraction(4, 1)
  expect Quantity.parse("0.350") == fraction(7, 20)
  expect Quantity.parse(".5") == fraction(1, 2)
  expect Quantity.parse("2/6") == fraction(1, 3)
  expect Quantity.parse("2 1/2") == fraction(5, 2)
}

test "anything else is refused" {
  text =
    each("", ".", "-1", "1,5", "1e3", "1.2.3", "1/0", "1/", "/2", "1/2/3", "1 2", "1-1/2", "AR")
  expect Quantity.parse(text) is none
}

test "a decimal is written only if it's exact" {
  expect "{fraction(0, 7)} {fraction(100, 1)} {fraction(201, 2)}" == "0 100 100.5"
  expect "{fraction(1, 1024)} {fraction(4, 3)}" == "0.0009765625 4/3"
}

test "what's written reads back the same" (top: u64, bottom: Denominator) {
  expect Quantity.parse("{fraction(top, bottom)}") == fraction(top, bottom)
}

// Writing panics on a whole number that isn't in lowest terms, and its claim leaves panics out.
test "every small fraction can be written" {
  for top in 0..=60 {
    for bottom in 1..=60 {
      written = "{fraction(u64(top), u64(bottom))}"
      expect (written == "{top / bottom}") == (top % bottom == 0)
    }
  }
}

test "a fraction of any size reads back the same, and is in lowest terms" (
  top: List<u64>,
  bottom: List<u64>,
) {
  quantity = in_lowest_terms(Nat.from_limbs(top), Nat.from_limbs(bottom).add(Nat.from_u64(1)))
  expect Quantity.parse("{quantity}") == quantity
  expect quantity.numerator.gcd(quantity.denominator) == Nat.from_u64(1)
}

test "only twos and fives in a denominator make a decimal, however many" (
  thirds: u32,
  twos: u8,
  fives: u8,
) {
  bottom = Nat.from_u64(5).pow(fives).shl(twos)
  ending = in_lowest_terms(Nat.from_u64(3 * u64(thirds) + 1), bottom)
  endless = ending.times(fraction(1, 3))
  expect not "{ending}".has('/') and "{endless}".has('/')
  expect not ("{ending}".has('.') and "{ending}".ends_with("0"))
  expect Quantity.parse("{ending}") == ending and Quantity.parse("{endless}") == endless
}

test "a very long quantity is written just as it was read" {
  zeros = "0".repeat(6000)
  text = each("1{zeros}", "0.{zeros}1", "1{zeros}.{zeros}5", "1/3{zeros}", "1{zeros}/3")
  expect Quantity.parse(text).map(quantity => "{quantity}") == text
}

test "a quantity can have more digits than the 5,000 that big reads by default" {
  zeros = "0".repeat(6000)
  huge = Quantity.parse("1{zeros}") else panic("it's valid")
  tiny = Quantity.parse(each("0.{zeros}1", "1/10{zeros}")) else panic("it's valid")
  expect huge.times(tiny) == fraction(1, 10)
}
