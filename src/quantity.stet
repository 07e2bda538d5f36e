// Exact amounts of a part, such as 4 screws or 1/3 of a metre of wire.
import big { Nat }
import ./fractions { Fraction, difference, is_equal, is_less, product, quotient, smaller, sum }
import ./notation

// A fraction of any size, which is never negative. It's kept in lowest terms.
pub type Quantity { numerator: Nat, denominator: Nat }
  claim @denominator.value() > 0

pub spec fn Quantity.value(self) -> Fraction {
  claim result.top >= 0 and result.bottom > 0

  Fraction { top: @numerator.value(), bottom: @denominator.value() }
}

pub fn Quantity.whole(count: u64) -> Quantity {
  claim result.value() == Fraction { top: count, bottom: 1 }

  Quantity { numerator: Nat.from_u64(count), denominator: Nat.from_u64(1) }
}

// Returns none if the division leaves a remainder, or the divisor is zero.
fn divide_exactly(number: Nat, divisor: Nat) -> Nat? {
  claim if result is some(quotient) {
    divisor.value() > 0 and quotient.value() * divisor.value() == number.value()
  }

  division = try number.div_rem(divisor)
  if division.remainder.is_zero() { division.quotient } else { none }
}

fn in_lowest_terms(take numerator: Nat, take denominator: Nat) -> Quantity {
  require not denominator.is_zero()
  claim is_equal(result.value(), Fraction { top: numerator.value(), bottom: denominator.value() })

  if denominator.to_u64() == 1 { return Quantity { numerator, denominator } }
  common = numerator.gcd(denominator)
  Quantity {
    numerator: divide_exactly(numerator, common) else panic("a gcd divides both numbers"),
    denominator: divide_exactly(denominator, common) else panic("a gcd divides both numbers"),
  }
}

pub fn Quantity.is_zero(self) -> Bool {
  claim result == (@value().top == 0)

  @numerator.is_zero()
}

pub fn Quantity.equals(self, other: Quantity) -> Bool {
  claim result == is_equal(@value(), other.value())

  @numerator.mul(other.denominator).compare(other.numerator.mul(@denominator)) == 0
}

pub fn Quantity.exceeds(self, other: Quantity) -> Bool {
  claim result == is_less(other.value(), @value())

  @numerator.mul(other.denominator).compare(other.numerator.mul(@denominator)) > 0
}

pub fn Quantity.plus(self, other: Quantity) -> Quantity {
  claim is_equal(result.value(), sum(@value(), other.value()))

  numerator = @numerator.mul(other.denominator).add(other.numerator.mul(@denominator))
  in_lowest_terms(numerator, @denominator.mul(other.denominator))
}

pub fn Quantity.times(self, other: Quantity) -> Quantity {
  claim is_equal(result.value(), product(@value(), other.value()))

  in_lowest_terms(@numerator.mul(other.numerator), @denominator.mul(other.denominator))
}

pub fn Quantity.divided_by(self, other: Quantity) -> Quantity {
  require not other.is_zero()
  claim is_equal(result.value(), quotient(@value(), other.value()))

  in_lowest_terms(@numerator.mul(other.denominator), @denominator.mul(other.numerator))
}

pub fn Quantity.at_most(self, limit: Quantity) -> Quantity {
  claim result.value() == smaller(@value(), limit.value())

  if @exceeds(limit) { limit } else { self }
}

// How much more this is than `other`, which is zero if it isn't more.
pub fn Quantity.excess_over(self, other: Quantity) -> Quantity {
  claim (result.value().top > 0) == is_less(other.value(), @value())
  claim result.value().top == 0 or is_equal(result.value(), difference(@value(), other.value()))

  numerator = @numerator.mul(other.denominator).checked_sub(other.numerator.mul(@denominator))
    else return Quantity.whole(0)
  in_lowest_terms(numerator, @denominator.mul(other.denominator))
}

fn parse_digits(digits: Str) -> Nat? { Nat.parse_decimal(digits, digits.size) }

fn power_of_ten(exponent: Size) -> Nat { Nat.from_u64(10).pow(exponent) }

spec fn is_exactly(quantity: Quantity?, meaning: Fraction?) -> Bool {
  meant = meaning else return quantity is none
  quantity is some(amount) and is_equal(amount.value(), meant)
}

fn parse_decimal(text: Str) -> Quantity? {
  claim is_exactly(result, notation.decimal_meaning(text))

  (whole, rest) = text.cut('.')
  decimals = rest else ""
  in_lowest_terms(try parse_digits(whole + decimals), power_of_ten(decimals.size))
}

fn parse_fraction(text: Str) -> Quantity? {
  claim is_exactly(result, notation.fraction_meaning(text))

  (top, bottom) = text.cut('/')
  denominator = try parse_digits(try bottom)
  if denominator.is_zero() { return none }
  in_lowest_terms(try parse_digits(top), denominator)
}

// Reads 4, 0.35, 1/3 or 2 1/2.
pub fn Quantity.parse(text: Str) -> Quantity? {
  claim (result is none) == (notation.meaning(text) is none)
  claim if result is some(quantity) { notation.means(text, quantity.value()) }

  if not text.has('/') { return parse_decimal(text) }
  (whole, some(fraction)) = text.cut(' ') else return parse_fraction(text)
  ones = in_lowest_terms(try parse_digits(whole), Nat.from_u64(1))
  rest = try parse_fraction(fraction)
  proof fractions.sums_agree(
    ones.value(),
    rest.value(),
    Fraction { top: notation.number_in(whole), bottom: 1 },
    notation.fraction_meaning(fraction) else never,
  )
  ones.plus(rest)
}

// Writes a count of tenths, hundredths or the like, with no zeros at the end.
fn with_point(scaled: Nat, places: Size) -> Text {
  claim notation.means(result, Fraction { top: scaled.value(), bottom: big.power(10, places) })

  digits = scaled.decimal().pad_start(places + 1, '0')
  point = digits.size - places
  last_digit = digits.bytes.find_last_where(digit => digit != '0') else panic("zero is whole")
  proof notation.leading_zeros_add_nothing(scaled.value(), places + 1)
  decimals = digits[point..last_digit + 1]
  proof notation.trailing_zeros_add_nothing(digits, point, last_digit + 1)
  "{digits[..point]}.{decimals}"
}

pub Quantity is Shown {
  // Writes a decimal if one is exact, and otherwise a fraction such as 4/3.
  fn text(self) -> Text {
    claim notation.means(result, @value())

    proof notation.printed_fraction_means(@value())
    if @denominator.to_u64() == 1 { return @numerator.decimal() }

    // A decimal that ends needs a place for each 2 or 5 in the denominator, at most.
    places = @denominator.bit_length()
    scaled = divide_exactly(@numerator.mul(power_of_ten(places)), @denominator)
      else return "{@numerator}/{@denominator}"
    with_point(scaled, places)
  }
}

// A quantity that's copied from a report into a parts list is accepted, and is the same amount.
pub proof fn what_is_written_reads_back(quantity: Quantity) {
  claim if quantity.text() returns written and Quantity.parse(written) returns parsed {
    parsed is some(again) and is_equal(again.value(), quantity.value())
  }
}
