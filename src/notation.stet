// What a written quantity means, for claims to compare the reader and the printer with.
import big { power }
import ./fractions { Fraction, is_equal, sum }

pub spec fn are_digits(text: [u8]) -> Bool {
  every byte in text { '0' <= byte <= '9' }
}

pub spec fn is_number(text: [u8]) -> Bool { text.size > 0 and are_digits(text) }
pub spec fn number_in(digits: [u8]) -> Int { value_of_digits(digits, 10) }

// 4, 0.35, .5 or 4.
pub spec fn decimal_meaning(text: [u8]) -> Fraction? {
  point = text.find('.') else text.size
  decimals = text[min(point + 1, text.size)..]
  digits = text[..point] + decimals
  if not is_number(digits) { return none }
  Fraction { top: number_in(digits), bottom: power(10, decimals.size) }
}

// 1/3
pub spec fn fraction_meaning(text: [u8]) -> Fraction? {
  slash = try text.find('/')
  (top, bottom) = (text[..slash], text[slash + 1..])
  if not (is_number(top) and is_number(bottom) and number_in(bottom) > 0) { return none }
  Fraction { top: number_in(top), bottom: number_in(bottom) }
}

// Either of those, or 2 1/2. Any other text means nothing.
pub spec fn meaning(text: [u8]) -> Fraction? {
  claim if result is some(amount) { amount.top >= 0 and amount.bottom > 0 }

  if not text.has('/') { return decimal_meaning(text) }
  space = text.find(' ') else return fraction_meaning(text)
  if not is_number(text[..space]) { return none }
  sum(
    Fraction { top: number_in(text[..space]), bottom: 1 },
    try fraction_meaning(text[space + 1..]),
  )
}

pub spec fn means(text: [u8], amount: Fraction) -> Bool {
  meaning(text) is some(meant) and is_equal(amount, meant)
}

// The definitions above take a text apart, as the reader does. These lemmas check them from the
// other side, by putting each form together from any digits.
pub proof fn whole_number_means(digits: [u8]) {
  require is_number(digits)
  claim meaning(digits) == Fraction { top: number_in(digits), bottom: 1 }
}

pub proof fn decimal_means(whole: [u8], decimals: [u8]) {
  require is_number(whole + decimals)

  spec scale = power(10, decimals.size)
  claim meaning(whole + ['.'] + decimals)
    == Fraction { top: number_in(whole) * scale + number_in(decimals), bottom: scale }

  joined_digits(whole, decimals)
}

pub proof fn fraction_means(top: [u8], bottom: [u8]) {
  require is_number(top), is_number(bottom), number_in(bottom) > 0
  claim meaning(top + ['/'] + bottom) == Fraction { top: number_in(top), bottom: number_in(bottom) }
}

pub proof fn mixed_number_means(whole: [u8], top: [u8], bottom: [u8]) {
  require is_number(whole), is_number(top), is_number(bottom), number_in(bottom) > 0
  claim meaning(whole + [' '] + top + ['/'] + bottom) == Fraction {
    top: number_in(whole) * number_in(bottom) + number_in(top),
    bottom: number_in(bottom),
  }
}

proof fn joined_digits(high: [u8], low: [u8]) {
  decreases low.size
  claim number_in(high + low) == number_in(high) * power(10, low.size) + number_in(low)

  if low.size > 0 { joined_digits(high, low[..low.size - 1]) }
}

proof fn only_zeros(digits: [u8]) {
  require every digit in digits { digit == '0' }
  claim number_in(digits) == 0
}

pub proof fn printed_fraction_means(amount: Fraction) {
  require amount.top >= 0, amount.bottom > 0
  claim means(decimal(amount.top) + ['/'] + decimal(amount.bottom), amount)
  claim if amount.bottom == 1 { means(decimal(amount.top), amount) }

  decimal_back(amount.top)
}

pub proof fn leading_zeros_add_nothing(number: Int, width: Int) {
  require number >= 0

  spec padded = decimal(number).pad_start(width, '0')
  claim is_number(padded) and number_in(padded) == number

  zeros = repeated_byte('0', width - decimal(number).char_count())
  only_zeros(zeros)
  joined_digits(zeros, decimal(number))
}

pub proof fn trailing_zeros_add_nothing(digits: [u8], point: Int, end: Int) {
  require are_digits(digits), 0 < point <= end <= digits.size
  require every digit in digits[end..] { digit == '0' }

  spec amount = Fraction { top: number_in(digits), bottom: power(10, digits.size - point) }
  claim means(digits[..point] + ['.'] + digits[point..end], amount)

  only_zeros(digits[end..])
  joined_digits(digits[..end], digits[end..])
  big.exponents_add(10, end - point, digits.size - end)
}
