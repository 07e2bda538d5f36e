// Serial numbers, and the ranges of them that a line applies to.
import big { Nat }
import ./notation { is_number, number_in }

// GX-0042 has the prefix GX- and the number 42.
pub data Serial { prefix: Text, number: Nat }

// Whether the text is this prefix and then this number, which has all of the final digits.
pub spec fn is_written_as(serial: Serial, text: [u8]) -> Bool {
  size = serial.prefix.size
  size < text.size
    and text[..size] == serial.prefix
    and not ends_in_digit(serial.prefix)
    and is_number(text[size..])
    and number_in(text[size..]) == serial.number.value()
}

pub spec fn ends_in_digit(text: [u8]) -> Bool { text.last() is some(byte) and '0' <= byte <= '9' }

// Returns none unless the text ends in a digit.
pub fn Serial.parse(text: Str) -> Serial? {
  claim (result is not none) == ends_in_digit(text)
  claim if result is some(serial) { is_written_as(serial, text) }

  last_of_prefix = text.bytes.find_last_where(byte => not byte.is_digit()) else -1
  digits = text[last_of_prefix + 1..]
  Serial { prefix: text[..last_of_prefix + 1], number: try Nat.parse_decimal(digits, digits.size) }
}

// Both ends are included. A missing end leaves the range open on that side.
pub data SerialRange { first: Nat? = none, last: Nat? = none }

pub spec fn is_within(number: Nat, range: SerialRange) -> Bool {
  if range.first is some(first) and number.value() < first.value() { return false }
  if range.last is some(last) and number.value() > last.value() { return false }
  true
}

pub fn SerialRange.covers(self, number: Nat) -> Bool {
  claim result == is_within(number, self)

  is_early = @first is some(first) and number.compare(first) < 0
  is_late = @last is some(last) and number.compare(last) > 0
  not is_early and not is_late
}

pub fn SerialRange.is_backwards(self) -> Bool {
  @first is some(first) and @last is some(last) and first.compare(last) > 0
}
