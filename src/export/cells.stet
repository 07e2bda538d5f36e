// Reads the value in each kind of cell.
import big { Nat }
import ../quantity { Quantity }
import ../serial { Serial }
import ../visible
import ./format
import ./problem { Problem }

// Some systems indent a level with dots, as in ..2.
pub fn parse_level(text: Str, previous: Int?) -> Int {
  claim if succeeds { format.is_level(text, result) }

  level = text[text.bytes.skip(0, ".")..].parse_digits(10) else fail Problem.bad_level(text)
  deepest = (previous else 0) + 1
  if level > deepest { fail Problem.skipped_level(level, deepest) }
  if level == 0 and previous is not none { fail Problem.late_level_zero }
  level
}

// A comparison is of one instrument with one other, so at level 0 the quantity can only be 1.
pub fn parse_quantity(text: Str, level: Int) -> Quantity {
  claim if succeeds { format.is_quantity(text, level, result) }

  if level != 0 {
    return Quantity.parse(text) else fail Problem.bad_quantity(text)
  }

  one = Quantity.whole(1)
  is_one = text.is_empty() or (Quantity.parse(text) is some(quantity) and quantity.equals(one))
  if not is_one { fail Problem.not_one_instrument(text) }
  one
}

pub fn parse_answer(text: Str) -> Bool? {
  claim if result is some(is_yes) { format.is_answer(text, is_yes) }

  match text.lower_ascii() {
    "yes" | "y" | "true" | "x" | "1" => true
    "no" | "n" | "false" | "" | "0" => false
    else => none
  }
}

// Serial numbers with different prefixes have no order, so a list may only use one.
pub fn parse_range_end(text: Str, edit list_prefix: Text?) -> Nat? {
  claim if succeeds { format.is_range_end(text, result) }

  if text.is_empty() { return none }
  serial = Serial.parse(text) else fail Problem.bad_serial(text)
  prefix = visible.with_lf_line_breaks(serial.prefix)
  if list_prefix is some(earlier) and earlier != prefix {
    fail Problem.mixed_prefixes(text, earlier)
  }

  list_prefix = prefix
  serial.number
}
