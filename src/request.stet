// Finds the two units that the user asked about, and then the answer to each kind of request.
import ./compare { Change }
import ./export { Export }
import ./failure { Failure }
import ./order { Entry }
import ./parts_list { PartsList }
import ./serial { Serial }
import ./subassembly { compare_under }
import ./units { Usage, has_parts, has_real_line }

pub data Unit { serial: Serial, usages: List<Usage> }

// Only `find_units` makes these, so every answer is for serial numbers that it accepted. Each
// answer takes the pair, so that its memory is free before the report is laid out.
pub type UnitPair { pub readonly first: Unit, pub readonly second: Unit }

// Whether the usages are in the list's order, and are of just the unit's real parts.
pub spec fn is_from(list: PartsList, unit: Unit) -> Bool {
  units.is_unit(list, unit.usages) and every part: Text {
    (any usage in unit.usages { usage.part == part })
      == has_real_line(list, unit.serial.number, part)
  }
}

// Whether both serial numbers have the product's prefix, and both units have parts.
pub spec fn are_accepted(product: Export, first: Serial, second: Serial) -> Bool {
  first.prefix == second.prefix
    and (product.serial_prefix is none or product.serial_prefix == first.prefix)
    and has_parts(product.list, first.number)
    and has_parts(product.list, second.number)
}

// A serial number that isn't this product's is refused, since it would make every part look new.
fn rebuild(product: Export, typed: Str) -> Unit {
  serial = Serial.parse(typed)
    else fail Failure.bad_serial("the serial number '{typed}' doesn't end in a digit")
  if product.serial_prefix is some(prefix) and prefix != serial.prefix {
    fail Failure.bad_serial(
      "the serial number '{typed}' doesn't have the list's prefix, '{prefix}'"
    )
  }

  usages = units.usages(product.list, serial.number)
  if not usages.any(usage => product.list.lines[usage.line].level > 0) {
    fail Failure.bad_serial("the list has no parts for '{typed}'")
  }

  Unit { serial, usages }
}

pub fn find_units(product: Export, before: Str, after: Str) -> UnitPair {
  claim succeeds
    == (Serial.parse(before) is some(one)
      and Serial.parse(after) is some(other)
      and are_accepted(product, one, other))

  // The two units are the ones that were typed, in that order.
  claim if succeeds {
    Serial.parse(before) == result.first.serial and Serial.parse(after) == result.second.serial
  }

  // Each is made of what the list gives for its serial number.
  claim if succeeds {
    every unit in [result.first, result.second] {
      identical(unit.usages, units.usages(product.list, unit.serial.number))
        and is_from(product.list, unit)
    }
  }

  first = rebuild(product, before)
  second = rebuild(product, after)

  // A list that names no serial number has no prefix to check them against.
  if first.serial.prefix != second.serial.prefix {
    fail Failure.bad_serial("the serial numbers '{before}' and '{after}' have different prefixes")
  }

  UnitPair { first, second }
}

pub fn find_changes(take pair: UnitPair) -> List<Change> {
  // Two units that were accepted are always compared.
  claim succeeds and identical(result, compare.compare(pair.first.usages, pair.second.usages))

  compare.compare(pair.first.usages, pair.second.usages)
}

pub fn find_changes_under(list: PartsList, take pair: UnitPair, subassembly: Str) -> List<Change> {
  proved require is_from(list, pair.first), is_from(list, pair.second)
  claim if succeeds {
    identical(result, compare_under(list, pair.first.usages, pair.second.usages, subassembly))
  }

  // It's refused exactly when neither unit has the subassembly.
  claim succeeds
    == (has_real_line(list, pair.first.serial.number, subassembly)
      or has_real_line(list, pair.second.serial.number, subassembly))

  if not pair.first.usages.any(usage => usage.part == subassembly)
      and not pair.second.usages.any(usage => usage.part == subassembly) {
    fail Failure.bad_part("neither unit has '{subassembly}' as a real part")
  }

  compare_under(list, pair.first.usages, pair.second.usages, subassembly)
}

pub fn find_order(list: PartsList, take pair: UnitPair) -> List<Entry> {
  proved require is_from(list, pair.first), is_from(list, pair.second)
  claim if succeeds {
    order.is_order(list, pair.first.usages, pair.second.usages, result)
  }

  order.plan(list, pair.first.usages, pair.second.usages) catch disagreement {
    fail Failure.bad_list(disagreement.message(list))
  }
}
