// Works out what one unit is made of, from the parts list and its serial number.
import big { Nat }
import ./fractions { Fraction, is_equal, product }
import ./parts_list { PartsList }
import ./quantity { Quantity }
import ./serial { is_within }

// The part number of the real subassembly that directly holds a part, or none at the top.
pub type Place = Text?

// What one line of the list puts in the unit. The quantity is for the whole unit.
pub data Usage { line: Size, part: Text, place: Place, quantity: Quantity }

pub spec fn of_part(usages: [Usage], part: Str) -> [Usage] {
  usages.filter(usage => usage.part == part)
}

// A line applies if its own range has the serial number, and the line above it applies.
pub spec fn applies(list: PartsList, line: Int, serial: Nat) -> Bool {
  require 0 <= line < list.lines.size
  decreases line

  if not is_within(serial, list.lines[line].serials) { return false }
  if list.parents[line] is some(parent) { applies(list, parent, serial) } else { true }
}

// A line's quantity times those of all the lines above it, whether they're real or on paper.
pub spec fn multiplied(list: PartsList, line: Int) -> Fraction {
  require 0 <= line < list.lines.size
  decreases line
  claim result.top >= 0 and result.bottom > 0

  own = list.lines[line].quantity.value()
  if list.parents[line] is some(parent) { product(multiplied(list, parent), own) } else { own }
}

// The nearest part above a line that isn't a paper grouping.
pub spec fn place_of(list: PartsList, line: Int) -> Place {
  require 0 <= line < list.lines.size
  decreases line

  parent = try list.parents[line]
  if list.lines[parent].is_phantom { place_of(list, parent) } else { list.lines[parent].part }
}

pub spec fn is_in_unit(list: PartsList, line: Int, serial: Nat) -> Bool {
  0 <= line < list.lines.size
    and applies(list, line, serial)
    and not list.lines[line].is_phantom
    and multiplied(list, line).top > 0
}

// Whether the unit has anything in it. A line at level 0 is the instrument, and not a part of it.
pub spec fn has_parts(list: PartsList, serial: Nat) -> Bool {
  any at, line in list.lines { line.level > 0 and is_in_unit(list, at, serial) }
}

// Whether the unit has a real line with this part number.
pub spec fn has_real_line(list: PartsList, serial: Nat, part: Str) -> Bool {
  any at, line in list.lines { line.part == part and is_in_unit(list, at, serial) }
}

pub spec fn matches_its_line(list: PartsList, usage: Usage) -> Bool {
  usage.line < list.lines.size
    and usage.part == list.lines[usage.line].part
    and usage.place == place_of(list, usage.line)
    and is_equal(usage.quantity.value(), multiplied(list, usage.line))
}

// An item is none if its line doesn't apply. Paper groupings are still here.
spec fn is_resolved(list: PartsList, at: Int, serial: Nat, item: Usage?) -> Bool {
  0 <= at < list.lines.size
    and (item is not none) == applies(list, at, serial)
    and if item is some(usage) { usage.line == at and matches_its_line(list, usage) }
}

fn resolve_line(list: PartsList, at: Size, serial: Nat, earlier: [Usage?]) -> Usage? {
  proved require at < list.lines.size and earlier.size == at
  proved require every done, item in earlier { is_resolved(list, done, serial, item) }
  claim is_resolved(list, at, serial, result)

  line = list.lines[at]
  if not line.serials.covers(serial) { return none }
  parent_at = list.parents[at]
    else return Usage { line: at, part: line.part, place: none, quantity: line.quantity }
  parent = try earlier[parent_at]
  place: Place = if list.lines[parent_at].is_phantom { parent.place } else { parent.part }
  Usage { line: at, part: line.part, place, quantity: parent.quantity.times(line.quantity) }
}

// Whether these are in the order of the list, and each puts something in the unit.
pub spec fn is_unit(list: PartsList, unit: [Usage]) -> Bool {
  every at, usage in unit {
    usage.line < list.lines.size
      and usage.quantity.value().top > 0
      and every earlier in 0..at { unit[earlier].line < usage.line }
  }
}

// Returns the real parts of the unit with this serial number, in the order of the list.
pub fn usages(list: PartsList, serial: Nat) -> List<Usage> {
  claim every usage in result {
    is_in_unit(list, usage.line, serial) and matches_its_line(list, usage)
  }

  claim is_unit(list, result)

  // No line is left out or counted twice.
  claim every line in 0..list.lines.size {
    result.count(usage => usage.line == line) == if is_in_unit(list, line, serial) { 1 } else { 0 }
  }

  var resolved = List<Usage?>(), real = List<Usage>()
  for at, line in list.lines {
    // Every earlier line is resolved, so this line's parent is.
    invariant resolved.size == at
      and every done, item in resolved { is_resolved(list, done, serial, item) }
    invariant every usage in real {
      usage.line < at and is_in_unit(list, usage.line, serial) and matches_its_line(list, usage)
    }

    // Each earlier line that's in the unit has been counted once.
    invariant every done in 0..at {
      real.count(usage => usage.line == done) == if is_in_unit(list, done, serial) { 1 } else { 0 }
    }

    item = resolve_line(list, at, serial, resolved)
    if item is some(usage) and not line.is_phantom and not usage.quantity.is_zero() {
      real.push(usage)
    }

    resolved.push(item)
  }

  real
}

// Whether `line` is anywhere beneath `above`, going by the level numbers alone.
pub spec fn is_beneath(list: PartsList, line: Int, above: Int) -> Bool {
  0 <= above < line < list.lines.size
    and every between in above + 1..=line { list.lines[between].level > list.lines[above].level }
}

pub proof fn nothing_applies_beneath(list: PartsList, line: Int, above: Int, serial: Nat) {
  require is_beneath(list, line, above), not is_within(serial, list.lines[above].serials)
  decreases line
  claim not applies(list, line, serial)

  if list.parents[line] is some(parent) and parent > above {
    nothing_applies_beneath(list, parent, above, serial)
  }
}
