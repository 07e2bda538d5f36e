// Finds how two sets of usages differ, whether they're whole units or what's under a subassembly.
// A part's totals and the amount to buy decide what kind of change it is, so that where it sits can
// never make it look new.
part proofs/compare, proofs/moved, proofs/stayed

import ./fractions { Fraction, agree, difference, excess, is_equal, is_less, smaller, sum, zero }
import ./quantity { Quantity }
import ./tally { Group, exact_total, side_by_side, total, total_in }
import ./units { Place, Usage, of_part }

pub type Kind = added | removed | changed_in_number | moved

// How much of a part one place holds in each unit.
pub data Shift { place: Place, before: Quantity, after: Quantity }

// How one part differs. The totals and places count only the usages that were compared.
pub data Change {
  part: Text,
  before: Quantity,
  after: Quantity,
  to_buy: Quantity,     // the gain in the total, less any that only moved into the subassembly
  shifts: List<Shift>,  // only the places that differ
}

// Whether all that the total gains is something to buy, as it is when whole units are compared.
pub spec fn buys_all_gain(change: Change) -> Bool {
  is_equal(change.to_buy.value(), excess(change.after.value(), change.before.value()))
}

pub fn Change.kind(self) -> Kind {
  spec before = @before.value()
  spec after = @after.value()
  spec to_buy = @to_buy.value()
  claim (result is :moved) == (to_buy.top == 0 and not is_less(after, before))
  claim (result is :added) == (to_buy.top > 0 and is_equal(to_buy, after))
  claim (result is :removed) == (to_buy.top == 0 and before.top > 0 and after.top == 0)
  claim if buys_all_gain(self) {
    (result is :moved) == is_equal(before, after)
      and (result is :added) == (before.top == 0 and after.top > 0)
      and (result is :removed) == (before.top > 0 and after.top == 0)
  }

  proof if buys_all_gain(self) { gain_is_all_only_from_zero(after, before, to_buy) }
  if not @to_buy.is_zero() {
    return if @to_buy.equals(@after) { :added } else { :changed_in_number }
  }

  if not @before.exceeds(@after) { return :moved }
  if @after.is_zero() { :removed } else { :changed_in_number }
}

// How much less of the part the second unit needs.
pub fn Change.surplus(self) -> Quantity {
  claim is_equal(result.value(), excess(@before.value(), @after.value()))

  @before.excess_over(@after)
}

// All that these places gain.
pub spec fn total_arrived(shifts: [Shift]) -> Fraction {
  claim result.top >= 0 and result.bottom > 0

  last = shifts.last() else return zero()
  sum(total_arrived(shifts[..shifts.size - 1]), excess(last.after.value(), last.before.value()))
}

// All that these places lose.
pub spec fn total_left(shifts: [Shift]) -> Fraction {
  claim result.top >= 0 and result.bottom > 0

  last = shifts.last() else return zero()
  sum(total_left(shifts[..shifts.size - 1]), excess(last.before.value(), last.after.value()))
}

fn add_up_arrivals(shifts: [Shift]) -> Quantity {
  claim is_equal(result.value(), total_arrived(shifts))

  var arrived = Quantity.whole(0)
  for at, shift in shifts {
    invariant is_equal(arrived.value(), total_arrived(shifts[..at]))

    gain = shift.after.excess_over(shift.before)
    proof fractions.sums_agree(
      arrived.value(),
      gain.value(),
      total_arrived(shifts[..at]),
      excess(shift.after.value(), shift.before.value()),
    )
    arrived = arrived.plus(gain)
  }

  arrived
}

// How much left one place and turned up in another.
pub fn Change.moved(self) -> Quantity {
  claim is_equal(result.value(), excess(total_arrived(@shifts), @to_buy.value()))

  arrived = add_up_arrivals(@shifts)
  moved = arrived.excess_over(@to_buy)
  proof fractions.excesses_agree(
    arrived.value(),
    @to_buy.value(),
    total_arrived(@shifts),
    @to_buy.value(),
  )
  moved
}

// What moved both left a place and arrived in one, so it's the smaller of those two totals. It's
// never more than either unit has.
pub spec fn is_amount_moved(amount: Fraction, change: Change) -> Bool {
  is_equal(amount, smaller(total_left(change.shifts), total_arrived(change.shifts)))
    and not is_less(change.before.value(), amount)
    and not is_less(change.after.value(), amount)
}

// Whether one part's usages differ, in their total or in any place.
pub spec fn differ(before: [Usage], after: [Usage]) -> Bool {
  not is_equal(exact_total(before), exact_total(after)) or any usage in before + after {
    not is_equal(total_in(before, usage.place), total_in(after, usage.place))
  }
}

pub spec fn has_totals(change: Change, before: [Usage], after: [Usage]) -> Bool {
  is_equal(change.before.value(), exact_total(before))
    and is_equal(change.after.value(), exact_total(after))
}

pub spec fn is_exact_shift(shift: Shift, before: [Usage], after: [Usage]) -> Bool {
  not is_equal(total_in(before, shift.place), total_in(after, shift.place))
    and is_equal(shift.before.value(), total_in(before, shift.place))
    and is_equal(shift.after.value(), total_in(after, shift.place))
}

// Whether each place whose share of one part differs has a shift, and only one.
pub spec fn lists_each_place_once(shifts: [Shift], before: [Usage], after: [Usage]) -> Bool {
  shifts.all_distinct(shift => shift.place) and every usage in before + after {
    is_equal(total_in(before, usage.place), total_in(after, usage.place))
      or any shift in shifts { shift.place == usage.place }
  }
}

// Whether the shifts are the places where one part's usages differ, with the right amounts.
pub spec fn are_exact_shifts(shifts: [Shift], before: [Usage], after: [Usage]) -> Bool {
  (every shift in shifts { is_exact_shift(shift, before, after) })
    and lists_each_place_once(shifts, before, after)
}

// Whether the change has the exact totals and places of one part's usages.
pub spec fn is_exact(change: Change, before: [Usage], after: [Usage]) -> Bool {
  has_totals(change, before, after) and are_exact_shifts(change.shifts, before, after)
}

// Whether each part that differs has one exact change, and no other part has any.
pub spec fn is_comparison(changes: [Change], before: [Usage], after: [Usage]) -> Bool {
  changes.all_distinct(change => change.part)
    and every change in changes {
      differ(of_part(before, change.part), of_part(after, change.part))
        and is_exact(change, of_part(before, change.part), of_part(after, change.part))
    }
    and every usage in before + after {
      if differ(of_part(before, usage.part), of_part(after, usage.part)) {
        any change in changes { change.part == usage.part }
      }
    }
}

fn compare_place(group: Group<Place>) -> Shift? {
  claim (result is none) == is_equal(exact_total(group.before), exact_total(group.after))
  claim if result is some(shift) {
    shift.place == group.key
      and is_equal(shift.before.value(), exact_total(group.before))
      and is_equal(shift.after.value(), exact_total(group.after))
  }

  shift = Shift { place: group.key, before: total(group.before), after: total(group.after) }
  if shift.before.equals(shift.after) { none } else { shift }
}

fn find_shifts(before: [Usage], after: [Usage]) -> List<Shift> {
  claim are_exact_shifts(result, before, after)
  claim every shift in result {
    any usage in before + after { usage.place == shift.place }
  }

  side_by_side(before, after, usage => usage.place).filter_map(compare_place)
}

fn compare_part(group: Group<Text>) -> Change? {
  claim (result is not none) == differ(group.before, group.after)
  claim if result is some(change) {
    change.part == group.key
      and is_exact(change, group.before, group.after)
      and buys_all_gain(change)
  }

  (before, after) = (total(group.before), total(group.after))
  change = Change {
    part: group.key,
    before,
    after,
    to_buy: after.excess_over(before),
    shifts: find_shifts(group.before, group.after),
  }

  prove if change.shifts.size > 0 { is_exact_shift(change.shifts[0], group.before, group.after) }
  if change.before.equals(change.after) and change.shifts.is_empty() { none } else { change }
}

// Returns the parts that differ, in the order of their part numbers.
pub fn compare(before: [Usage], after: [Usage]) -> List<Change> {
  claim is_comparison(result, before, after)
  claim every change in result { buys_all_gain(change) }
  claim every change in result {
    if change.moved() returns moved { is_amount_moved(moved.value(), change) }
  } by {
    moved_is_exact(of_part(before, change.part), of_part(after, change.part), change)
  }

  changes = side_by_side(before, after, usage => usage.part).filter_map(compare_part)
  changes.sorted_by(change => change.part[..])
}

// Wherever a part sits in each unit, it's only bought if the second needs more of it in all, and
// it's only added if the first has none.
pub proof fn moving_buys_nothing(before: [Usage], after: [Usage], change: Change) {
  require has_totals(change, before, after), buys_all_gain(change)
  claim (change.to_buy.value().top > 0) == is_less(exact_total(before), exact_total(after))
  claim (change.kind() is :moved) == is_equal(exact_total(before), exact_total(after))
  claim if any usage in before { usage.quantity.value().top > 0 } { change.kind() is not :added }
}

// A planner who has the first unit's parts, buys what there is to buy and sets aside the surplus
// has exactly what the second unit needs. No part is both bought and set aside.
pub proof fn net_is_exact(before: [Usage], after: [Usage], change: Change) {
  require has_totals(change, before, after), buys_all_gain(change)

  spec had = exact_total(before)
  spec needed = exact_total(after)
  spec to_buy = change.to_buy
  claim if change.surplus() returns surplus {
    is_equal(sum(had, to_buy.value()), sum(needed, surplus.value()))
      and (to_buy.value().top == 0 or surplus.value().top == 0)
  }

  // Each amount is the excess of one exact total over the other, and those two even out.
  if change.surplus() returns surplus {
    (first, second) = (change.before.value(), change.after.value())
    fractions.excesses_agree(second, first, needed, had)
    fractions.excesses_agree(first, second, had, needed)
    fractions.agree_through(to_buy.value(), excess(second, first), excess(needed, had))
    fractions.agree_through(surplus.value(), excess(first, second), excess(had, needed))
    excesses_even_out(had, needed, to_buy.value(), surplus.value())
  }
}
