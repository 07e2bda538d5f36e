// Works out how much of what a subassembly gains is something to buy. Each change here is of one
// part under the subassembly, and `rest_before` and `rest_after` are that part's other usages.
part proofs/gains

import ./compare { Change, Shift }
import ./fractions { Fraction, agree, excess, smaller, sum, zero }
import ./quantity { Quantity }
import ./tally { exact_total, total, total_in }
import ./units { Usage }

// How much of a part came in with its subassembly. For each place, that's the smaller of its rise
// under the subassembly and its fall in the rest of the unit.
pub spec fn total_came_in(shifts: [Shift], rest_before: [Usage], rest_after: [Usage]) -> Fraction {
  claim result.top >= 0 and result.bottom > 0

  last = shifts.last() else return zero()
  rise = excess(last.after.value(), last.before.value())
  fall = excess(total_in(rest_before, last.place), total_in(rest_after, last.place))
  sum(total_came_in(shifts[..shifts.size - 1], rest_before, rest_after), smaller(rise, fall))
}

fn add_up_came_in(shifts: [Shift], rest_before: [Usage], rest_after: [Usage]) -> Quantity {
  claim agree(result.value(), total_came_in(shifts, rest_before, rest_after))

  places_before = rest_before.group_by(usage => usage.place)
  places_after = rest_after.group_by(usage => usage.place)
  var came_in = Quantity.whole(0)
  for at, shift in shifts {
    invariant agree(came_in.value(), total_came_in(shifts[..at], rest_before, rest_after))

    had = total(places_before.get(shift.place) else [])
    has = total(places_after.get(shift.place) else [])
    (rise, fall) = (shift.after.excess_over(shift.before), had.excess_over(has))
    proof one_more_place(shifts, at, rest_before, rest_after, came_in, had, has, rise, fall)
    came_in = came_in.plus(rise.at_most(fall))
  }

  came_in
}

// What the subassembly gains of a part, besides what came in with its subassembly.
pub spec fn exact_own_gain(change: Change, rest_before: [Usage], rest_after: [Usage]) -> Fraction {
  gain = excess(change.after.value(), change.before.value())
  excess(gain, total_came_in(change.shifts, rest_before, rest_after))
}

fn own_gain(change: Change, rest_before: [Usage], rest_after: [Usage]) -> Quantity {
  claim agree(result.value(), exact_own_gain(change, rest_before, rest_after))

  gain = change.after.excess_over(change.before)
  came_in = add_up_came_in(change.shifts, rest_before, rest_after)
  proof fractions.excesses_agree(
    gain.value(),
    came_in.value(),
    excess(change.after.value(), change.before.value()),
    total_came_in(change.shifts, rest_before, rest_after),
  )
  gain.excess_over(came_in)
}

// What the whole unit gains of a part, under the subassembly and in the rest together.
pub spec fn exact_unit_gain(change: Change, rest_before: [Usage], rest_after: [Usage]) -> Fraction {
  excess(
    sum(change.after.value(), exact_total(rest_after)),
    sum(change.before.value(), exact_total(rest_before)),
  )
}

fn with_rest(amount: Quantity, rest: [Usage]) -> Quantity {
  claim agree(result.value(), sum(amount.value(), exact_total(rest)))

  more = total(rest)
  proof fractions.sums_agree(amount.value(), more.value(), amount.value(), exact_total(rest))
  amount.plus(more)
}

fn unit_gain(change: Change, rest_before: [Usage], rest_after: [Usage]) -> Quantity {
  claim agree(result.value(), exact_unit_gain(change, rest_before, rest_after))

  (had, needed) = (with_rest(change.before, rest_before), with_rest(change.after, rest_after))
  proof fractions.excesses_agree(
    needed.value(),
    had.value(),
    sum(change.after.value(), exact_total(rest_after)),
    sum(change.before.value(), exact_total(rest_before)),
  )
  needed.excess_over(had)
}

pub spec fn is_smaller_gain(
  amount: Quantity,
  change: Change,
  rest_before: [Usage],
  rest_after: [Usage],
) -> Bool {
  agree(
    amount.value(),
    smaller(
      exact_own_gain(change, rest_before, rest_after),
      exact_unit_gain(change, rest_before, rest_after),
    ),
  )
}

// A gain that only moved in from the rest of the unit is nothing to buy.
pub fn amount_to_buy(change: Change, rest_before: [Usage], rest_after: [Usage]) -> Quantity {
  claim is_smaller_gain(result, change, rest_before, rest_after)

  own = own_gain(change, rest_before, rest_after)
  limit = unit_gain(change, rest_before, rest_after)
  own.at_most(limit)
}
