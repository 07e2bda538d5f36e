// Narrows a comparison to what's beneath one subassembly, in all of its copies and at any depth.
part proofs/subassembly

import ./build { Place, Usage, is_beneath }
import ./compare { Change, Shift, is_comparison, is_exact, of_part, total_in }
import ./fractions { Fraction, agree, excess, is_less, smaller, sum }
import ./parts_list { PartsList }
import ./quantity { Quantity }
import ./tally { exact_total, total }

// Whether any real line above this one has the holder's part number.
pub spec fn is_under(list: PartsList, line: Int, holder: Str) -> Bool {
  any at, above in list.lines {
    is_beneath(list, line, at) and above.part == holder and not above.is_phantom
  }
}

pub spec fn under(list: PartsList, unit: [Usage], holder: Str) -> [Usage] {
  unit.filter(usage => is_under(list, usage.line, holder))
}

// The rest of the unit, which has the holder's own lines unless they're inside another copy.
pub spec fn elsewhere(list: PartsList, unit: [Usage], holder: Str) -> [Usage] {
  unit.filter(usage => not is_under(list, usage.line, holder))
}

// Says for each line of the list whether it's under the holder.
fn mark_lines(list: PartsList, holder: Str) -> List<Bool> {
  claim result.size == list.lines.size
  claim every at, is_marked in result { is_marked == is_under(list, at, holder) }

  var marks = List<Bool>(), end = 0
  for at, line in list.lines {
    // Of the lines to come, those before `end` are beneath a copy that's been passed.
    invariant every later in at..list.lines.size {
      (later < end) == any copy_at in 0..at {
        is_beneath(list, later, copy_at)
          and list.lines[copy_at].part == holder
          and not list.lines[copy_at].is_phantom
      }
    }

    marks.push(at < end)

    // A copy that's inside another may end before it does.
    if line.part == holder and not line.is_phantom { end = max(end, list.ends[at]) }
  }

  marks
}

fn usages_under(list: PartsList, unit: [Usage], holder: Str) -> List<Usage> {
  claim identical(result, under(list, unit, holder))

  marks = mark_lines(list, holder)
  unit.filter(usage => marks[usage.line])
}

// How much of a part came in with its subassembly. For each place, that's the smaller of its rise
// under the holder and its fall elsewhere. These usages are the part's, in the rest of each unit.
pub spec fn total_brought_in(shifts: [Shift], before: [Usage], after: [Usage]) -> Fraction {
  claim result.top >= 0 and result.bottom > 0

  last = shifts.last() else return Fraction { top: 0, bottom: 1 }
  rise = excess(last.after.value(), last.before.value())
  fall = excess(total_in(before, last.place), total_in(after, last.place))
  sum(total_brought_in(shifts[..shifts.size - 1], before, after), smaller(rise, fall))
}

fn add_up_brought_in(shifts: [Shift], before: [Usage], after: [Usage]) -> Quantity {
  claim agree(result.value(), total_brought_in(shifts, before, after))

  (had, has) = (before.group_by(usage => usage.place), after.group_by(usage => usage.place))
  var brought_in = Quantity.whole(0)
  for at, shift in shifts {
    invariant agree(brought_in.value(), total_brought_in(shifts[..at], before, after))

    (was, now) = (total(had.get(shift.place) else []), total(has.get(shift.place) else []))
    (rise, fall) = (shift.after.excess_over(shift.before), was.excess_over(now))
    spec exact_rise = excess(shift.after.value(), shift.before.value())
    spec exact_was = total_in(before, shift.place)
    spec exact_now = total_in(after, shift.place)
    prove agree(was.value(), exact_was) and agree(now.value(), exact_now)
    proof fractions.excesses_agree(was.value(), now.value(), exact_was, exact_now)
    proof fractions.smaller_ones_agree(
      rise.value(),
      fall.value(),
      exact_rise,
      excess(exact_was, exact_now),
    )
    proof fractions.sums_agree(
      brought_in.value(),
      smaller(rise.value(), fall.value()),
      total_brought_in(shifts[..at], before, after),
      smaller(exact_rise, excess(exact_was, exact_now)),
    )
    brought_in = brought_in.plus(rise.at_most(fall))
  }

  brought_in
}

// Whether what's extra is what the subassembly gains besides what was brought in, or what the whole
// unit gains if that's less. These usages are the part's, in whole units.
pub spec fn is_smaller_gain_extra(
  change: Change,
  brought_in: Fraction,
  before: [Usage],
  after: [Usage],
) -> Bool {
  own_gain = excess(excess(change.after.value(), change.before.value()), brought_in)
  agree(change.extra.value(), smaller(own_gain, excess(exact_total(after), exact_total(before))))
}

// Whether any place that gains a part under the holder also gains it with all its copies counted.
// These usages are the part's, in whole units.
pub spec fn needs_more_in(shifts: [Shift], before: [Usage], after: [Usage]) -> Bool {
  any shift in shifts {
    is_less(shift.before.value(), shift.after.value())
      and is_less(total_in(before, shift.place), total_in(after, shift.place))
  }
}

// What a subassembly gains may have moved in from elsewhere, and then it's nothing to buy.
// These usages are the part's, in whole units.
fn without_buying_moves(
  take change: Change,
  brought_in: Quantity,
  before: [Usage],
  after: [Usage],
) -> Change {
  proved require compare.is_gain_all_extra(change)
  claim identical(result, Change { ..old change, extra: result.extra })
  claim is_smaller_gain_extra(result, brought_in.value(), before, after)
  claim is_less(exact_total(before), exact_total(after)) or result.extra.value().top == 0

  (had, needed) = (total(before), total(after))
  (own_gain, gain) = (change.extra.excess_over(brought_in), needed.excess_over(had))
  spec all_gained = excess(change.after.value(), change.before.value())
  proof fractions.excesses_agree(
    change.extra.value(),
    brought_in.value(),
    all_gained,
    brought_in.value(),
  )
  proof fractions.excesses_agree(
    needed.value(),
    had.value(),
    exact_total(after),
    exact_total(before),
  )
  proof fractions.smaller_ones_agree(
    own_gain.value(),
    gain.value(),
    excess(all_gained, brought_in.value()),
    excess(exact_total(after), exact_total(before)),
  )
  change.extra = own_gain.at_most(gain)
  change
}

// Returns the parts that differ under the holder, in the order of their part numbers.
pub fn compare_under(
  list: PartsList,
  before: [Usage],
  after: [Usage],
  holder: Str,
) -> List<Change> {
  claim is_comparison(result, under(list, before, holder), under(list, after, holder))

  claim every change in result {
    (had, needed) = (of_part(before, change.part), of_part(after, change.part))
    brought_in =
      total_brought_in(change.shifts, elsewhere(list, had, holder), elsewhere(list, needed, holder))
    is_smaller_gain_extra(change, brought_in, had, needed)
  }

  // A planner is never told to buy a part that the first unit already has enough of.
  claim every change in result {
    is_less(exact_total(of_part(before, change.part)), exact_total(of_part(after, change.part)))
      or (change.extra.value().top == 0 and change.kind() is not :added)
  }

  // Nor for places that hold no more of it than they did, whatever the unit's other places gain.
  claim every change in result {
    needs_more_in(change.shifts, of_part(before, change.part), of_part(after, change.part))
      or (change.extra.value().top == 0 and change.kind() is not :added)
  } by {
    moving_in_buys_nothing(list, before, after, holder, change)
  }

  marks = mark_lines(list, holder)
  had = before.group_by(usage => usage.part)
  needed = after.group_by(usage => usage.part)
  changes = compare.compare(usages_under(list, before, holder), usages_under(list, after, holder))
  changes.map(change => {
    (part_before, part_after) = (had.get(change.part) else [], needed.get(change.part) else [])
    prove identical(part_before, of_part(before, change.part))
    prove identical(part_after, of_part(after, change.part))
    rest_before = part_before.filter(usage => not marks[usage.line])
    rest_after = part_after.filter(usage => not marks[usage.line])
    prove identical(rest_before, elsewhere(list, part_before, holder))
    prove identical(rest_after, elsewhere(list, part_after, holder))
    brought_in = add_up_brought_in(change.shifts, rest_before, rest_after)
    narrowed = without_buying_moves(change, brought_in, part_before, part_after)
    proof same_extra_for_same_amount(
      narrowed,
      brought_in.value(),
      total_brought_in(change.shifts, rest_before, rest_after),
      part_before,
      part_after,
    )
    narrowed
  })
}
