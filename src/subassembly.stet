// Narrows a comparison to what's beneath one subassembly, in all of its copies and at any depth.
//
// Each unit is split into what's under the subassembly and the rest. What's under it is compared
// as whole units would be, and the rest then decides how much of each gain is something to buy.
part proofs/subassembly

import ./build { Place, Usage, is_beneath }
import ./compare { Change, Shift, is_comparison, is_exact, of_part, total_in }
import ./fractions { Fraction, agree, excess, is_less, smaller, sum }
import ./parts_list { PartsList }
import ./quantity { Quantity }
import ./tally { exact_total, total }

// Whether any real line above this one has the holder's part number.
pub spec fn is_under(list: PartsList, line: Int, holder: Str) -> Bool {
  any at, above in list.lines {
    is_beneath(list, line, at) and above.part == holder and not above.is_phantom
  }
}

pub spec fn under(list: PartsList, unit: [Usage], holder: Str) -> [Usage] {
  unit.filter(usage => is_under(list, usage.line, holder))
}

// The rest of the unit, which has the holder's own lines unless they're inside another copy.
pub spec fn elsewhere(list: PartsList, unit: [Usage], holder: Str) -> [Usage] {
  unit.filter(usage => not is_under(list, usage.line, holder))
}

spec fn are_marks(marks: [Bool], list: PartsList, holder: Str) -> Bool {
  marks.size == list.lines.size
    and every at, is_marked in marks { is_marked == is_under(list, at, holder) }
}

// Says for each line of the list whether it's under the holder.
fn mark_lines(list: PartsList, holder: Str) -> List<Bool> {
  claim are_marks(result, list, holder)

  var marks = List<Bool>(), end = 0
  for at, line in list.lines {
    // Of the lines to come, those before `end` are beneath a copy that's been passed.
    invariant every later in at..list.lines.size {
      (later < end) == any copy_at in 0..at {
        is_beneath(list, later, copy_at)
          and list.lines[copy_at].part == holder
          and not list.lines[copy_at].is_phantom
      }
    }

    marks.push(at < end)

    // A copy that's inside another may end before it does.
    if line.part == holder and not line.is_phantom { end = max(end, list.ends[at]) }
  }

  marks
}

// One unit's usages, divided into those under the holder and the rest.
data Split { under: List<Usage>, rest_by_part: Map<Text, List<Usage>> }

fn Split.rest_of(self, part: Str) -> [Usage] { @rest_by_part.get(part) else [] }

spec fn is_split(sides: Split, list: PartsList, unit: [Usage], holder: Str) -> Bool {
  identical(sides.under, under(list, unit, holder)) and every part: Text {
    identical(sides.rest_of(part), elsewhere(list, of_part(unit, part), holder))
  }
}

fn split(list: PartsList, unit: [Usage], holder: Str, marks: [Bool]) -> Split {
  proved require are_marks(marks, list, holder)
  claim is_split(result, list, unit, holder)

  var sides = Split { under: [], rest_by_part: Map() }
  for at, usage in unit {
    invariant is_split(sides, list, unit[..at], holder)

    if marks[usage.line] {
      sides.under.push(usage)
    } else {
      sides.rest_by_part.get_or_insert(usage.part, []).push(usage)
    }
  }

  sides
}

// How much of a part came in with its subassembly. For each place, that's the smaller of its rise
// under the holder and its fall in the rest of the unit.
pub spec fn total_brought_in(
  shifts: [Shift],
  rest_before: [Usage],
  rest_after: [Usage],
) -> Fraction {
  claim result.top >= 0 and result.bottom > 0

  last = shifts.last() else return Fraction { top: 0, bottom: 1 }
  rise = excess(last.after.value(), last.before.value())
  fall = excess(total_in(rest_before, last.place), total_in(rest_after, last.place))
  sum(total_brought_in(shifts[..shifts.size - 1], rest_before, rest_after), smaller(rise, fall))
}

fn add_up_brought_in(shifts: [Shift], rest_before: [Usage], rest_after: [Usage]) -> Quantity {
  claim agree(result.value(), total_brought_in(shifts, rest_before, rest_after))

  places_before = rest_before.group_by(usage => usage.place)
  places_after = rest_after.group_by(usage => usage.place)
  var brought_in = Quantity.whole(0)
  for at, shift in shifts {
    invariant agree(brought_in.value(), total_brought_in(shifts[..at], rest_before, rest_after))

    had = total(places_before.get(shift.place) else [])
    has = total(places_after.get(shift.place) else [])
    (rise, fall) = (shift.after.excess_over(shift.before), had.excess_over(has))
    proof one_more_place(shifts, at, rest_before, rest_after, brought_in, had, has, rise, fall)
    brought_in = brought_in.plus(rise.at_most(fall))
  }

  brought_in
}

// What the subassembly gains of a part, besides what came in with its subassembly.
pub spec fn exact_own_gain(change: Change, rest_before: [Usage], rest_after: [Usage]) -> Fraction {
  gain = excess(change.after.value(), change.before.value())
  excess(gain, total_brought_in(change.shifts, rest_before, rest_after))
}

fn own_gain(change: Change, rest_before: [Usage], rest_after: [Usage]) -> Quantity {
  claim agree(result.value(), exact_own_gain(change, rest_before, rest_after))

  gain = change.after.excess_over(change.before)
  brought_in = add_up_brought_in(change.shifts, rest_before, rest_after)
  proof fractions.excesses_agree(
    gain.value(),
    brought_in.value(),
    excess(change.after.value(), change.before.value()),
    total_brought_in(change.shifts, rest_before, rest_after),
  )
  gain.excess_over(brought_in)
}

// What the whole unit gains of a part, under the holder and in the rest together.
spec fn exact_unit_gain(change: Change, rest_before: [Usage], rest_after: [Usage]) -> Fraction {
  excess(
    sum(change.after.value(), exact_total(rest_after)),
    sum(change.before.value(), exact_total(rest_before)),
  )
}

fn with_rest(amount: Quantity, rest: [Usage]) -> Quantity {
  claim agree(result.value(), sum(amount.value(), exact_total(rest)))

  more = total(rest)
  proof fractions.sums_agree(amount.value(), more.value(), amount.value(), exact_total(rest))
  amount.plus(more)
}

fn unit_gain(change: Change, rest_before: [Usage], rest_after: [Usage]) -> Quantity {
  claim agree(result.value(), exact_unit_gain(change, rest_before, rest_after))

  (had, needed) = (with_rest(change.before, rest_before), with_rest(change.after, rest_after))
  proof fractions.excesses_agree(
    needed.value(),
    had.value(),
    sum(change.after.value(), exact_total(rest_after)),
    sum(change.before.value(), exact_total(rest_before)),
  )
  needed.excess_over(had)
}

spec fn is_smaller_gain(
  amount: Quantity,
  change: Change,
  rest_before: [Usage],
  rest_after: [Usage],
) -> Bool {
  agree(
    amount.value(),
    smaller(
      exact_own_gain(change, rest_before, rest_after),
      exact_unit_gain(change, rest_before, rest_after),
    ),
  )
}

// A gain that only moved in from the rest of the unit is nothing to buy.
fn find_extra(change: Change, rest_before: [Usage], rest_after: [Usage]) -> Quantity {
  claim is_smaller_gain(result, change, rest_before, rest_after)

  own = own_gain(change, rest_before, rest_after)
  limit = unit_gain(change, rest_before, rest_after)
  proof fractions.smaller_ones_agree(
    own.value(),
    limit.value(),
    exact_own_gain(change, rest_before, rest_after),
    exact_unit_gain(change, rest_before, rest_after),
  )
  own.at_most(limit)
}

// Whether what's extra is the subassembly's own gain, or the whole unit's gain if that's less.
pub spec fn is_smaller_gain_extra(
  list: PartsList,
  before: [Usage],
  after: [Usage],
  holder: Str,
  change: Change,
) -> Bool {
  (part_before, part_after) = (of_part(before, change.part), of_part(after, change.part))
  own = exact_own_gain(
    change,
    elsewhere(list, part_before, holder),
    elsewhere(list, part_after, holder),
  )
  agree(
    change.extra.value(),
    smaller(own, excess(exact_total(part_after), exact_total(part_before))),
  )
}

// Whether any place that gains a part under the holder also gains it with all its copies counted.
// These usages are the part's, in whole units.
pub spec fn needs_more_in(shifts: [Shift], before: [Usage], after: [Usage]) -> Bool {
  any shift in shifts {
    is_less(shift.before.value(), shift.after.value())
      and is_less(total_in(before, shift.place), total_in(after, shift.place))
  }
}

// Returns the parts that differ under the holder, in the order of their part numbers.
pub fn compare_under(
  list: PartsList,
  before: [Usage],
  after: [Usage],
  holder: Str,
) -> List<Change> {
  claim is_comparison(result, under(list, before, holder), under(list, after, holder))
  claim every change in result { is_smaller_gain_extra(list, before, after, holder, change) } by {
    sides_give_unit_gain(list, before, after, holder, change)
  }

  // A planner is never told to buy a part that the first unit already has enough of.
  claim every change in result {
    is_less(exact_total(of_part(before, change.part)), exact_total(of_part(after, change.part)))
      or (change.extra.value().top == 0 and change.kind() is not :added)
  }

  // Nor for places that hold no more of it than they did, whatever the unit's other places gain.
  claim every change in result {
    needs_more_in(change.shifts, of_part(before, change.part), of_part(after, change.part))
      or (change.extra.value().top == 0 and change.kind() is not :added)
  } by {
    moving_in_buys_nothing(list, before, after, holder, change)
  }

  marks = mark_lines(list, holder)
  (first, second) = (split(list, before, holder, marks), split(list, after, holder, marks))
  compare.compare(first.under, second.under).map(change => Change {
    ..change,
    extra: find_extra(change, first.rest_of(change.part), second.rest_of(change.part)),
  })
}
