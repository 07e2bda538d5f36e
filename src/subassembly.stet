// Narrows a comparison to what's beneath one subassembly, in all of its copies and at any depth.
//
// Each unit is split into what's under the subassembly and the rest. What's under it is compared
// as whole units would be, and the rest then decides how much of each gain is something to buy.
part proofs/subassembly

import ./compare { Change, Shift, is_comparison, is_exact }
import ./fractions { Fraction, agree, excess, is_less, smaller, sum }
import ./gains { amount_to_buy, exact_own_gain, exact_unit_gain, is_smaller_gain, total_came_in }
import ./parts_list { PartsList }
import ./tally { exact_total, total_in }
import ./units { Place, Usage, is_beneath, of_part }

// Whether any real line above this one has the subassembly's part number.
pub spec fn is_under(list: PartsList, line: Int, subassembly: Str) -> Bool {
  any at, above in list.lines {
    is_beneath(list, line, at) and above.part == subassembly and not above.is_phantom
  }
}

pub spec fn under(list: PartsList, unit: [Usage], subassembly: Str) -> [Usage] {
  unit.filter(usage => is_under(list, usage.line, subassembly))
}

// The rest of the unit, which has the subassembly's own lines unless they're inside another copy.
pub spec fn elsewhere(list: PartsList, unit: [Usage], subassembly: Str) -> [Usage] {
  unit.filter(usage => not is_under(list, usage.line, subassembly))
}

spec fn are_marks(marks: [Bool], list: PartsList, subassembly: Str) -> Bool {
  marks.size == list.lines.size
    and every at, is_marked in marks { is_marked == is_under(list, at, subassembly) }
}

// Says for each line of the list whether it's under the subassembly.
fn mark_lines(list: PartsList, subassembly: Str) -> List<Bool> {
  claim are_marks(result, list, subassembly)

  var marks = List<Bool>(), end = 0
  for at, line in list.lines {
    // Of the lines to come, those before `end` are beneath a copy that's been passed.
    invariant every later in at..list.lines.size {
      (later < end) == any copy_at in 0..at {
        is_beneath(list, later, copy_at)
          and list.lines[copy_at].part == subassembly
          and not list.lines[copy_at].is_phantom
      }
    }

    marks.push(at < end)

    // A copy that's inside another may end before it does.
    if line.part == subassembly and not line.is_phantom { end = max(end, list.ends[at]) }
  }

  marks
}

// One unit's usages, divided into those under the subassembly and the rest.
data Split { under: List<Usage>, rest_by_part: Map<Text, List<Usage>> }

fn Split.rest_of(self, part: Str) -> [Usage] { @rest_by_part.get(part) else [] }

spec fn is_split(sides: Split, list: PartsList, unit: [Usage], subassembly: Str) -> Bool {
  identical(sides.under, under(list, unit, subassembly)) and every part: Text {
    identical(sides.rest_of(part), elsewhere(list, of_part(unit, part), subassembly))
  }
}

fn split(list: PartsList, unit: [Usage], subassembly: Str, marks: [Bool]) -> Split {
  proved require are_marks(marks, list, subassembly)
  claim is_split(result, list, unit, subassembly)

  var sides = Split { under: [], rest_by_part: Map() }
  for at, usage in unit {
    invariant is_split(sides, list, unit[..at], subassembly)

    if marks[usage.line] {
      sides.under.push(usage)
    } else {
      sides.rest_by_part.get_or_insert(usage.part, []).push(usage)
    }
  }

  sides
}

// Whether what there is to buy is the smaller of the subassembly's own gain and the unit's.
pub spec fn buys_smaller_gain(
  list: PartsList,
  before: [Usage],
  after: [Usage],
  subassembly: Str,
  change: Change,
) -> Bool {
  (part_before, part_after) = (of_part(before, change.part), of_part(after, change.part))
  own = exact_own_gain(
    change,
    elsewhere(list, part_before, subassembly),
    elsewhere(list, part_after, subassembly),
  )
  agree(
    change.to_buy.value(),
    smaller(own, excess(exact_total(part_after), exact_total(part_before))),
  )
}

// Whether any place that gains a part under the subassembly also gains it with all its copies
// counted. These usages are the part's, in whole units.
pub spec fn needs_more_in(shifts: [Shift], before: [Usage], after: [Usage]) -> Bool {
  any shift in shifts {
    is_less(shift.before.value(), shift.after.value())
      and is_less(total_in(before, shift.place), total_in(after, shift.place))
  }
}

// Returns the parts that differ under the subassembly, in the order of their part numbers.
pub fn compare_under(
  list: PartsList,
  before: [Usage],
  after: [Usage],
  subassembly: Str,
) -> List<Change> {
  claim is_comparison(result, under(list, before, subassembly), under(list, after, subassembly))
  claim every change in result { buys_smaller_gain(list, before, after, subassembly, change) } by {
    sides_give_unit_gain(list, before, after, subassembly, change)
  }

  // A planner is never told to buy a part that the first unit already has enough of.
  claim every change in result {
    is_less(exact_total(of_part(before, change.part)), exact_total(of_part(after, change.part)))
      or (change.to_buy.value().top == 0 and change.kind() is not :added)
  }

  // Nor for places that hold no more of it than they did, whatever the unit's other places gain.
  claim every change in result {
    needs_more_in(change.shifts, of_part(before, change.part), of_part(after, change.part))
      or (change.to_buy.value().top == 0 and change.kind() is not :added)
  } by {
    moving_in_buys_nothing(list, before, after, subassembly, change)
  }

  marks = mark_lines(list, subassembly)
  first = split(list, before, subassembly, marks)
  second = split(list, after, subassembly, marks)
  compare.compare(first.under, second.under).map(change => Change {
    ..change,
    to_buy: amount_to_buy(change, first.rest_of(change.part), second.rest_of(change.part)),
  })
}
