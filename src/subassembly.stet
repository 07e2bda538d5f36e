// Narrows a comparison to what's beneath one subassembly, in all of its copies and at any depth.
import ./build { Usage, is_beneath }
import ./compare { Change, differ, has_totals, is_real_shift, lists_each_place_once, of_part }
import ./fractions { agree, excess, is_less, smaller }
import ./parts_list { PartsList }
import ./tally { exact_total, total }

// Whether any real line above this one has the holder's part number.
pub spec fn is_under(list: PartsList, line: Int, holder: Str) -> Bool {
  any at, above in list.lines {
    is_beneath(list, line, at) and above.part == holder and not above.is_phantom
  }
}

pub spec fn under(list: PartsList, unit: [Usage], holder: Str) -> [Usage] {
  unit.filter(usage => is_under(list, usage.line, holder))
}

// Says for each line of the list whether it's under the holder.
fn mark_lines(list: PartsList, holder: Str) -> List<Bool> {
  claim result.size == list.lines.size
  claim every at, is_marked in result { is_marked == is_under(list, at, holder) }

  var marks = List<Bool>(), end = 0
  for at, line in list.lines {
    // Of the lines to come, those before `end` are beneath a copy that's been passed.
    invariant every later in at..list.lines.size {
      (later < end) == any copy_at in 0..at {
        is_beneath(list, later, copy_at)
          and list.lines[copy_at].part == holder
          and not list.lines[copy_at].is_phantom
      }
    }

    marks.push(at < end)

    // A copy that's inside another may end before it does.
    if line.part == holder and not line.is_phantom { end = max(end, list.ends[at]) }
  }

  marks
}

fn usages_under(list: PartsList, unit: [Usage], holder: Str) -> List<Usage> {
  claim identical(result, under(list, unit, holder))

  marks = mark_lines(list, holder)
  unit.filter(usage => marks[usage.line])
}

// Whether what's extra is what the subassembly gains, or what the whole unit does if that's less.
// These usages are the part's, in whole units.
pub spec fn is_smaller_gain_extra(change: Change, before: [Usage], after: [Usage]) -> Bool {
  own_gain = excess(change.after.value(), change.before.value())
  agree(change.extra.value(), smaller(own_gain, excess(exact_total(after), exact_total(before))))
}

// What a subassembly gains may have moved in from elsewhere, and then it's nothing to buy.
fn without_buying_moves(take change: Change, before: [Usage], after: [Usage]) -> Change {
  proved require compare.is_gain_all_extra(change)
  claim identical(result, Change { ..old change, extra: result.extra })
  claim is_smaller_gain_extra(result, before, after)
  claim is_less(exact_total(before), exact_total(after)) or result.extra.value().top == 0

  (had, needed) = (total(before), total(after))
  gain = needed.excess_over(had)
  proof fractions.excesses_agree(
    needed.value(),
    had.value(),
    exact_total(after),
    exact_total(before),
  )
  proof fractions.smaller_ones_agree(
    change.extra.value(),
    gain.value(),
    excess(change.after.value(), change.before.value()),
    excess(exact_total(after), exact_total(before)),
  )
  if change.extra.exceeds(gain) { change.extra = gain }
  change
}

// Whether the change has one part's exact totals and places, given its usages under the holder.
pub spec fn is_exact(change: Change, before: [Usage], after: [Usage]) -> Bool {
  differ(before, after)
    and has_totals(change, before, after)
    and every shift in change.shifts { is_real_shift(shift, before, after) }
    and lists_each_place_once(change.shifts, before, after)
}

// Returns the parts that differ under the holder, in the order of their part numbers.
pub fn compare_under(
  list: PartsList,
  before: [Usage],
  after: [Usage],
  holder: Str,
) -> List<Change> {
  spec first = under(list, before, holder)
  spec second = under(list, after, holder)
  claim every change in result {
    is_exact(change, of_part(first, change.part), of_part(second, change.part))
  }

  claim every usage in first + second {
    if differ(of_part(first, usage.part), of_part(second, usage.part)) {
      any change in result { change.part == usage.part }
    }
  }

  claim result.all_distinct(change => change.part)

  claim every change in result {
    is_smaller_gain_extra(change, of_part(before, change.part), of_part(after, change.part))
  }

  // A planner is never told to buy a part that the first unit already has enough of.
  claim every change in result {
    is_less(exact_total(of_part(before, change.part)), exact_total(of_part(after, change.part)))
      or (change.extra.value().top == 0 and change.kind() is not :added)
  }

  had = before.group_by(usage => usage.part)
  needed = after.group_by(usage => usage.part)
  changes = compare.compare(usages_under(list, before, holder), usages_under(list, after, holder))
  changes.map(change => {
    (part_before, part_after) = (had.get(change.part) else [], needed.get(change.part) else [])
    prove identical(part_before, of_part(before, change.part))
    prove identical(part_after, of_part(after, change.part))
    without_buying_moves(change, part_before, part_after)
  })
}
