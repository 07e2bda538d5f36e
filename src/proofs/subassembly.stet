// Why nothing is extra if the places that gain a part under the holder lose as much elsewhere.
part of subassembly

proof fn same_extra_for_same_amount(
  change: Change,
  brought_in: Fraction,
  same: Fraction,
  before: [Usage],
  after: [Usage],
) {
  require is_smaller_gain_extra(change, brought_in, before, after), agree(brought_in, same)
  claim is_smaller_gain_extra(change, same, before, after)

  gained = excess(change.after.value(), change.before.value())
  limit = excess(exact_total(after), exact_total(before))
  (left, same_left) = (excess(gained, brought_in), excess(gained, same))
  fractions.excesses_agree(gained, brought_in, gained, same)
  fractions.smaller_ones_agree(left, limit, same_left, limit)
}

proof fn share_splits(list: PartsList, unit: [Usage], holder: Str, part: Str, place: Place) {
  decreases unit.size
  claim agree(
    total_in(of_part(unit, part), place),
    sum(
      total_in(of_part(under(list, unit, holder), part), place),
      total_in(elsewhere(list, of_part(unit, part), holder), place),
    ),
  )

  if unit.last() is some(last) {
    rest = unit[..unit.size - 1]
    share_splits(list, rest, holder, part, place)
    fractions.add_to_either(
      total_in(of_part(rest, part), place),
      total_in(of_part(under(list, rest, holder), part), place),
      total_in(elsewhere(list, of_part(rest, part), holder), place),
      last.quantity.value(),
    )
  }
}

proof fn share_adds_to_rest(
  list: PartsList,
  unit: [Usage],
  holder: Str,
  part: Str,
  place: Place,
  share: Fraction,
) {
  spec whole = total_in(of_part(unit, part), place)
  spec inside = total_in(of_part(under(list, unit, holder), part), place)
  spec rest = total_in(elsewhere(list, of_part(unit, part), holder), place)

  require agree(share, inside)

  claim agree(whole, sum(share, rest))

  share_splits(list, unit, holder, part, place)
  fractions.sums_agree(inside, rest, share, rest)
}

// Whether a place's rise under the holder is no more than its fall in these usages.
spec fn is_offset(shift: Shift, before: [Usage], after: [Usage]) -> Bool {
  not is_less(
    excess(total_in(before, shift.place), total_in(after, shift.place)),
    excess(shift.after.value(), shift.before.value()),
  )
}

proof fn all_arrivals_are_brought_in(shifts: [Shift], before: [Usage], after: [Usage]) {
  require every shift in shifts { is_offset(shift, before, after) }
  decreases shifts.size
  claim total_brought_in(shifts, before, after) == compare.total_arrived(shifts)

  if shifts.size > 0 {
    all_arrivals_are_brought_in(shifts[..shifts.size - 1], before, after)
  }
}

proof fn moving_in_buys_nothing(
  list: PartsList,
  before: [Usage],
  after: [Usage],
  holder: Str,
  change: Change,
) {
  spec had = of_part(before, change.part)
  spec needed = of_part(after, change.part)
  spec first = of_part(under(list, before, holder), change.part)
  spec second = of_part(under(list, after, holder), change.part)
  spec rest_before = elsewhere(list, had, holder)
  spec rest_after = elsewhere(list, needed, holder)
  spec brought_in = total_brought_in(change.shifts, rest_before, rest_after)

  require is_exact(change, first, second), is_smaller_gain_extra(change, brought_in, had, needed)

  claim needs_more_in(change.shifts, had, needed) or change.extra.value().top == 0

  if not needs_more_in(change.shifts, had, needed) {
    prove every shift in change.shifts { is_offset(shift, rest_before, rest_after) } by {
      share_adds_to_rest(list, before, holder, change.part, shift.place, shift.before.value())
      share_adds_to_rest(list, after, holder, change.part, shift.place, shift.after.value())
      fractions.fall_offsets_rise(
        total_in(had, shift.place),
        shift.before.value(),
        total_in(rest_before, shift.place),
        total_in(needed, shift.place),
        shift.after.value(),
        total_in(rest_after, shift.place),
      )
    }

    all_arrivals_are_brought_in(change.shifts, rest_before, rest_after)
    compare.gain_has_arrived(first, second, change)
  }
}
