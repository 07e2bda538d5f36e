// Why the two sides of a split make up the whole unit, and why nothing is bought if the places that
// gain a part under the subassembly lose as much elsewhere.
part of subassembly

proof fn total_splits(list: PartsList, unit: [Usage], subassembly: Str, part: Str) {
  decreases unit.size
  claim agree(
    exact_total(of_part(unit, part)),
    sum(
      exact_total(of_part(under(list, unit, subassembly), part)),
      exact_total(elsewhere(list, of_part(unit, part), subassembly)),
    ),
  )

  if unit.last() is some(last) {
    earlier = unit[..unit.size - 1]
    total_splits(list, earlier, subassembly, part)
    fractions.adding_to_a_term_adds_to_total(
      exact_total(of_part(earlier, part)),
      exact_total(of_part(under(list, earlier, subassembly), part)),
      exact_total(elsewhere(list, of_part(earlier, part), subassembly)),
      last.quantity.value(),
    )
  }
}

proof fn total_adds_to_rest(
  list: PartsList,
  unit: [Usage],
  subassembly: Str,
  part: Str,
  amount: Fraction,
) {
  spec inside = exact_total(of_part(under(list, unit, subassembly), part))
  spec rest = exact_total(elsewhere(list, of_part(unit, part), subassembly))

  require agree(amount, inside)

  claim agree(sum(amount, rest), exact_total(of_part(unit, part)))

  total_splits(list, unit, subassembly, part)
  fractions.sums_agree(inside, rest, amount, rest)
}

// The code finds the unit's gain from the two sides of the split, and the claim from whole units.
proof fn sides_give_unit_gain(
  list: PartsList,
  before: [Usage],
  after: [Usage],
  subassembly: Str,
  change: Change,
) {
  spec part_before = of_part(before, change.part)
  spec part_after = of_part(after, change.part)
  spec rest_before = elsewhere(list, part_before, subassembly)
  spec rest_after = elsewhere(list, part_after, subassembly)

  require compare.has_totals(
    change,
    of_part(under(list, before, subassembly), change.part),
    of_part(under(list, after, subassembly), change.part),
  )
  require is_smaller_gain(change.to_buy, change, rest_before, rest_after)

  claim buys_smaller_gain(list, before, after, subassembly, change)

  own = exact_own_gain(change, rest_before, rest_after)
  total_adds_to_rest(list, before, subassembly, change.part, change.before.value())
  total_adds_to_rest(list, after, subassembly, change.part, change.after.value())
  fractions.excesses_agree(
    sum(change.after.value(), exact_total(rest_after)),
    sum(change.before.value(), exact_total(rest_before)),
    exact_total(part_after),
    exact_total(part_before),
  )
  fractions.smaller_ones_agree(
    own,
    exact_unit_gain(change, rest_before, rest_after),
    own,
    excess(exact_total(part_after), exact_total(part_before)),
  )
}

proof fn share_splits(list: PartsList, unit: [Usage], subassembly: Str, part: Str, place: Place) {
  decreases unit.size
  claim agree(
    total_in(of_part(unit, part), place),
    sum(
      total_in(of_part(under(list, unit, subassembly), part), place),
      total_in(elsewhere(list, of_part(unit, part), subassembly), place),
    ),
  )

  if unit.last() is some(last) {
    rest = unit[..unit.size - 1]
    share_splits(list, rest, subassembly, part, place)
    fractions.adding_to_a_term_adds_to_total(
      total_in(of_part(rest, part), place),
      total_in(of_part(under(list, rest, subassembly), part), place),
      total_in(elsewhere(list, of_part(rest, part), subassembly), place),
      last.quantity.value(),
    )
  }
}

proof fn share_adds_to_rest(
  list: PartsList,
  unit: [Usage],
  subassembly: Str,
  part: Str,
  place: Place,
  share: Fraction,
) {
  spec whole = total_in(of_part(unit, part), place)
  spec inside = total_in(of_part(under(list, unit, subassembly), part), place)
  spec rest = total_in(elsewhere(list, of_part(unit, part), subassembly), place)

  require agree(share, inside)

  claim agree(whole, sum(share, rest))

  share_splits(list, unit, subassembly, part, place)
  fractions.sums_agree(inside, rest, share, rest)
}

// If a sum doesn't grow, then one of its terms falls by as much as the other rises.
proof fn fall_offsets_rise(
  whole: Fraction,
  a: Fraction,
  b: Fraction,
  new_whole: Fraction,
  new_a: Fraction,
  new_b: Fraction,
) {
  require a.bottom > 0, b.bottom > 0, new_a.bottom > 0, new_b.bottom > 0
  require agree(whole, sum(a, b)), agree(new_whole, sum(new_a, new_b))
  require not (is_less(a, new_a) and is_less(whole, new_whole))
  claim not is_less(excess(b, new_b), excess(new_a, a))

  if is_less(a, new_a) { prove not is_less(sum(a, b), sum(new_a, new_b)) }
}

// Whether a place's rise under the subassembly is no more than its fall in these usages.
spec fn is_offset(shift: Shift, before: [Usage], after: [Usage]) -> Bool {
  not is_less(
    excess(total_in(before, shift.place), total_in(after, shift.place)),
    excess(shift.after.value(), shift.before.value()),
  )
}

proof fn all_arrivals_came_in(shifts: [Shift], before: [Usage], after: [Usage]) {
  require every shift in shifts { is_offset(shift, before, after) }
  decreases shifts.size
  claim total_came_in(shifts, before, after) == compare.total_arrived(shifts)

  if shifts.size > 0 {
    all_arrivals_came_in(shifts[..shifts.size - 1], before, after)
  }
}

proof fn moving_in_buys_nothing(
  list: PartsList,
  before: [Usage],
  after: [Usage],
  subassembly: Str,
  change: Change,
) {
  spec part_before = of_part(before, change.part)
  spec part_after = of_part(after, change.part)
  spec first = of_part(under(list, before, subassembly), change.part)
  spec second = of_part(under(list, after, subassembly), change.part)
  spec rest_before = elsewhere(list, part_before, subassembly)
  spec rest_after = elsewhere(list, part_after, subassembly)

  require is_exact(change, first, second),
    buys_smaller_gain(list, before, after, subassembly, change)

  claim needs_more_in(change.shifts, part_before, part_after) or change.to_buy.value().top == 0

  if not needs_more_in(change.shifts, part_before, part_after) {
    prove every shift in change.shifts { is_offset(shift, rest_before, rest_after) } by {
      share_adds_to_rest(list, before, subassembly, change.part, shift.place, shift.before.value())
      share_adds_to_rest(list, after, subassembly, change.part, shift.place, shift.after.value())
      fall_offsets_rise(
        total_in(part_before, shift.place),
        shift.before.value(),
        total_in(rest_before, shift.place),
        total_in(part_after, shift.place),
        shift.after.value(),
        total_in(rest_after, shift.place),
      )
    }

    all_arrivals_came_in(change.shifts, rest_before, rest_after)
    compare.gain_has_arrived(first, second, change)
  }
}
