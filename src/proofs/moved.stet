// Why the amounts that arrive in places and leave them account for the whole change in a total.
// The proofs take one place at a time out of both units.
part of compare

spec fn outside(usages: [Usage], place: Place) -> [Usage] {
  usages.filter(usage => usage.place != place)
}

proof fn total_splits(usages: [Usage], place: Place) {
  decreases usages.size
  claim agree(
    exact_total(usages),
    sum(exact_total(outside(usages, place)), total_in(usages, place)),
  )

  if usages.last() is some(last) {
    rest = usages[..usages.size - 1]
    amount = last.quantity.value()
    total_splits(rest, place)
    fractions.adding_to_a_term_adds_to_total(
      exact_total(rest),
      exact_total(outside(rest, place)),
      total_in(rest, place),
      amount,
    )
  }
}

proof fn other_places_stay(usages: [Usage], place: Place, other: Place) {
  claim total_in(outside(usages, place), other)
    == if other == place { zero() } else { total_in(usages, other) }

  kept = outside(usages, place).filter(usage => usage.place == other)
  prove if other == place {
    kept.size == 0
  } else {
    identical(kept, usages.filter(usage => usage.place == other))
  }
}

proof fn same_shares_make_same_total(before: [Usage], after: [Usage]) {
  require every usage in before + after {
    is_equal(total_in(before, usage.place), total_in(after, usage.place))
  }

  decreases before.size + after.size
  claim agree(exact_total(before), exact_total(after))

  if (before + after).first() is some(first) {
    place = first.place
    (rest_before, rest_after) = (outside(before, place), outside(after, place))
    prove every usage in rest_before + rest_after {
      is_equal(total_in(rest_before, usage.place), total_in(rest_after, usage.place))
    } by {
      other_places_stay(before, place, usage.place)
      other_places_stay(after, place, usage.place)
    }

    same_shares_make_same_total(rest_before, rest_after)
    total_splits(before, place)
    total_splits(after, place)
    totals_agree_by_terms(
      exact_total(before),
      exact_total(rest_before),
      total_in(before, place),
      exact_total(after),
      exact_total(rest_after),
      total_in(after, place),
    )
  }
}

// What stayed is the same, whether it's counted from the first unit or from the second.
proof fn shifts_account_for_totals(shifts: [Shift], before: [Usage], after: [Usage]) {
  require are_exact_shifts(shifts, before, after)
  decreases shifts.size
  claim is_balanced(
    exact_total(before),
    total_left(shifts),
    exact_total(after),
    total_arrived(shifts),
  )

  if shifts.last() is some(last) {
    (rest, place) = (shifts[..shifts.size - 1], last.place)
    (rest_before, rest_after) = (outside(before, place), outside(after, place))
    prove every shift in rest { is_exact_shift(shift, rest_before, rest_after) } by {
      other_places_stay(before, place, shift.place)
      other_places_stay(after, place, shift.place)
    }

    prove every usage in rest_before + rest_after {
      is_equal(total_in(rest_before, usage.place), total_in(rest_after, usage.place))
        or any shift in rest { shift.place == usage.place }
    } by {
      other_places_stay(before, place, usage.place)
      other_places_stay(after, place, usage.place)
    }

    shifts_account_for_totals(rest, rest_before, rest_after)
    (had, has) = (last.before.value(), last.after.value())
    stayed_splits(before, place, had, has, total_left(rest))
    stayed_splits(after, place, has, had, total_arrived(rest))
    totals_agree_by_terms(
      difference(exact_total(before), total_left(shifts)),
      difference(exact_total(rest_before), total_left(rest)),
      smaller(had, has),
      difference(exact_total(after), total_arrived(shifts)),
      difference(exact_total(rest_after), total_arrived(rest)),
      smaller(has, had),
    )
  } else {
    same_shares_make_same_total(before, after)
  }
}

// What stays in one place is the smaller of its two shares.
proof fn stayed_splits(
  usages: [Usage],
  place: Place,
  share: Fraction,
  other_share: Fraction,
  gone_elsewhere: Fraction,
) {
  require agree(share, total_in(usages, place)), other_share.bottom > 0, gone_elsewhere.bottom > 0

  spec elsewhere = exact_total(outside(usages, place))
  spec gone = sum(gone_elsewhere, excess(share, other_share))
  claim agree(
    difference(exact_total(usages), gone),
    sum(difference(elsewhere, gone_elsewhere), smaller(share, other_share)),
  )

  total_splits(usages, place)
  fractions.sums_agree(elsewhere, total_in(usages, place), elsewhere, share)
  place_keeps_smaller_share(exact_total(usages), elsewhere, share, gone_elsewhere, other_share)
}

proof fn moved_is_exact(before: [Usage], after: [Usage], change: Change) {
  require is_exact(change, before, after), buys_all_gain(change)
  claim if change.moved() returns moved { is_amount_moved(moved.value(), change) }

  (had, has) = (change.before.value(), change.after.value())
  (left, arrived) = (total_left(change.shifts), total_arrived(change.shifts))
  shifts_account_for_totals(change.shifts, before, after)
  agreeing_totals_are_balanced(exact_total(before), left, exact_total(after), arrived, had, has)
  if change.moved() returns moved {
    fractions.excesses_agree(arrived, change.to_buy.value(), arrived, excess(has, had))
    moved_is_smaller_of_left_and_arrived(had, left, has, arrived, moved.value())
  }
}

// A total can't gain more than its places do.
pub proof fn gain_has_arrived(before: [Usage], after: [Usage], change: Change) {
  require is_exact(change, before, after)
  claim not is_less(
    total_arrived(change.shifts),
    excess(change.after.value(), change.before.value()),
  )

  (had, has) = (change.before.value(), change.after.value())
  (left, arrived) = (total_left(change.shifts), total_arrived(change.shifts))
  shifts_account_for_totals(change.shifts, before, after)
  agreeing_totals_are_balanced(exact_total(before), left, exact_total(after), arrived, had, has)
  gain_is_at_most_arrived(had, left, has, arrived)
}
