// The arithmetic for moved.stet. A part's total goes from `had` to `has`, as `left` goes out of its
// places and `arrived` comes into them. The rest of it stayed where it was.
part of compare

// Whether what stayed is the same when it's counted from either total, and isn't less than none.
spec fn is_balanced(had: Fraction, left: Fraction, has: Fraction, arrived: Fraction) -> Bool {
  agree(difference(had, left), difference(has, arrived)) and difference(had, left).top >= 0
}

// Use this to go from the exact totals to the quantities that stand for them in a change.
proof fn agreeing_totals_are_balanced(
  had: Fraction,
  left: Fraction,
  has: Fraction,
  arrived: Fraction,
  like_had: Fraction,
  like_has: Fraction,
) {
  require is_balanced(had, left, has, arrived), agree(had, like_had), agree(has, like_has)
  claim is_balanced(like_had, left, like_has, arrived)

  fractions.agree_through(
    difference(like_had, left),
    difference(had, left),
    difference(has, arrived),
  )
}

// Use this to show that MOVED, which is what arrived less the gain, is the smaller of what left and
// what arrived, and is within both totals.
proof fn moved_is_smaller_of_left_and_arrived(
  had: Fraction,
  left: Fraction,
  has: Fraction,
  arrived: Fraction,
  moved: Fraction,
) {
  require had.bottom > 0, has.bottom > 0, left.bottom > 0, arrived.bottom > 0
  require left.top >= 0, arrived.top >= 0
  require is_balanced(had, left, has, arrived), agree(moved, excess(arrived, excess(has, had)))
  claim agree(moved, smaller(left, arrived))
  claim not is_less(had, moved) and not is_less(has, moved)

  prove agree(difference(has, had), difference(arrived, left))
  prove agree(excess(has, had), excess(arrived, left))

  fractions.agree_through(
    moved,
    excess(arrived, excess(has, had)),
    excess(arrived, excess(arrived, left)),
  )
  prove not is_less(had, left) and not is_less(has, arrived)
}

// Use this to bound a total's gain by what arrived in its places.
proof fn gain_is_at_most_arrived(had: Fraction, left: Fraction, has: Fraction, arrived: Fraction) {
  require had.bottom > 0, has.bottom > 0, left.bottom > 0, arrived.bottom > 0
  require left.top >= 0, arrived.top >= 0, is_balanced(had, left, has, arrived)
  claim not is_less(arrived, excess(has, had))

  prove not is_less(arrived, difference(arrived, left))
}

// Use this to add one place to the others. It keeps the smaller of its two shares.
proof fn place_keeps_smaller_share(
  all: Fraction,
  elsewhere: Fraction,
  share: Fraction,
  gone_elsewhere: Fraction,
  other_share: Fraction,
) {
  require elsewhere.bottom > 0, share.bottom > 0, gone_elsewhere.bottom > 0, other_share.bottom > 0
  require agree(all, sum(elsewhere, share))
  claim agree(
    difference(all, sum(gone_elsewhere, excess(share, other_share))),
    sum(difference(elsewhere, gone_elsewhere), smaller(share, other_share)),
  )
}

// Use this to show that two totals agree, once each is split into two terms that do.
proof fn totals_agree_by_terms(
  one: Fraction,
  a: Fraction,
  b: Fraction,
  other: Fraction,
  like_a: Fraction,
  like_b: Fraction,
) {
  require agree(one, sum(a, b)), agree(other, sum(like_a, like_b))
  require agree(a, like_a), agree(b, like_b)
  claim agree(one, other)
  claim if a.top >= 0 and b.top >= 0 { one.top >= 0 }

  fractions.sums_agree(a, b, like_a, like_b)
}
