// Fractions in plain arithmetic, for claims to compare quantities with.

pub spec data Fraction { top: Int, bottom: Int }

pub spec fn zero() -> Fraction { Fraction { top: 0, bottom: 1 } }

pub spec fn is_equal(a: Fraction, b: Fraction) -> Bool { a.top * b.bottom == b.top * a.bottom }
pub spec fn is_less(a: Fraction, b: Fraction) -> Bool { a.top * b.bottom < b.top * a.bottom }

pub spec fn sum(a: Fraction, b: Fraction) -> Fraction {
  Fraction { top: a.top * b.bottom + b.top * a.bottom, bottom: a.bottom * b.bottom }
}

pub spec fn difference(a: Fraction, b: Fraction) -> Fraction {
  Fraction { top: a.top * b.bottom - b.top * a.bottom, bottom: a.bottom * b.bottom }
}

pub spec fn product(a: Fraction, b: Fraction) -> Fraction {
  Fraction { top: a.top * b.top, bottom: a.bottom * b.bottom }
}

pub spec fn quotient(a: Fraction, b: Fraction) -> Fraction {
  Fraction { top: a.top * b.bottom, bottom: a.bottom * b.top }
}

// How much more `a` is than `b`, which is zero if it isn't more.
pub spec fn excess(a: Fraction, b: Fraction) -> Fraction {
  claim if a.bottom > 0 and b.bottom > 0 { result.top >= 0 and result.bottom > 0 }

  if is_less(b, a) { difference(a, b) } else { zero() }
}

pub spec fn smaller(a: Fraction, b: Fraction) -> Fraction {
  if is_less(b, a) { b } else { a }
}

// Whether taking these amounts from `a` and `b` leaves the same of each, and not less than none.
pub spec fn leave_the_same(a: Fraction, from_a: Fraction, b: Fraction, from_b: Fraction) -> Bool {
  agree(difference(a, from_a), difference(b, from_b)) and difference(a, from_a).top >= 0
}

// Whether `a` can stand in for `b`, as 1/2 can for 2/4. The lemmas below show where.
pub spec fn agree(a: Fraction, b: Fraction) -> Bool {
  a.bottom > 0 and b.bottom > 0 and is_equal(a, b)
}

pub proof fn agree_through(a: Fraction, middle: Fraction, b: Fraction) {
  require agree(a, middle), agree(middle, b)
  claim agree(a, b)
}

pub proof fn sums_agree(a: Fraction, b: Fraction, like_a: Fraction, like_b: Fraction) {
  require agree(a, like_a), agree(b, like_b)
  claim agree(sum(a, b), sum(like_a, like_b))
}

pub proof fn excesses_agree(a: Fraction, b: Fraction, like_a: Fraction, like_b: Fraction) {
  require agree(a, like_a), agree(b, like_b)
  claim agree(excess(a, b), excess(like_a, like_b))
}

pub proof fn smaller_ones_agree(a: Fraction, b: Fraction, like_a: Fraction, like_b: Fraction) {
  require agree(a, like_a), agree(b, like_b)
  claim agree(smaller(a, b), smaller(like_a, like_b))
}

// An excess is all of `a` only if `b` is nothing.
pub proof fn excess_is_all(a: Fraction, b: Fraction, gain: Fraction) {
  require a.bottom > 0, b.bottom > 0, a.top >= 0, b.top >= 0, agree(gain, excess(a, b))
  claim (gain.top > 0) == is_less(b, a)
  claim if gain.top > 0 { is_equal(gain, a) == (b.top == 0) }
}

pub proof fn excesses_even_out(a: Fraction, b: Fraction, gain: Fraction, loss: Fraction) {
  require a.bottom > 0, b.bottom > 0, agree(gain, excess(b, a)), agree(loss, excess(a, b))
  claim agree(sum(a, gain), sum(b, loss))
}

pub proof fn add_to_either(whole: Fraction, a: Fraction, b: Fraction, more: Fraction) {
  require a.bottom > 0, b.bottom > 0, more.bottom > 0, agree(whole, sum(a, b))
  claim agree(sum(whole, more), sum(sum(a, more), b))
  claim agree(sum(whole, more), sum(a, sum(b, more)))
}

// Taking what `b` has above a limit leaves the smaller of the two.
pub proof fn take_from_both(
  whole: Fraction,
  a: Fraction,
  b: Fraction,
  from_a: Fraction,
  limit: Fraction,
) {
  require a.bottom > 0, b.bottom > 0, from_a.bottom > 0, limit.bottom > 0, agree(whole, sum(a, b))
  claim agree(
    difference(whole, sum(from_a, excess(b, limit))),
    sum(difference(a, from_a), smaller(b, limit)),
  )
}

pub proof fn same_parts_make_same_whole(
  whole: Fraction,
  a: Fraction,
  b: Fraction,
  other: Fraction,
  like_a: Fraction,
  like_b: Fraction,
) {
  require agree(whole, sum(a, b)),
    agree(other, sum(like_a, like_b)),
    agree(a, like_a),
    agree(b, like_b)
  claim agree(whole, other)
  claim if a.top >= 0 and b.top >= 0 { whole.top >= 0 }

  sums_agree(a, b, like_a, like_b)
}

// If two takings leave the same, they differ by as much as `a` and `b` do. So the second taking,
// less any excess of `b` over `a`, is the smaller of them.
pub proof fn smaller_taking(
  a: Fraction,
  from_a: Fraction,
  b: Fraction,
  from_b: Fraction,
  amount: Fraction,
) {
  require a.bottom > 0,
    b.bottom > 0,
    from_a.bottom > 0,
    from_b.bottom > 0,
    from_a.top >= 0,
    from_b.top >= 0
  require leave_the_same(a, from_a, b, from_b), agree(amount, excess(from_b, excess(b, a)))
  claim agree(amount, smaller(from_a, from_b))
  claim not is_less(a, amount) and not is_less(b, amount)

  prove agree(difference(b, a), difference(from_b, from_a))
  prove agree(excess(b, a), excess(from_b, from_a))

  agree_through(amount, excess(from_b, excess(b, a)), excess(from_b, excess(from_b, from_a)))
  prove not is_less(a, from_a) and not is_less(b, from_b)
}

pub proof fn still_leave_the_same(
  a: Fraction,
  from_a: Fraction,
  b: Fraction,
  from_b: Fraction,
  like_a: Fraction,
  like_b: Fraction,
) {
  require leave_the_same(a, from_a, b, from_b), agree(a, like_a), agree(b, like_b)
  claim leave_the_same(like_a, from_a, like_b, from_b)

  agree_through(difference(like_a, from_a), difference(a, from_a), difference(b, from_b))
}

// Adding a share of `a` and then that share of `b` adds that share of their sum.
pub proof fn shares_add_up(
  start: Fraction,
  share: Fraction,
  a: Fraction,
  b: Fraction,
  with_a: Fraction,
  of_b: Fraction,
  with_both: Fraction,
) {
  require start.bottom > 0, share.bottom > 0, a.bottom > 0, b.bottom > 0
  require agree(with_a, sum(start, product(a, share))), agree(of_b, product(b, share))
  require agree(with_both, sum(with_a, of_b))
  claim agree(with_both, sum(start, product(sum(a, b), share)))
}

// If `holders` have `total` between them, then `count` of them have count / holders of it.
pub proof fn share_is_for_count(
  start: Fraction,
  share: Fraction,
  total: Fraction,
  count: Fraction,
  holders: Fraction,
  end: Fraction,
) {
  require start.bottom > 0, total.bottom > 0, count.bottom > 0, holders.bottom > 0, holders.top > 0
  require agree(share, quotient(count, holders)), agree(end, sum(start, product(total, share)))
  claim agree(end, sum(start, product(count, quotient(total, holders))))
}

// What's still missing once `had` and `more` are counted makes up just what's needed.
pub proof fn excess_just_covers(
  had: Fraction,
  needed: Fraction,
  more: Fraction,
  missing: Fraction,
) {
  require had.bottom > 0, needed.bottom > 0, more.bottom > 0, more.top >= 0
  require agree(missing, excess(excess(needed, had), more))
  claim not is_less(sum(sum(had, more), missing), needed)
  claim missing.top == 0 or agree(sum(sum(had, more), missing), needed)
  claim not is_less(excess(needed, had), missing)
}

pub proof fn less_falls_short(start: Fraction, enough: Fraction, less: Fraction, needed: Fraction) {
  require start.bottom > 0, enough.bottom > 0, less.bottom > 0
  require agree(sum(start, enough), needed), is_less(less, enough)
  claim is_less(sum(start, less), needed)
}

// If a sum doesn't grow, then one of its terms falls by as much as the other rises.
pub proof fn fall_offsets_rise(
  whole: Fraction,
  a: Fraction,
  b: Fraction,
  new_whole: Fraction,
  new_a: Fraction,
  new_b: Fraction,
) {
  require a.bottom > 0, b.bottom > 0, new_a.bottom > 0, new_b.bottom > 0
  require agree(whole, sum(a, b)), agree(new_whole, sum(new_a, new_b))
  require not (is_less(a, new_a) and is_less(whole, new_whole))
  claim not is_less(excess(b, new_b), excess(new_a, a))

  if is_less(a, new_a) { prove not is_less(sum(a, b), sum(new_a, new_b)) }
}

// If two takings leave the same, the second is at least any excess of `b` over `a`.
pub proof fn taking_covers_excess(a: Fraction, from_a: Fraction, b: Fraction, from_b: Fraction) {
  require a.bottom > 0, b.bottom > 0, from_a.bottom > 0, from_b.bottom > 0
  require from_a.top >= 0, from_b.top >= 0, leave_the_same(a, from_a, b, from_b)
  claim not is_less(from_b, excess(b, a))

  prove not is_less(from_b, difference(from_b, from_a))
}
