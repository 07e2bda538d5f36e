// Fractions in plain arithmetic, for claims to compare quantities with.

pub spec data Fraction { top: Int, bottom: Int }

pub spec fn is_equal(a: Fraction, b: Fraction) -> Bool { a.top * b.bottom == b.top * a.bottom }
pub spec fn is_less(a: Fraction, b: Fraction) -> Bool { a.top * b.bottom < b.top * a.bottom }

pub spec fn sum(a: Fraction, b: Fraction) -> Fraction {
  Fraction { top: a.top * b.bottom + b.top * a.bottom, bottom: a.bottom * b.bottom }
}

pub spec fn difference(a: Fraction, b: Fraction) -> Fraction {
  Fraction { top: a.top * b.bottom - b.top * a.bottom, bottom: a.bottom * b.bottom }
}

pub spec fn product(a: Fraction, b: Fraction) -> Fraction {
  Fraction { top: a.top * b.top, bottom: a.bottom * b.bottom }
}

// How much more `a` is than `b`, which is zero if it isn't more.
pub spec fn excess(a: Fraction, b: Fraction) -> Fraction {
  claim if a.bottom > 0 and b.bottom > 0 { result.top >= 0 and result.bottom > 0 }

  if is_less(b, a) { difference(a, b) } else { Fraction { top: 0, bottom: 1 } }
}

// Whether `a` can stand in for `b`, as 1/2 can for 2/4. The lemmas below show where.
pub spec fn agree(a: Fraction, b: Fraction) -> Bool {
  a.bottom > 0 and b.bottom > 0 and is_equal(a, b)
}

pub proof fn agree_through(a: Fraction, middle: Fraction, b: Fraction) {
  require agree(a, middle), agree(middle, b)
  claim agree(a, b)
}

pub proof fn sums_agree(a: Fraction, b: Fraction, like_a: Fraction, like_b: Fraction) {
  require agree(a, like_a), agree(b, like_b)
  claim agree(sum(a, b), sum(like_a, like_b))
}

pub proof fn excesses_agree(a: Fraction, b: Fraction, like_a: Fraction, like_b: Fraction) {
  require agree(a, like_a), agree(b, like_b)
  claim agree(excess(a, b), excess(like_a, like_b))
}

pub proof fn excesses_even_out(a: Fraction, b: Fraction, gain: Fraction, loss: Fraction) {
  require a.bottom > 0, b.bottom > 0, agree(gain, excess(b, a)), agree(loss, excess(a, b))
  claim agree(sum(a, gain), sum(b, loss))
}
