// Fractions in plain arithmetic, for claims to compare quantities with.
part proofs/fractions

pub spec data Fraction { top: Int, bottom: Int }

pub spec fn zero() -> Fraction { Fraction { top: 0, bottom: 1 } }

pub spec fn is_equal(a: Fraction, b: Fraction) -> Bool { a.top * b.bottom == b.top * a.bottom }
pub spec fn is_less(a: Fraction, b: Fraction) -> Bool { a.top * b.bottom < b.top * a.bottom }

pub spec fn sum(a: Fraction, b: Fraction) -> Fraction {
  Fraction { top: a.top * b.bottom + b.top * a.bottom, bottom: a.bottom * b.bottom }
}

pub spec fn difference(a: Fraction, b: Fraction) -> Fraction {
  Fraction { top: a.top * b.bottom - b.top * a.bottom, bottom: a.bottom * b.bottom }
}

pub spec fn product(a: Fraction, b: Fraction) -> Fraction {
  Fraction { top: a.top * b.top, bottom: a.bottom * b.bottom }
}

pub spec fn quotient(a: Fraction, b: Fraction) -> Fraction {
  Fraction { top: a.top * b.bottom, bottom: a.bottom * b.top }
}

// How much more `a` is than `b`, which is zero if it isn't more.
pub spec fn excess(a: Fraction, b: Fraction) -> Fraction {
  claim if a.bottom > 0 and b.bottom > 0 { result.top >= 0 and result.bottom > 0 }

  if is_less(b, a) { difference(a, b) } else { zero() }
}

pub spec fn smaller(a: Fraction, b: Fraction) -> Fraction {
  if is_less(b, a) { b } else { a }
}

// Whether `a` can stand in for `b`, as 1/2 can for 2/4. proofs/fractions.stet shows where.
pub spec fn agree(a: Fraction, b: Fraction) -> Bool {
  a.bottom > 0 and b.bottom > 0 and is_equal(a, b)
}
