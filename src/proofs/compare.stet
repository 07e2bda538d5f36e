// The arithmetic behind a change's kind, and behind buying and setting aside.
part of compare

// Use this to tell an added part from one that grew. A gain from `b` is all of `a` only if `b`
// is 0.
proof fn gain_is_all_only_from_zero(a: Fraction, b: Fraction, gain: Fraction) {
  require a.bottom > 0, b.bottom > 0, a.top >= 0, b.top >= 0, agree(gain, excess(a, b))
  claim (gain.top > 0) == is_less(b, a)
  claim if gain.top > 0 { is_equal(gain, a) == (b.top == 0) }
}

// Adding what `a` lacks to `a`, and what `b` lacks to `b`, makes the two the same.
proof fn excesses_even_out(a: Fraction, b: Fraction, gain: Fraction, loss: Fraction) {
  require a.bottom > 0, b.bottom > 0, agree(gain, excess(b, a)), agree(loss, excess(a, b))
  claim agree(sum(a, gain), sum(b, loss))
}
