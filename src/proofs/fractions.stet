// Lemmas that several modules use. Code keeps a quantity in lowest terms and a claim doesn't, so
// use these to carry `agree` through each step of the arithmetic. A lemma that serves just one
// module is with that module's proofs.
part of fractions

pub proof fn agree_through(a: Fraction, middle: Fraction, b: Fraction) {
  require agree(a, middle), agree(middle, b)
  claim agree(a, b)
}

pub proof fn sums_agree(a: Fraction, b: Fraction, like_a: Fraction, like_b: Fraction) {
  require agree(a, like_a), agree(b, like_b)
  claim agree(sum(a, b), sum(like_a, like_b))
}

pub proof fn excesses_agree(a: Fraction, b: Fraction, like_a: Fraction, like_b: Fraction) {
  require agree(a, like_a), agree(b, like_b)
  claim agree(excess(a, b), excess(like_a, like_b))
}

pub proof fn smaller_ones_agree(a: Fraction, b: Fraction, like_a: Fraction, like_b: Fraction) {
  require agree(a, like_a), agree(b, like_b)
  claim agree(smaller(a, b), smaller(like_a, like_b))
}

// Use this when a total is split in two, and one more amount joins either side.
pub proof fn adding_to_a_term_adds_to_total(
  whole: Fraction,
  a: Fraction,
  b: Fraction,
  more: Fraction,
) {
  require a.bottom > 0, b.bottom > 0, more.bottom > 0, agree(whole, sum(a, b))
  claim agree(sum(whole, more), sum(sum(a, more), b))
  claim agree(sum(whole, more), sum(a, sum(b, more)))
}
