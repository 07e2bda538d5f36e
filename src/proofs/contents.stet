// The arithmetic behind adding up a share of what's beneath a line.
part of contents

// Adding a share of `a` and then that share of `b` adds that share of their sum.
proof fn shares_add_up(
  start: Fraction,
  share: Fraction,
  a: Fraction,
  b: Fraction,
  with_a: Fraction,
  of_b: Fraction,
  with_both: Fraction,
) {
  require start.bottom > 0, share.bottom > 0, a.bottom > 0, b.bottom > 0
  require agree(with_a, sum(start, product(a, share))), agree(of_b, product(b, share))
  require agree(with_both, sum(with_a, of_b))
  claim agree(with_both, sum(start, product(sum(a, b), share)))
}

// If `holders` have `total` between them, then `count` of them have count / holders of it.
proof fn share_is_for_count(
  start: Fraction,
  share: Fraction,
  total: Fraction,
  count: Fraction,
  holders: Fraction,
  end: Fraction,
) {
  require start.bottom > 0, total.bottom > 0, count.bottom > 0, holders.bottom > 0, holders.top > 0
  require agree(share, quotient(count, holders)), agree(end, sum(start, product(total, share)))
  claim agree(end, sum(start, product(count, quotient(total, holders))))
}
