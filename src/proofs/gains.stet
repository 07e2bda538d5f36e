// Why adding up quantities place by place gives the exact amount that came in.
part of gains

// The step of `add_up_came_in`, for the shift at this position.
proof fn one_more_place(
  shifts: [Shift],
  at: Int,
  rest_before: [Usage],
  rest_after: [Usage],
  so_far: Quantity,
  had: Quantity,
  has: Quantity,
  rise: Quantity,
  fall: Quantity,
) {
  require 0 <= at < shifts.size

  spec exact_had = total_in(rest_before, shifts[at].place)
  spec exact_has = total_in(rest_after, shifts[at].place)
  spec exact_rise = excess(shifts[at].after.value(), shifts[at].before.value())
  spec exact_so_far = total_came_in(shifts[..at], rest_before, rest_after)

  require agree(so_far.value(), exact_so_far), agree(rise.value(), exact_rise)
  require agree(had.value(), exact_had), agree(has.value(), exact_has)
  require agree(fall.value(), excess(had.value(), has.value()))

  claim agree(
    sum(so_far.value(), smaller(rise.value(), fall.value())),
    total_came_in(shifts[..at + 1], rest_before, rest_after),
  )

  exact_fall = excess(exact_had, exact_has)
  fractions.excesses_agree(had.value(), has.value(), exact_had, exact_has)
  fractions.smaller_ones_agree(rise.value(), fall.value(), exact_rise, exact_fall)
  fractions.sums_agree(
    so_far.value(),
    smaller(rise.value(), fall.value()),
    exact_so_far,
    smaller(exact_rise, exact_fall),
  )
}
