// Finds the parts that the second unit needs more of than the first has.
import ./fractions { Fraction, agree, excess }
import ./quantity { Quantity }
import ./tally { Group, exact_total, side_by_side, total }
import ./units { Usage, of_part }

// How much more of a part the second unit needs.
pub spec fn exact_net(before: [Usage], after: [Usage], part: Str) -> Fraction {
  claim result.top >= 0 and result.bottom > 0

  excess(exact_total(of_part(after, part)), exact_total(of_part(before, part)))
}

// A part with a positive net, and its lines in the second unit.
pub data Need { net: Quantity, usages: List<Usage> } where usages.size > 0

pub fn Need.last_usage(self) -> read Usage { @usages[@usages.size - 1] }

pub spec fn has_all_lines(need: Need, after: [Usage]) -> Bool {
  identical(need.usages, of_part(after, need.last_usage().part))
}

pub spec fn are_by_last_line(needs: [Need]) -> Bool {
  every at, need in needs {
    every earlier in 0..at { needs[earlier].last_usage().line <= need.last_usage().line }
  }
}

spec fn is_need(need: Need, before: [Usage], after: [Usage]) -> Bool {
  part = need.last_usage().part
  has_all_lines(need, after)
    and agree(need.net.value(), exact_net(before, after, part))
    and exact_net(before, after, part).top > 0
}

fn find_need(group: Group<Text>) -> Need? {
  spec exact = excess(exact_total(group.after), exact_total(group.before))
  claim (result is not none) == (exact.top > 0)
  claim if result is some(need) {
    identical(need.usages, group.after) and agree(need.net.value(), exact)
  }

  (had, needed) = (total(group.before), total(group.after))
  net = needed.excess_over(had)
  proof fractions.excesses_agree(
    needed.value(),
    had.value(),
    exact_total(group.after),
    exact_total(group.before),
  )
  if net.is_zero() { none } else { Need { net, usages: group.after } }
}

// Every line of a subassembly has a line for each part inside it, so its last line is before
// theirs. In that order, each subassembly is decided before anything that it could contain.
pub fn find_needs(before: [Usage], after: [Usage]) -> List<Need> {
  claim every need in result { is_need(need, before, after) }
  claim every usage in after {
    exact_net(before, after, usage.part).top == 0
      or any need in result { need.last_usage().part == usage.part }
  }

  claim result.all_distinct(need => need.last_usage().part)
  claim are_by_last_line(result)

  groups = side_by_side(before, after, usage => usage.part)
  needs = groups.filter_map(find_need)

  // Each need is for its own group's part, and no two groups have the same one.
  prove every group in groups {
    every usage in group.after { usage.part == group.key }
  }

  prove needs.all_distinct(need => need.last_usage().part)
  needs.sorted_by(need => need.last_usage().line)
}
