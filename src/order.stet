// Works out what to get to turn one unit into another. All of the first unit's parts are reusable.
part proofs/order

import ./agreement { Disagreement, disagrees, refuse_disagreements }
import ./contents { Amounts, beneath, content, has_contents }
import ./fractions { Fraction, agree, excess, is_less, product, sum, zero }
import ./parts_list { PartsList }
import ./quantity { Quantity }
import ./shortage { Need, are_by_last_line, exact_net, find_needs, has_all_lines }
import ./tally { exact_total }
import ./units { Usage, is_unit, of_part }

// An order is printed in this sequence.
pub type Action = buy | build | included

pub data Entry {
  action: Action,
  usage: Usage,  // the part's last line in the second unit
  quantity: Quantity,
  net: Quantity,
  inside: Quantity,  // how much arrives within what's bought
}

// How much of a part comes inside what one entry buys.
pub spec fn inside_entry(list: PartsList, after: [Usage], entry: Entry, part: Str) -> Fraction {
  claim result.top >= 0
  claim if entry.usage.quantity.value().top > 0 { result.bottom > 0 }

  if entry.action is not :buy { return zero() }
  product(entry.quantity.value(), content(list, after, entry.usage, part))
}

// How much of a part comes inside all that's bought, which is its INSIDE.
pub spec fn exact_inside(list: PartsList, after: [Usage], entries: [Entry], part: Str) -> Fraction {
  claim if every entry in entries { entry.usage.quantity.value().top > 0 } {
    result.top >= 0 and result.bottom > 0
  }

  last = entries.last() else return zero()
  sum(
    exact_inside(list, after, entries[..entries.size - 1], part),
    inside_entry(list, after, last, part),
  )
}

// Whether the entry's quantity and action follow from its net and what's inside.
pub spec fn is_decided(list: PartsList, after: [Usage], entry: Entry) -> Bool {
  is_unmarked = list.lines.get(entry.usage.line)?.is_whole == false
  is_built = is_unmarked and beneath(list, after, entry.usage).size > 0
  agree(entry.quantity.value(), excess(entry.net.value(), entry.inside.value()))
    and (entry.action is :included) == (entry.quantity.value().top == 0)
    and (entry.action is :build) == (entry.quantity.value().top > 0 and is_built)
}

// Whether each part with a positive net has one entry, with the right amounts, and no other has.
pub spec fn is_order(list: PartsList, before: [Usage], after: [Usage], entries: [Entry]) -> Bool {
  entries.all_distinct(entry => entry.usage.part)
    and every usage in after {
      exact_net(before, after, usage.part).top == 0
        or any entry in entries { entry.usage.part == usage.part }
    }
    and every entry in entries {
      after.has(entry.usage)
        and entry.net.value().top > 0
        and agree(entry.net.value(), exact_net(before, after, entry.usage.part))
        and agree(entry.inside.value(), exact_inside(list, after, entries, entry.usage.part))
        and is_decided(list, after, entry)
    }
}

fn decide(list: PartsList, after: [Usage], need: Need, take inside: Quantity) -> Entry {
  proved require is_unit(list, after), after.has(need.last_usage())
  claim result.usage == need.last_usage() and result.net == need.net and result.inside == old inside
  claim is_decided(list, after, result)

  usage = need.last_usage()
  quantity = need.net.excess_over(inside)
  is_built = has_contents(list, after, usage) and not list.lines[usage.line].is_whole
  action: Action = if quantity.is_zero() { :included } else if is_built { :build } else { :buy }
  Entry { action, usage, quantity, net: need.net, inside }
}

fn decide_all(list: PartsList, after: [Usage], needs: [Need]) -> List<Entry> {
  proved require is_unit(list, after), every need in needs { has_all_lines(need, after) }
  proved require are_by_last_line(needs)
  claim result.size == needs.size and every at, entry in result {
    entry.usage == needs[at].last_usage()
      and entry.net == needs[at].net
      and is_decided(list, after, entry)
  }

  claim every entry in result {
    agree(entry.inside.value(), exact_inside(list, after, result, entry.usage.part))
  }

  var entries = List<Entry>(), arriving = Amounts()
  for at, need in needs {
    invariant entries.size == at and every done, entry in entries {
      entry.usage == needs[done].last_usage()
        and entry.net == needs[done].net
        and is_decided(list, after, entry)
    }

    invariant every part: Text {
      agree(arriving.value(part), exact_inside(list, after, entries, part))
    }

    // Nothing that's bought later changes what's inside for an earlier entry.
    invariant every entry in entries {
      agree(entry.inside.value(), exact_inside(list, after, entries, entry.usage.part))
    }

    prove every done in 0..=at {
      content(list, after, need.last_usage(), needs[done].last_usage().part).top == 0
    } by {
      later_lines_contain_none(list, after, needs[done], need.last_usage())
    }

    spec so_far = arriving
    entry = decide(list, after, need, arriving.get(need.last_usage().part))
    if entry.action is :buy {
      arriving.add_contents(list, after, entry.usage, entry.quantity)
    }

    prove every part: Text {
      agree(arriving.value(part), exact_inside(list, after, entries + [entry], part))
    } by {
      one_more_entry(list, after, entries, entry, part, so_far.value(part), arriving.value(part))
    }

    proof insides_stay(list, after, entries, entry)
    entries.push(entry)
  }

  entries
}

// Returns an entry for each part that the second unit needs more of.
pub fn plan(list: PartsList, before: [Usage], after: [Usage]) -> List<Entry> {
  proved require is_unit(list, after)
  claim if succeeds { is_order(list, before, after, result) }

  // The order is refused exactly when a line disagrees, and the earliest is named.
  claim fails == any usage in after { disagrees(list, before, after, usage) }
  claim if fails Disagreement { line, .. } {
    (any usage in after { usage.line == line and disagrees(list, before, after, usage) })
      and every usage in after {
        usage.line >= line or not disagrees(list, before, after, usage)
      }
  }

  needs = find_needs(before, after)
  refuse_disagreements(list, after, needs)
  decide_all(list, after, needs)
}

// How much of a part the order says to buy or build.
pub spec fn ordered(entries: [Entry], part: Str) -> Fraction {
  at = entries.find_where(entry => entry.usage.part == part) else return zero()
  entries[at].quantity.value()
}

// What a planner has of a part without ordering it: the first unit's, and what arrives inside.
pub spec fn on_hand(
  list: PartsList,
  before: [Usage],
  after: [Usage],
  entries: [Entry],
  part: Str,
) -> Fraction {
  sum(exact_total(of_part(before, part)), exact_inside(list, after, entries, part))
}

// A planner who follows the order has enough of every part, whether it's listed or not.
pub proof fn nothing_is_short(
  list: PartsList,
  before: [Usage],
  after: [Usage],
  entries: [Entry],
  part: Str,
) {
  require is_unit(list, after), is_order(list, before, after, entries)

  spec supply = sum(on_hand(list, before, after, entries, part), ordered(entries, part))
  claim supply.bottom > 0 and not is_less(supply, exact_total(of_part(after, part)))

  (had, needed) = (exact_total(of_part(before, part)), exact_total(of_part(after, part)))
  ordered_is_exact(list, before, after, entries, part)
  shortfall_just_covers_need(
    had,
    needed,
    exact_inside(list, after, entries, part),
    ordered(entries, part),
  )
}

// Any less of what's bought or built would leave the planner short.
pub proof fn nothing_is_ordered_twice(
  list: PartsList,
  before: [Usage],
  after: [Usage],
  entries: [Entry],
  part: Str,
  less: Fraction,
) {
  require is_unit(list, after), is_order(list, before, after, entries)
  require less.top >= 0, less.bottom > 0, is_less(less, ordered(entries, part))
  claim is_less(
    sum(on_hand(list, before, after, entries, part), less),
    exact_total(of_part(after, part)),
  )

  (had, needed) = (exact_total(of_part(before, part)), exact_total(of_part(after, part)))
  ordered_is_exact(list, before, after, entries, part)
  shortfall_just_covers_need(
    had,
    needed,
    exact_inside(list, after, entries, part),
    ordered(entries, part),
  )
  less_falls_short(
    on_hand(list, before, after, entries, part),
    ordered(entries, part),
    less,
    needed,
  )
}

// No more of a part is ordered than its net, which is nothing if it only moved.
pub proof fn moving_orders_nothing(
  list: PartsList,
  before: [Usage],
  after: [Usage],
  entries: [Entry],
  part: Str,
) {
  require is_unit(list, after), is_order(list, before, after, entries)

  spec had = exact_total(of_part(before, part))
  spec needed = exact_total(of_part(after, part))
  claim if is_less(had, needed) {
    not is_less(fractions.difference(needed, had), ordered(entries, part))
  } else {
    every entry in entries { entry.usage.part != part }
  }

  ordered_is_exact(list, before, after, entries, part)
  shortfall_just_covers_need(
    had,
    needed,
    exact_inside(list, after, entries, part),
    ordered(entries, part),
  )
}
