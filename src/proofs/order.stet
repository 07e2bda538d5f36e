// Why one pass over the needs finds all that arrives, and why the amounts then meet the rules.
part of order

// Nothing of a part is beneath its own last line, or beneath any later one.
proof fn later_lines_contain_none(list: PartsList, after: [Usage], need: Need, holder: Usage) {
  require is_unit(list, after), has_all_lines(need, after), need.last_usage().line <= holder.line
  claim content(list, after, holder, need.last_usage().part).top == 0

  part = need.last_usage().part
  prove is_unit(list, need.usages)
  prove of_part(beneath(list, after, holder), part).size == 0
}

proof fn one_more_entry(
  list: PartsList,
  after: [Usage],
  entries: [Entry],
  entry: Entry,
  part: Str,
  so_far: Fraction,
  now: Fraction,
) {
  require entry.usage.quantity.value().top > 0,
    agree(so_far, exact_inside(list, after, entries, part))
  require agree(now, sum(so_far, inside_entry(list, after, entry, part)))
  claim agree(now, exact_inside(list, after, entries + [entry], part))

  (earlier, more) =
    (exact_inside(list, after, entries, part), inside_entry(list, after, entry, part))
  fractions.sums_agree(so_far, more, earlier, more)
}

// An entry that contains none of the parts that are decided, or of its own, leaves them all right.
proof fn insides_stay(list: PartsList, after: [Usage], entries: [Entry], entry: Entry) {
  require entry.usage.quantity.value().top > 0
  require every each in entries + [entry] {
    content(list, after, entry.usage, each.usage.part).top == 0
      and agree(each.inside.value(), exact_inside(list, after, entries, each.usage.part))
  }

  claim every each in entries + [entry] {
    agree(each.inside.value(), exact_inside(list, after, entries + [entry], each.usage.part))
  } by {
    one_more_entry(
      list,
      after,
      entries,
      entry,
      each.usage.part,
      each.inside.value(),
      each.inside.value(),
    )
  }
}

proof fn ordered_is_exact(
  list: PartsList,
  before: [Usage],
  after: [Usage],
  entries: [Entry],
  part: Str,
) {
  require is_unit(list, after), is_order(list, before, after, entries)

  spec net = exact_net(before, after, part)
  spec inside = exact_inside(list, after, entries, part)
  claim inside.top >= 0 and inside.bottom > 0
  claim agree(ordered(entries, part), excess(net, inside))

  if entries.find_where(entry => entry.usage.part == part) is some(at) {
    found = entries[at]
    fractions.excesses_agree(found.net.value(), found.inside.value(), net, inside)
    fractions.agree_through(
      found.quantity.value(),
      excess(found.net.value(), found.inside.value()),
      excess(net, inside),
    )
  }
}

// What's still missing once `had` and `more` are counted makes up just what's needed.
proof fn shortfall_just_covers_need(
  had: Fraction,
  needed: Fraction,
  more: Fraction,
  missing: Fraction,
) {
  require had.bottom > 0, needed.bottom > 0, more.bottom > 0, more.top >= 0
  require agree(missing, excess(excess(needed, had), more))
  claim not is_less(sum(sum(had, more), missing), needed)
  claim missing.top == 0 or agree(sum(sum(had, more), missing), needed)
  claim not is_less(excess(needed, had), missing)
}

// If an amount makes up just what's needed, then any smaller one falls short.
proof fn less_falls_short(start: Fraction, enough: Fraction, less: Fraction, needed: Fraction) {
  require start.bottom > 0, enough.bottom > 0, less.bottom > 0
  require agree(sum(start, enough), needed), is_less(less, enough)
  claim is_less(sum(start, less), needed)
}
