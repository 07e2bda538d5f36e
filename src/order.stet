// Works out what to get to turn one unit into another. All of the first unit's parts are reusable.
import ./build { Usage, is_unit }
import ./compare { of_part }
import ./contents { Amounts, contents_of, has_contents }
import ./fractions { Fraction, agree, excess }
import ./parts_list { PartsList }
import ./quantity { Quantity }
import ./tally { Group, exact_total, side_by_side, total }

// An order is printed in this sequence.
pub type Action = buy | build | included

pub data Entry {
  action: Action,
  usage: Usage,  // the part's last line in the second unit
  quantity: Quantity,
  net: Quantity,
  inside: Quantity,  // how much arrives within what's bought
}

pub type Difference = contents | mark

// A line that differs from its part's first line. Both are positions in the list.
pub data Disagreement { line: Size, first_line: Size, difference: Difference }

pub fn Disagreement.message(self, list: PartsList) -> Text {
  (line, first) = (list.lines[@line], list.lines[@first_line])
  what = match @difference {
    :contents => "different contents"
    :mark => "different marks under 'whole'"
  }

  "line {line.number}: {line.part} has {what} here and on line {first.number}, so it can't be ordered"
}

// How much more of a part the second unit needs.
pub spec fn exact_net(before: [Usage], after: [Usage], part: Str) -> Fraction {
  claim result.top >= 0 and result.bottom > 0

  excess(exact_total(of_part(after, part)), exact_total(of_part(before, part)))
}

// A part with a positive net, and its lines in the second unit.
data Need { net: Quantity, usages: List<Usage> } where usages.size > 0

fn Need.last_usage(self) -> read Usage { @usages[@usages.size - 1] }

spec fn is_need(need: Need, before: [Usage], after: [Usage]) -> Bool {
  part = need.last_usage().part
  identical(need.usages, of_part(after, part))
    and agree(need.net.value(), exact_net(before, after, part))
    and exact_net(before, after, part).top > 0
}

fn find_need(group: Group<Text>) -> Need? {
  spec exact = excess(exact_total(group.after), exact_total(group.before))
  claim (result is not none) == (exact.top > 0)
  claim if result is some(need) {
    identical(need.usages, group.after) and agree(need.net.value(), exact)
  }

  (had, needed) = (total(group.before), total(group.after))
  net = needed.excess_over(had)
  proof fractions.excesses_agree(
    needed.value(),
    had.value(),
    exact_total(group.after),
    exact_total(group.before),
  )
  proof fractions.agree_through(net.value(), excess(needed.value(), had.value()), exact)
  if net.is_zero() { none } else { Need { net, usages: group.after } }
}

// Every line of a subassembly has a line for each part inside it, so its last line is before
// theirs. In that order, each subassembly is decided before anything that it could bring.
fn find_needs(before: [Usage], after: [Usage]) -> List<Need> {
  claim every need in result { is_need(need, before, after) }
  claim every usage in after {
    exact_net(before, after, usage.part).top == 0
      or any need in result { need.last_usage().part == usage.part }
  }

  claim result.all_distinct(need => need.last_usage().part)
  claim every at, need in result {
    every earlier in 0..at { result[earlier].last_usage().line <= need.last_usage().line }
  }

  needs = side_by_side(before, after, usage => usage.part).filter_map(find_need)
  needs.sorted_by(need => need.last_usage().line)
}

fn first_disagreement(list: PartsList, after: [Usage], need: Need) -> Disagreement? {
  proved require is_unit(list, after), every usage in need.usages { after.has(usage) }

  // Contents take time to add up, and a part with one line has nothing to disagree with.
  if need.usages.size == 1 { return none }

  first = need.usages[0]
  expected = contents_of(list, after, first)
  for usage in need.usages[1..] {
    if not contents_of(list, after, usage).equals(expected) {
      return Disagreement { line: usage.line, first_line: first.line, difference: :contents }
    }

    if list.lines[usage.line].is_whole != list.lines[first.line].is_whole
        and has_contents(list, after, first) {
      return Disagreement { line: usage.line, first_line: first.line, difference: :mark }
    }
  }

  none
}

fn refuse_disagreements(list: PartsList, after: [Usage], needs: [Need]) {
  proved require is_unit(list, after)
  proved require every need in needs {
    every usage in need.usages { after.has(usage) }
  }

  disagreements = needs.filter_map(need => first_disagreement(list, after, need))
  if disagreements.min_by(each => each.line) is some(earliest) { fail earliest }
}

fn decide(list: PartsList, after: [Usage], need: Need, take inside: Quantity) -> Entry {
  proved require is_unit(list, after), after.has(need.last_usage())

  usage = need.last_usage()
  quantity = need.net.excess_over(inside)
  is_built = has_contents(list, after, usage) and not list.lines[usage.line].is_whole
  action: Action = if quantity.is_zero() { :included } else if is_built { :build } else { :buy }
  Entry { action, usage, quantity, net: need.net, inside }
}

// Returns an entry for each part that the second unit needs more of.
pub fn plan(list: PartsList, before: [Usage], after: [Usage]) -> List<Entry> {
  proved require is_unit(list, after)

  needs = find_needs(before, after)
  refuse_disagreements(list, after, needs)

  var entries = List<Entry>(), arriving = Amounts()
  for need in needs {
    entry = decide(list, after, need, arriving.get(need.last_usage().part))
    if entry.action is :buy {
      arriving.add_contents(list, after, entry.usage, entry.quantity)
    }

    entries.push(entry)
  }

  entries
}
