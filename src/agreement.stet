// Checks that all the lines of a needed part describe the same thing, since an order can only name
// the part.
import ./contents { Amounts, beneath, content, contents_of, has_contents }
import ./fractions { agree }
import ./parts_list { PartsList }
import ./shortage { Need, exact_net, has_all_lines }
import ./units { Usage, is_unit, of_part }

pub type Difference = contents | mark

// A line that differs from its part's first line. Both are positions in the list.
pub data Disagreement { line: Size, first_line: Size, difference: Difference }

pub fn Disagreement.message(self, list: PartsList) -> Text {
  (line, first) = (list.lines[@line], list.lines[@first_line])
  what = match @difference {
    :contents => "different contents"
    :mark => "different marks under 'whole'"
  }

  "line {line.number}: {line.part} has {what} here and on line {first.number}, so it can't be ordered"
}

pub spec fn have_same_contents(list: PartsList, after: [Usage], one: Usage, other: Usage) -> Bool {
  every part: Text {
    agree(content(list, after, one, part), content(list, after, other, part))
  }
}

pub spec fn agrees_with(list: PartsList, after: [Usage], usage: Usage, first: Usage) -> Bool {
  have_same_contents(list, after, usage, first)
    and (beneath(list, after, first).size == 0
      or list.lines.get(usage.line)?.is_whole == list.lines.get(first.line)?.is_whole)
}

pub spec fn is_unlike_first(list: PartsList, after: [Usage], usage: Usage) -> Bool {
  of_part(after, usage.part).first() is some(first) and not agrees_with(list, after, usage, first)
}

// Only the lines of a part with a positive net have to agree.
pub spec fn disagrees(list: PartsList, before: [Usage], after: [Usage], usage: Usage) -> Bool {
  exact_net(before, after, usage.part).top > 0 and is_unlike_first(list, after, usage)
}

fn find_difference(
  list: PartsList,
  after: [Usage],
  usage: Usage,
  first: Usage,
  expected: Amounts,
) -> Difference? {
  proved require is_unit(list, after), after.has(usage), after.has(first)
  proved require every part: Text {
    agree(expected.value(part), content(list, after, first, part))
  }

  claim (result is none) == agrees_with(list, after, usage, first)

  if not contents_of(list, after, usage).equals(expected) { return :contents }
  marks_differ = list.lines[usage.line].is_whole != list.lines[first.line].is_whole
  if marks_differ and has_contents(list, after, first) { :mark } else { none }
}

fn first_disagreement(list: PartsList, after: [Usage], need: Need) -> Disagreement? {
  spec part = need.last_usage().part
  proved require is_unit(list, after), has_all_lines(need, after)
  claim if result is some(found) {
    any usage in after {
      usage.line == found.line and usage.part == part and is_unlike_first(list, after, usage)
    }
  }

  claim every usage in after {
    if usage.part == part and is_unlike_first(list, after, usage) {
      result is some(found) and found.line <= usage.line
    }
  }

  prove is_unit(list, need.usages)
  prove every usage in after { usage.part != part or need.usages.has(usage) }

  // Contents take time to add up, and a part with one line has nothing to disagree with.
  if need.usages.size == 1 { return none }

  first = need.usages[0]
  expected = contents_of(list, after, first)
  for at in 1..need.usages.size {
    invariant every done in 0..at { agrees_with(list, after, need.usages[done], first) }

    usage = need.usages[at]
    if find_difference(list, after, usage, first, expected) is some(difference) {
      return Disagreement { line: usage.line, first_line: first.line, difference }
    }
  }

  none
}

spec fn is_at_fault(list: PartsList, after: [Usage], needs: [Need], usage: Usage) -> Bool {
  is_unlike_first(list, after, usage) and any need in needs { need.last_usage().part == usage.part }
}

pub fn refuse_disagreements(list: PartsList, after: [Usage], needs: [Need]) {
  proved require is_unit(list, after)
  proved require every need in needs { has_all_lines(need, after) }

  claim if succeeds {
    every usage in after { not is_at_fault(list, after, needs, usage) }
  }

  claim if fails Disagreement { line, .. } {
    (any usage in after {
      usage.line == line and is_at_fault(list, after, needs, usage)
    })
      and every usage in after {
        usage.line >= line or not is_at_fault(list, after, needs, usage)
      }
  }

  var earliest: Disagreement? = none
  for at, need in needs {
    // What's been found is at fault, and no line of the needs so far is at fault before it.
    invariant if earliest is some(found) {
      any usage in after {
        usage.line == found.line and is_at_fault(list, after, needs, usage)
      }
    }

    invariant every usage in after {
      if is_at_fault(list, after, needs[..at], usage) {
        earliest is some(found) and found.line <= usage.line
      }
    }

    next = first_disagreement(list, after, need) else continue
    if earliest is some(found) and found.line < next.line { continue }
    earliest = next
  }

  if earliest is some(found) { fail found }
}
