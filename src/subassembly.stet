// Narrows a comparison to what's beneath one subassembly, in all of its copies and at any depth.
import ./build { Usage, is_beneath }
import ./compare { Change }
import ./parts_list { PartsList }
import ./tally { total }

// Whether any real line above this one has the holder's part number.
pub spec fn is_under(list: PartsList, line: Int, holder: Str) -> Bool {
  any at, above in list.lines {
    is_beneath(list, line, at) and above.part == holder and not above.is_phantom
  }
}

pub spec fn under(list: PartsList, unit: [Usage], holder: Str) -> [Usage] {
  unit.filter(usage => is_under(list, usage.line, holder))
}

// Says for each line of the list whether it's under the holder.
fn mark_lines(list: PartsList, holder: Str) -> List<Bool> {
  claim result.size == list.lines.size
  claim every at, is_marked in result { is_marked == is_under(list, at, holder) }

  var marks = List<Bool>(), end = 0
  for at, line in list.lines {
    marks.push(at < end)

    // A copy that's inside another may end before it does.
    if line.part == holder and not line.is_phantom { end = max(end, list.ends[at]) }
  }

  marks
}

fn usages_under(list: PartsList, unit: [Usage], holder: Str) -> List<Usage> {
  claim identical(result, under(list, unit, holder))

  marks = mark_lines(list, holder)
  unit.filter(usage => marks[usage.line])
}

// What a subassembly gains may have moved in from elsewhere, and then it's nothing to buy. So no
// more of a part is extra than the whole unit gains. These usages are the part's, in whole units.
fn without_buying_moves(take change: Change, before: [Usage], after: [Usage]) -> Change {
  gain = total(after).excess_over(total(before))
  if change.extra.exceeds(gain) { change.extra = gain }
  change
}

// Returns the parts that differ under the holder, in the order of their part numbers.
pub fn compare_under(
  list: PartsList,
  before: [Usage],
  after: [Usage],
  holder: Str,
) -> List<Change> {
  had = before.group_by(usage => usage.part)
  needed = after.group_by(usage => usage.part)
  compare.compare(usages_under(list, before, holder), usages_under(list, after, holder)).map(
    change => without_buying_moves(
      change,
      had.get(change.part) else [],
      needed.get(change.part) else [],
    )
  )
}
