// Narrows a comparison to what's beneath one subassembly, in all of its copies and at any depth.
import ./build { Usage, is_beneath }
import ./parts_list { PartsList }

// Whether any real line above this one has the holder's part number.
pub spec fn is_under(list: PartsList, line: Int, holder: Str) -> Bool {
  any at, above in list.lines {
    is_beneath(list, line, at) and above.part == holder and not above.is_phantom
  }
}

pub spec fn under(list: PartsList, unit: [Usage], holder: Str) -> [Usage] {
  unit.filter(usage => is_under(list, usage.line, holder))
}

// Says for each line of the list whether it's under the holder.
fn mark_lines(list: PartsList, holder: Str) -> List<Bool> {
  claim result.size == list.lines.size
  claim every at, is_marked in result { is_marked == is_under(list, at, holder) }

  var marks = List<Bool>(), end = 0
  for at, line in list.lines {
    marks.push(at < end)

    // A copy that's inside another may end before it does.
    if line.part == holder and not line.is_phantom { end = max(end, list.ends[at]) }
  }

  marks
}

fn usages_under(list: PartsList, unit: [Usage], holder: Str) -> List<Usage> {
  claim identical(result, under(list, unit, holder))

  marks = mark_lines(list, holder)
  unit.filter(usage => marks[usage.line])
}
