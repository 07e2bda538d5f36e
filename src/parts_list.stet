// One product's parts list, for all of its serial numbers.
import ./outline
import ./quantity { Quantity }
import ./serial { SerialRange }

pub data Line {
  level: Int,
  part: Text,
  quantity: Quantity,  // for one of the part that it belongs under
  serials: SerialRange,
  is_phantom: Bool,  // whether it's a grouping that exists only on paper
}

pub type PartsList { pub readonly lines: List<Line>, pub readonly parents: List<Size?> }
  claim @parents.size == @lines.size
  claim outline.are_parents(@lines.map(line => line.level), @parents)

pub fn PartsList.new(take lines: List<Line>) -> PartsList {
  claim identical(result.lines, lines)

  parents = outline.find_parents(lines.map(line => line.level))
  PartsList { lines, parents }
}
