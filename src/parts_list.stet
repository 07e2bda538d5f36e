// One product's parts list, for all of its serial numbers.
import ./outline
import ./quantity { Quantity }
import ./serial { SerialRange }

pub data Line {
  number: Int,  // the line of the file where its row begins
  level: Int,
  part: Text,
  quantity: Quantity,  // for one of the part that it belongs under
  serials: SerialRange,
  is_phantom: Bool,  // whether it's a grouping that exists only on paper
  is_whole: Bool,    // whether it's bought ready-made, with everything beneath it
}

// Every total is for exactly one instrument. Only the first line can be the instrument itself, and
// there's one of it.
pub spec fn is_one_instrument(lines: [Line]) -> Bool {
  every at, line in lines {
    line.level > 0 or (at == 0 and line.quantity.value().top == line.quantity.value().bottom)
  }
}

pub type PartsList {
  pub readonly lines: List<Line>,
  pub readonly parents: List<Size?>,
  pub readonly ends: List<Size>,  // just past the last line beneath each line
}
  claim @parents.size == @lines.size
  claim outline.are_parents(@lines.map(line => line.level), @parents)
  claim outline.are_ends(@lines.map(line => line.level), @ends)
  claim is_one_instrument(@lines)

pub fn PartsList.new(take lines: List<Line>) -> PartsList {
  proved require is_one_instrument(lines)
  claim identical(result.lines, lines)

  levels = lines.map(line => line.level)
  PartsList { lines, parents: outline.find_parents(levels), ends: outline.find_ends(levels) }
}
