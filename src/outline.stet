// Turns flat lines with level numbers into a tree.

// Whether line `above` is the nearest one before `line` that has a lower level.
pub spec fn is_parent(levels: [Int], above: Int, line: Int) -> Bool {
  0 <= above < line < levels.size
    and levels[above] < levels[line]
    and every between in above + 1..line { levels[between] >= levels[line] }
}

// Whether no line before `line` has a lower level.
pub spec fn is_top(levels: [Int], line: Int) -> Bool {
  0 <= line < levels.size and every before in 0..line { levels[before] >= levels[line] }
}

pub spec fn are_parents(levels: [Int], parents: [Size?]) -> Bool {
  every line, parent in parents {
    if parent is some(above) { is_parent(levels, above, line) } else { is_top(levels, line) }
  }
}

// Returns the position of the line that each line belongs under, or none for one at the top.
pub fn find_parents(levels: [Int]) -> List<Size?> {
  claim result.size == levels.size and are_parents(levels, result)

  var parents = List<Size?>()
  for line, level in levels {
    invariant parents.size == line and are_parents(levels, parents)

    // Climbing from the previous line passes over each finished branch once, so this is linear.
    var candidate: Size? = Size.of(line - 1)
    while candidate is some(above) and levels[above] >= level {
      invariant if candidate is some(at) { at < line }
      invariant every between in (candidate else -1) + 1..line { levels[between] >= level }

      candidate = parents[above]
    }

    parents.push(candidate)
  }

  parents
}

expect find_parents([]).is_empty()
expect find_parents([1, 2, 3, 3, 2, 1, 2]) == [none, 0, 1, 1, 0, none, 5]
expect find_parents([0, 1, 2, 3, 1]) == [none, 0, 1, 2, 0]
