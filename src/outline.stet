// Turns flat lines with level numbers into a tree.

// Whether line `above` is the nearest one before `line` that has a lower level.
pub spec fn is_parent(levels: [Int], above: Int, line: Int) -> Bool {
  0 <= above < line < levels.size
    and levels[above] < levels[line]
    and every between in above + 1..line { levels[between] >= levels[line] }
}

// Whether no line before `line` has a lower level.
pub spec fn is_top(levels: [Int], line: Int) -> Bool {
  0 <= line < levels.size and every before in 0..line { levels[before] >= levels[line] }
}

pub spec fn are_parents(levels: [Int], parents: [Size?]) -> Bool {
  every line, parent in parents {
    if parent is some(above) { is_parent(levels, above, line) } else { is_top(levels, line) }
  }
}

// Returns the position of the line that each line belongs under, or none for one at the top.
pub fn find_parents(levels: [Int]) -> List<Size?> {
  claim result.size == levels.size and are_parents(levels, result)

  var parents = List<Size?>()
  for line, level in levels {
    invariant parents.size == line and are_parents(levels, parents)

    // Climbing from the previous line passes over each finished branch once, so this is linear.
    var candidate: Size? = Size.of(line - 1)
    while candidate is some(above) and levels[above] >= level {
      invariant if candidate is some(at) { at < line }
      invariant every between in (candidate else -1) + 1..line { levels[between] >= level }

      candidate = parents[above]
    }

    parents.push(candidate)
  }

  parents
}

expect find_parents([]).is_empty()
expect find_parents([1, 2, 3, 3, 2, 1, 2]) == [none, 0, 1, 1, 0, none, 5]
expect find_parents([0, 1, 2, 3, 1]) == [none, 0, 1, 2, 0]

// Whether `end` is the first position after `line` that isn't beneath it.
pub spec fn is_end(levels: [Int], line: Int, end: Int) -> Bool {
  0 <= line < end <= levels.size
    and (end == levels.size or levels[end] <= levels[line])
    and every between in line + 1..end { levels[between] > levels[line] }
}

pub spec fn are_ends(levels: [Int], ends: [Size]) -> Bool {
  ends.size == levels.size and every line, end in ends { is_end(levels, line, end) }
}

// Returns the position just past the last line beneath each line.
pub fn find_ends(levels: [Int]) -> List<Size> {
  claim are_ends(levels, result)

  var ends: List<Size> = List.filled(levels.size, 0)
  for line in reverse 0..levels.size {
    // Every later line has its end, so each branch beneath this one does.
    invariant ends.size == levels.size
      and every done in line..levels.size { is_end(levels, done, ends[done]) }

    // Each step passes over a whole branch directly beneath the line, so this is linear too.
    var end = line + 1
    while end < levels.size and levels[end] > levels[line] {
      invariant line < end <= levels.size
      invariant every between in line + 1..end { levels[between] > levels[line] }

      end = ends[end]
    }

    ends[line] = end
  }

  ends
}

expect find_ends([]).is_empty()
expect find_ends([1, 2, 3, 3, 2, 1, 2]) == [5, 4, 3, 4, 5, 7, 7]
