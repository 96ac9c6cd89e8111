// Looks for the line, bracket or brace that joins staves at their left.

import ./band { Band }
import ./outline { Outline, lean_rows }

// The columns from `left` up to `right`, in the rows from `top` up to `bottom`.
pub data Area { left: Int, right: Int, top: Int, bottom: Int } where left < right and top <= bottom

// Returns where a staff's left-hand line would be in some rows above or below it. That's from 2.5
// spaces outside column `end` to 1 space inside, which takes in a brace and leaves out the clef. It
// leans as far as the staff does.
pub fn area_beside(staff: Outline, end: Size, top: Int, bottom: Int) -> Area {
  middle = (staff.tops[end] + staff.bottoms[end]) / 2

  // These are all in columns, times `lean_rows`.
  (at_top, at_bottom) = (staff.lean * (top - middle), staff.lean * (bottom - middle))
  space = staff.span * lean_rows / 4
  (outer, inner) = (min(at_top, at_bottom) - 5 * space / 2, max(at_top, at_bottom) + space)

  left = end + outer.floor_div(lean_rows)
  right = end + inner.ceil_div(lean_rows) + 1
  Area { left, right, top, bottom }
}

// Says whether a line runs down through the area. It may wander by a pixel in each row, and since
// old print is worn, up to a quarter of it may be missing.
pub fn has_line(ink: Band, area: Area) -> Bool {
  // No such line is ever missed.
  claim every line: List<Int> {
    if runs_through(line, area) and 4 * whites_on(line, ink, area.top, line.size) <= line.size {
      result
    }
  }

  var whites = List.filled(area.right - area.left, 0)
  for y in area.top..area.bottom {
    invariant whites.size == area.right - area.left
    invariant every line: List<Int> {
      if runs_through(line, area) {
        at = if y == area.top { 0 } else { line[y - area.top - 1] - area.left }
        whites[at] <= whites_on(line, ink, area.top, y - area.top)
      }
    }

    invariant if y == area.top {
      every count in whites { count == 0 }
    }

    whites = lengthened(whites, ink, area.left, y)
  }

  whites.any(count => count <= (area.bottom - area.top) / 4)
}

// A line is given as its column in each of the area's rows.
spec fn runs_through(line: [Int], area: Area) -> Bool {
  line.size == area.bottom - area.top
    and every x in line { area.left <= x < area.right }
    and every at in 1..line.size { -1 <= line[at] - line[at - 1] <= 1 }
}

// Counts the white pixels in the first `length` rows of a line that starts in row `top`.
spec fn whites_on(line: [Int], ink: Band, top: Int, length: Int) -> Int {
  if not (0 < length <= line.size) { return 0 }
  whites_on(line, ink, top, length - 1) + Int(not ink.has(line[length - 1], top + length - 1))
}

pub type Edge = top | bottom

// Returns how many rows a line runs into the area from one edge, before it has too many white
// pixels.
pub fn line_length(ink: Band, area: Area, from: Edge, max_whites: Int) -> Int {
  var whites = List.filled(area.right - area.left, 0)
  for length in 0..area.bottom - area.top {
    y = if from is :top { area.top + length } else { area.bottom - 1 - length }
    whites = lengthened(whites, ink, area.left, y)
    if whites.all(count => count > max_whites) { return length }
  }

  area.bottom - area.top
}

// For each column from `left` on, `whites` has the fewest white pixels of any line that ends there.
// Returns the same for lines that go on into row y.
fn lengthened(whites: [Int], ink: Band, left: Int, y: Int) -> List<Int> {
  claim result.size == whites.size
  claim every at in 0..whites.size, from in 0..whites.size {
    if -1 <= at - from <= 1 { result[at] <= whites[from] + Int(not ink.has(left + at, y)) }
  }

  List.filled_by(whites.size, at => {
    fewest = min(whites[at], min(whites[max(at - 1, 0)], whites[min(at + 1, whites.size - 1)]))
    fewest + Int(not ink.is_black(left + at, y))
  })
}
