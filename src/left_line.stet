// Looks for the line, bracket or brace that joins staves at their left.

import ./band { Band }
import ./staff { Staff, nearest }

// How many spaces the line may be outside or inside a staff's left end. That takes in a brace, and
// leaves out the clef.
const outer_reach = 2.5
const inner_reach = 1.0

// The columns from `left` up to `right`, in the rows from `top` up to `bottom`.
pub data Area { left: Int, right: Int, top: Int, bottom: Int } where left < right and top <= bottom

// Returns where a staff's left-hand line would be in some rows above or below it. It leans as far
// as the staff does.
pub fn area_beside(staff: Staff, top: Int, bottom: Int) -> Area {
  middle = staff.section(staff.left).middle
  at_top = F64(staff.left) - staff.slope() * (F64(top) - middle)
  at_bottom = F64(staff.left) - staff.slope() * (F64(bottom) - middle)
  left = nearest(min(at_top, at_bottom) - outer_reach * staff.space())
  right = nearest(max(at_top, at_bottom) + inner_reach * staff.space()) + 1
  Area { left, right, top, bottom }
}

// Says whether a line runs down through the area. It may wander by a pixel in each row, and since
// old print is worn, up to a quarter of it may be missing.
pub fn has_line(ink: Band, area: Area) -> Bool {
  var whites = List.filled(area.right - area.left, 0)
  for y in area.top..area.bottom { whites = lengthened(whites, ink, area.left, y) }
  whites.any(count => count <= (area.bottom - area.top) / 4)
}

pub type Edge = top | bottom

// Returns how many rows a line runs into the area from one edge, before it has too many white
// pixels.
pub fn line_length(ink: Band, area: Area, from: Edge, max_whites: Int) -> Int {
  var whites = List.filled(area.right - area.left, 0)
  for length in 0..area.bottom - area.top {
    y = if from is :top { area.top + length } else { area.bottom - 1 - length }
    whites = lengthened(whites, ink, area.left, y)
    if whites.all(count => count > max_whites) { return length }
  }

  area.bottom - area.top
}

// For each column from `left` on, `whites` has the fewest white pixels of any line that ends there.
// Returns the same for lines that go on into row y.
fn lengthened(whites: [Int], ink: Band, left: Int, y: Int) -> List<Int> {
  List.filled_by(whites.size, at => {
    fewest = min(whites[at], min(whites[max(at - 1, 0)], whites[min(at + 1, whites.size - 1)]))
    fewest + Int(not ink.is_black(left + at, y))
  })
}
