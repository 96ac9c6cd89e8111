// Looks for the line, bracket or brace that joins staves at their left.

import ./band { Band }
import ./staff { Staff, nearest }

// How many spaces the line may be outside or inside a staff's left end. That takes in a brace, and
// leaves out the clef.
const outer_reach = 2.5
const inner_reach = 1.0

// The columns from `left` up to `right`, in the rows from `top` up to `bottom`.
pub data Area { left: Int, right: Int, top: Int, bottom: Int } where left < right and top <= bottom

// Returns where a staff's left-hand line would be in some rows above or below it. It leans as far
// as the staff does.
pub fn area_beside(staff: Staff, top: Int, bottom: Int) -> Area {
  middle = staff.section(staff.left).middle
  at_top = F64(staff.left) - staff.slope() * (F64(top) - middle)
  at_bottom = F64(staff.left) - staff.slope() * (F64(bottom) - middle)
  left = nearest(min(at_top, at_bottom) - outer_reach * staff.space())
  right = nearest(max(at_top, at_bottom) + inner_reach * staff.space()) + 1
  Area { left, right, top, bottom }
}

// Says whether a line runs down through the area. It may wander by a pixel in each row, and since
// old print is worn, up to a quarter of it may be missing.
pub fn has_line(ink: Band, area: Area) -> Bool {
  // For each column, the fewest white pixels on any line that has come down to it.
  var whites = List.filled(area.right - area.left, 0)
  for y in area.top..area.bottom {
    whites = List.filled_by(whites.size, at => {
      fewest = min(whites[at], min(whites[max(at - 1, 0)], whites[min(at + 1, whites.size - 1)]))
      fewest + Int(not ink.is_black(area.left + at, y))
    })
  }

  whites.any(count => count <= (area.bottom - area.top) / 4)
}
