// Works out which rows a system needs to stay whole. That takes in any staff that wasn't found,
// such as a drum's one line, if a left-hand line joins it to the others.

import ./band { Band, Position, Rows }
import ./gap { Gap }
import ./hidden_line { is_joined_under }
import ./left_line { is_joined_across }
import ./outline { Outline }
import ./staff { min_length, nearest, nearest_black_row, row_leeway }
import ./trail { Direction, lean_rows }

// Returns the rows from a system's highest staff to its lowest, in a strip that has the rows
// `strip`.
pub fn system_rows(system: [Outline], strip: Rows, ink: Band, border: Band) -> Rows {
  proved require every staff in system { staff.tops.size == system[0].tops.size }

  claim every staff in system, x: Int, y: Int {
    if staff.covers(x, y) { result.has(y) }
  }

  leftmost = system.min_by(staff => staff.left) else return Rows { top: 0, bottom: 0 }
  var top = leftmost.tops[leftmost.left], bottom = top
  for staff in system {
    for x in staff.left..=staff.right {
      top = min(top, staff.tops[x])
      bottom = max(bottom, staff.bottoms[x])
    }
  }

  // The line may pass a short staff on its way.
  (first, last) = (system[0], system[system.size - 1])
  for staff in [first, leftmost] {
    for end in staff.left_ends {
      start = first.rows_at(end, staff).0
      if farthest_joined(staff, end, start, :up, strip, ink, border) is some(y) {
        top = min(top, max(y, strip.top))
      }
    }
  }

  for staff in [last, leftmost] {
    for end in staff.left_ends {
      start = last.rows_at(end, staff).1
      if farthest_joined(staff, end, start, :down, strip, ink, border) is some(y) {
        bottom = max(bottom, min(y + 1, strip.bottom))
      }
    }
  }

  Rows { top, bottom }
}

// Follows the staff's left-hand line up or down from row `start`, from one staff line to the next.
// Returns a row in which the last that it joins has ink.
fn farthest_joined(
  staff: Outline,
  end: Size,
  start: Position,
  direction: Direction,
  strip: Rows,
  ink: Band,
  border: Band,
) -> Int? {
  require end < staff.tops.size

  var previous = start, farthest: Int? = none
  for distance in 1..=if direction is :up { start - strip.top } else { strip.bottom - start } {
    y = if direction is :up { start - distance } else { start + distance }
    if (y - previous).abs() < staff.space() { continue }  // That would be the same line again.
    inked_row = staff_line_at(staff, end, y, ink, border) else continue
    width = staff.tops.size
    gap = Gap {
      tops: List.filled(width, min(previous, y)),
      bottoms: List.filled(width, max(previous, y)),
    }

    if not (is_joined_across(gap, staff, ink) or is_joined_under(border, gap, staff, ink)) { break }
    previous = y
    farthest = inked_row
  }

  farthest
}

// Looks for a line that begins in row y, level with the staff's left end, and runs parallel to it.
// Returns a row in which it has ink, if three quarters of it is there.
pub fn staff_line_at(staff: Outline, end: Size, y: Position, layer: Band, border: Band) -> Int? {
  require end < staff.tops.size

  drop = y - staff.tops[end]
  space = F64(staff.space())
  (length, reach) = (nearest(min_length * space), row_leeway(space))
  var inked = 0, missing = 0
  for x in max(end + staff.lean * drop / lean_rows, 0)..staff.tops.size {
    expected = staff.tops[x] + drop
    if border.is_black(x, expected) { continue }
    if nearest_black_row(layer, x, expected, reach) is some(row) {
      inked += 1
      if 4 * inked >= 3 * length { return row }
    } else {
      missing += 1
      if 4 * missing > length { break }
    }
  }

  none
}
