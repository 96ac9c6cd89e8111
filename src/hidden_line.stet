// Looks for a left-hand line that the border may hide, in whole or in part.

import ./band { Band, Position }
import ./grid { Gap }
import ./left_line { Area, has_line, margin }
import ./outline { Outline }
import ./trail { lean_rows }

// Says whether a line would join the staff across the gap, if it ran on under the border.
pub fn is_joined_under(border: Band, gap: Gap, staff: Outline, ink: Band) -> Bool {
  proved require gap.is_open() and gap.tops.size == staff.tops.size

  staff.left_ends.any(end => {
    var cover = cover_at(border, gap, staff, end) else return false
    cover.ink.add(ink)
    has_line(cover.ink, cover.area)
  })
}

// Puts back any border that could hide a line, if something in the gap runs into it. That may be a
// staff that wasn't recognized.
pub fn restore_lines(edit ink: Band, border: Band, gap: Gap, staff: Outline) {
  proved require gap.is_open() and gap.tops.size == staff.tops.size

  for end in staff.left_ends {
    cover = cover_at(border, gap, staff, end) else continue
    if not ink.pixels_touching(cover.ink).is_empty() { ink.add(cover.ink) }
  }
}

// The border in a gap that could hide a line, and the area that such a line would run through.
data Cover { ink: Band, area: Area }

// Returns none if the border can't be hiding anything at this one of the staff's left ends.
fn cover_at(border: Band, gap: Gap, staff: Outline, end: Size) -> Cover? {
  require end < staff.tops.size == gap.tops.size and gap.tops[end] <= gap.bottoms[end]

  // Curl makes a staff's lean a poor guide far from it, and could aim it at a border that's clear.
  (is_reached, is_beside) = (reaches(border, staff, end), lies_beside(gap, staff, end))
  if not (is_reached or is_beside) { return none }

  // If the border reaches the staff, its real end could be anywhere under that. On ruled paper, its
  // line could be anywhere in its first third.
  is_end_hidden = is_reached and is_beside
  Area { left, right, top, bottom } = margin(staff, end, gap)
  limit = min(max(right, (2 * staff.left + staff.right) / 3), gap.tops.size)

  var ink = Band.blank(gap.tops.size, top, bottom), last_column = -1
  for y in top..bottom {
    // A border that's a space clear hides nothing, and the last quarter allows for measuring that.
    first = if is_end_hidden { 0 } else { max(column_outside(staff, end, y, quarters: 3), 0) }
    for x in border.black_columns(y, min(first, limit), limit) {
      ink.blacken(x, y)
      last_column = max(last_column, x)
    }
  }

  if last_column < 0 and not is_end_hidden { return none }
  outer = if is_end_hidden { min(left, 0) } else { left }
  Cover { ink, area: Area { left: outer, right: max(right, last_column + 1), top, bottom } }
}

// Says whether the gap is right above or below the staff, with no room for another between them.
fn lies_beside(gap: Gap, staff: Outline, end: Size) -> Bool {
  require end < staff.tops.size == gap.tops.size

  max(gap.tops[end] - staff.bottoms[end], staff.tops[end] - gap.bottoms[end]) <= staff.span
}

// Says whether the border comes within a quarter of a space of the ends of the staff's inner lines.
// A bracket that touches the border becomes part of it, but stands farther off than that.
fn reaches(border: Band, staff: Outline, end: Size) -> Bool {
  require end < staff.tops.size

  space = staff.space()
  for y in staff.tops[end] + space..staff.bottoms[end] - space {
    first = column_outside(staff, end, y, quarters: 1)
    for x in first..=first + space {
      if border.is_black(x, y) { return true }
    }
  }

  false
}

// Returns the column of row y that's some quarters of a space outside an upright line through the
// staff's end.
fn column_outside(staff: Outline, end: Size, y: Position, quarters: u8) -> Int {
  require end < staff.tops.size and quarters <= 4

  middle = (staff.tops[end] + staff.bottoms[end]) / 2
  end + (staff.lean * (y - middle) - staff.span * (lean_rows / 16) * quarters).floor_div(lean_rows)
}
