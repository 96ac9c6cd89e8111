// Looks for a left-hand line that the border may hide, in whole or in part.

import ./band { Band, Pixel, Position, row_size }
import ./gap { Gap }
import ./left_line {
  Area, has_line, is_left_line, is_loose_across, is_steep, margin, runs_through, whites_on,
}
import ./outline { Outline }
import ./streak { first_third_end }
import ./trail { lean_rows }

// Says whether the staff has no left-hand line across a gap that's beside it, even if every pixel
// of the border could be part of one.
pub spec fn is_loose_under(border: Band, gap: Gap, staff: Outline, ink: Band) -> Bool {
  opaque

  every end in staff.left_ends, line: List<Int> {
    not is_hidden_line(line, border, gap, staff, end, ink)
  }
}

// A line is given as its column in each row of the gap. At least three quarters of it is music or
// border.
spec fn is_hidden_line(
  line: [Int],
  border: Band,
  gap: Gap,
  staff: Outline,
  end: Int,
  ink: Band,
) -> Bool {
  0 <= end < staff.tops.size == gap.tops.size
    and is_next_to(gap, staff, end)
    and line.size == gap.bottoms[end] - gap.tops[end]
    and is_steep(line)
    and every at, x in line {
      x < gap.tops.size and may_hold_line(x, gap.tops[end] + at, border, staff, end)
    }
    and 4 * bare_on(line, ink, border, gap.tops[end], line.size) <= line.size
}

// The gap is no farther from the staff than the staff is tall.
spec fn is_next_to(gap: Gap, staff: Outline, end: Int) -> Bool {
  0 <= end < staff.tops.size == gap.tops.size
    and gap.tops[end] <= staff.bottoms[end] + staff.span
    and gap.bottoms[end] >= staff.tops[end] - staff.span
}

// The line is from three quarters of a space outside the staff's end to a space inside. If the
// border reaches that end, it can be anywhere farther out too.
spec fn may_hold_line(x: Int, y: Int, border: Band, staff: Outline, end: Int) -> Bool {
  is_within(x, y, staff, end, -3, 4)
    or (is_reached(border, staff, end) and x >= 0 and inward(x, y, staff, end) <= 0)
}

// The border is within a quarter of a space of the staff's end, in the rows of its inner lines.
spec fn is_reached(border: Band, staff: Outline, end: Int) -> Bool {
  0 <= end < staff.tops.size and any pixel: Pixel {
    border.has(pixel.x, pixel.y)
      and staff.tops[end] + staff.space() <= pixel.y < staff.bottoms[end] - staff.space()
      and is_within(pixel.x, pixel.y, staff, end, -1, 1)
  }
}

// The limits are in quarters of a space.
spec fn is_within(x: Int, y: Int, staff: Outline, end: Int, outer: Int, inner: Int) -> Bool {
  outer * staff.span * lean_rows <= 16 * inward(x, y, staff, end) <= inner * staff.span * lean_rows
}

// Returns how far a pixel is inside an upright line through the staff's end, times `lean_rows`.
spec fn inward(x: Int, y: Int, staff: Outline, end: Int) -> Int {
  if not (0 <= end < staff.tops.size) { return 0 }
  (x - end) * lean_rows - staff.lean * (y - (staff.tops[end] + staff.bottoms[end]) / 2)
}

// Counts the pixels that are neither music nor border, in the first `length` rows of a line.
spec fn bare_on(line: [Int], ink: Band, border: Band, top: Int, length: Int) -> Int {
  if not (0 < length <= line.size) { return 0 }
  (x, y) = (line[length - 1], top + length - 1)
  bare_on(line, ink, border, top, length - 1) + Int(not (ink.has(x, y) or border.has(x, y)))
}

// Says whether a line would join the staff across the gap, if it ran on under the border. Where the
// border hides nothing, that's left to is_joined_across.
pub fn is_joined_under(border: Band, gap: Gap, staff: Outline, ink: Band) -> Bool {
  proved require gap.is_open() and gap.tops.size == staff.tops.size

  claim if not result and is_loose_across(gap, staff, ink) {
    is_loose_under(border, gap, staff, ink)
  }

  staff.left_ends.any(end => has_line_under(border, gap, staff, end, ink))
}

fn has_line_under(border: Band, gap: Gap, staff: Outline, end: Size, ink: Band) -> Bool {
  require end < staff.tops.size == gap.tops.size and gap.tops[end] <= gap.bottoms[end]

  claim every line: List<Int> {
    if is_hidden_line(line, border, gap, staff, end, ink) {
      result or is_left_line(line, gap.tops[end], ink, staff, end)
    }
  }

  var cover = cover_at(border, gap, staff, end) else return false

  cover.ink.add(ink)
  prove every line: List<Int> {
    if is_hidden_line(line, border, gap, staff, end, ink) {
      runs_through(line, cover.area)
        and 4 * whites_on(line, cover.ink, cover.area.top, line.size) <= line.size
    }
  }

  has_line(cover.ink, cover.area)
}

// Puts back any border that could hide a line, if something in the gap runs into it. That may be a
// staff that wasn't recognized.
pub fn restore_lines(edit print: Band, border: Band, gap: Gap, staff: Outline) {
  proved require gap.is_open()
    and gap.tops.size == staff.tops.size
    and print.is_within(gap.tops.size)

  claim print.is_within(gap.tops.size)

  for end in staff.left_ends {
    cover = cover_at(border, gap, staff, end) else continue
    if cover.ink.is_touching(print) { print.add(cover.ink) }
  }
}

// The border in a gap that could hide a line, and the area that such a line would run through.
data Cover { ink: Band, area: Area }

// Returns none if the border can't be hiding anything at this one of the staff's left ends.
fn cover_at(border: Band, gap: Gap, staff: Outline, end: Size) -> Cover? {
  require end < staff.tops.size == gap.tops.size and gap.tops[end] <= gap.bottoms[end]

  claim if result is some(cover) {
    cover.area.top == cover.ink.top == gap.tops[end]
      and cover.area.bottom == cover.ink.bottom() == gap.bottoms[end]
      and cover.ink.has_rows_of(row_size(gap.tops.size))
      and cover.ink.is_within(gap.tops.size)
  }

  // It has every place where a line could be, and all the border there.
  claim every y in gap.tops[end]..gap.bottoms[end], x: Int {
    if is_next_to(gap, staff, end)
        and x < gap.tops.size
        and may_hold_line(x, y, border, staff, end) {
      if result is some(cover) {
        cover.area.left <= x < cover.area.right and (cover.ink.has(x, y) or not border.has(x, y))
      } else {
        is_within(x, y, staff, end, -3, 4) and not border.has(x, y)
      }
    }
  }

  // Curl makes a staff's lean a poor guide far from it, and could aim it at a border that's clear.
  (is_at_border, is_beside) = (reaches(border, staff, end), lies_beside(gap, staff, end))
  if not (is_at_border or is_beside) { return none }

  // If the border reaches the staff, its real end could be anywhere under that. On ruled paper, its
  // line could be anywhere in its first third.
  is_end_hidden = is_at_border and is_beside
  Area { left, right, top, bottom } = margin(staff, end, gap)
  limit = min(max(right, first_third_end(staff.left, staff.right)), gap.tops.size)

  var ink = Band.blank(gap.tops.size, top, bottom), last_column = -1
  for y in top..bottom {
    invariant ink.top == top and ink.bottom() == bottom and ink.has_rows_of(row_size(gap.tops.size))
    invariant ink.is_within(gap.tops.size) and -1 <= last_column < limit
    invariant every done in top..y, x: Int {
      if border.has(x, done)
          and x < limit
          and (is_end_hidden or 16 * inward(x, done, staff, end) >= -3 * staff.span * lean_rows) {
        ink.has(x, done) and x <= last_column
      }
    }

    // A border that's a space clear hides nothing, and the last quarter allows for measuring that.
    first = if is_end_hidden { 0 } else { max(column_outside(staff, end, y, quarters: 3), 0) }

    columns = border.black_columns(y, min(first, limit), limit)
    blacken_all(edit ink, columns, y)
    if columns.max() is some(x) { last_column = max(last_column, x) }
  }

  if last_column < 0 and not is_end_hidden { return none }
  outer = if is_end_hidden { min(left, 0) } else { left }
  Cover { ink, area: Area { left: outer, right: max(right, last_column + 1), top, bottom } }
}

fn blacken_all(edit ink: Band, columns: [Int], y: Int) {
  require ink.top <= y < ink.bottom()

  claim ink.top == old ink.top and ink.rows.size == old ink.rows.size
  claim every size: Int {
    if (old ink).has_rows_of(size) {
      ink.has_rows_of(size) and every x in columns {
        if 0 <= x < 8 * size { ink.has(x, y) }
      }
    }
  }

  claim every x: Int, row: Int {
    if row != y or not columns.has(x) { ink.has(x, row) == (old ink).has(x, row) }
  }

  for x in columns { ink.blacken(x, y) }
}

// Says whether the gap is right above or below the staff, with no room for another between them.
fn lies_beside(gap: Gap, staff: Outline, end: Size) -> Bool {
  require end < staff.tops.size == gap.tops.size

  max(gap.tops[end] - staff.bottoms[end], staff.tops[end] - gap.bottoms[end]) <= staff.span
}

// Says whether the border comes within a quarter of a space of the ends of the staff's inner lines.
// A bracket that touches the border becomes part of it, but stands farther off than that.
fn reaches(border: Band, staff: Outline, end: Size) -> Bool {
  require end < staff.tops.size

  claim result or not is_reached(border, staff, end)

  space = staff.space()
  for y in staff.tops[end] + space..staff.bottoms[end] - space {
    invariant every pixel: Pixel {
      if staff.tops[end] + space <= pixel.y < y and is_within(pixel.x, pixel.y, staff, end, -1, 1) {
        not border.has(pixel.x, pixel.y)
      }
    }

    first = column_outside(staff, end, y, quarters: 1)

    for x in first..first + space + 1 {
      if border.is_black(x, y) { return true }
    }
  }

  false
}

// Returns the column of row y that's some quarters of a space outside an upright line through the
// staff's end.
fn column_outside(staff: Outline, end: Size, y: Position, quarters: u8) -> Int {
  require end < staff.tops.size and quarters <= 4

  middle = (staff.tops[end] + staff.bottoms[end]) / 2
  end + (staff.lean * (y - middle) - staff.span * (lean_rows / 16) * quarters).floor_div(lean_rows)
}
