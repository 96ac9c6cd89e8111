// Looks for the line, bracket or brace that joins staves in the margin at their left ends. A line
// that's anywhere else could be a streak, and is left to streak.stet.

import ./band { Band, Position }
import ./gap { Gap }
import ./outline { Outline }
import ./trail { Direction, Step, follow_upright, lean_rows, column_leeway }

// The columns from `left` up to `right`, in the rows from `top` up to `bottom`.
pub data Area { left: Int, right: Int, top: Position, bottom: Position }
  where -(1 << 54) <= left < right <= left + (1 << 54) and left <= 1 << 56 and top <= bottom

// A line is given as its column in each row, from row `top` down. It's a staff's left-hand line if
// it stays in the margin at column `end`, and at least three quarters of it is black.
pub spec fn is_left_line(line: [Int], top: Int, ink: Band, staff: Outline, end: Int) -> Bool {
  is_steep(line)
    and every at, x in line { is_in_margin(x, top + at, staff, end) }
    and 4 * whites_on(line, ink, top, line.size) <= line.size
}

// The margin is from 2.5 spaces outside to 1 space inside an upright line through the staff's end.
spec fn is_in_margin(x: Int, y: Int, staff: Outline, end: Int) -> Bool {
  if not (0 <= end < staff.tops.size) { return false }
  middle = (staff.tops[end] + staff.bottoms[end]) / 2
  inward = (x - end) * lean_rows - staff.lean * (y - middle)
  four_spaces = staff.span * lean_rows
  -5 * four_spaces <= 8 * inward <= 2 * four_spaces
}

// It moves at most a pixel sideways in each row.
pub spec fn is_steep(line: [Int]) -> Bool {
  every at in 1..line.size { -1 <= line[at] - line[at - 1] <= 1 }
}

// Says whether the staff has no left-hand line that runs from the top of the gap to its bottom.
pub spec fn is_loose_across(gap: Gap, staff: Outline, ink: Band) -> Bool {
  every end in staff.left_ends, line: List<Int> {
    if 0 <= end < gap.tops.size and line.size == gap.bottoms[end] - gap.tops[end] {
      not is_left_line(line, gap.tops[end], ink, staff, end)
    }
  }
}

// Says whether a line joins the staff to whatever is on the other side of the gap.
pub fn is_joined_across(gap: Gap, staff: Outline, ink: Band) -> Bool {
  proved require gap.is_open() and gap.tops.size == staff.tops.size

  claim result or is_loose_across(gap, staff, ink)

  staff.left_ends.any(end => has_line(ink, margin(staff, end, gap)))
}

// Fills in the breaks of any line that runs from the staff's margin into the gap.
pub fn mend_lines(edit print: Band, staff: Outline, gap: Gap, direction: Direction) {
  proved require gap.is_open()
    and gap.tops.size == staff.tops.size
    and print.is_within(gap.tops.size)

  claim print.is_within(gap.tops.size)

  space = staff.space()
  var steps = List<Step>()
  for end in staff.left_ends {
    area = margin(staff, end, gap)
    y = if direction is :down { area.top } else { area.bottom - 1 }
    for x in max(area.left, 0)..min(area.right, gap.tops.size) by column_leeway(space) {
      line = follow_upright(print, x, y, direction, rows: area.bottom - area.top, space, staff.lean)

      // Anything shorter may be a clef or a bar number, and leaves no room for another staff.
      if line.steps.count(step => step.sight is :clear) >= 3 * space { steps.extend(line.steps) }
    }
  }

  for step in steps {
    // A trail may run beside its line, and so off the page.
    if step.x < gap.tops.size { print.blacken(step.x, step.y) }
  }
}

// Returns the part of a gap that a line at one of a staff's left ends would run through.
pub fn margin(staff: Outline, end: Size, gap: Gap) -> Area {
  require end < staff.tops.size == gap.tops.size and gap.tops[end] <= gap.bottoms[end]

  area_beside(staff, end, gap.tops[end], gap.bottoms[end])
}

// Returns where a staff's left-hand line would be in some rows above or below it. That's from 2.5
// spaces outside column `end` to 1 space inside, which takes in a brace and leaves out the clef. It
// leans as far as the staff does.
pub fn area_beside(staff: Outline, end: Size, top: Position, bottom: Position) -> Area {
  require end < staff.tops.size and top <= bottom

  claim result.top == top and result.bottom == bottom
  claim every y in top..bottom, x: Int {
    if is_in_margin(x, y, staff, end) { result.left <= x < result.right }
  }

  middle = (staff.tops[end] + staff.bottoms[end]) / 2

  // These are all in columns, times `lean_rows`.
  (at_top, at_bottom) = (staff.lean * (top - middle), staff.lean * (bottom - middle))
  space = staff.span * lean_rows / 4
  (outer, inner) = (min(at_top, at_bottom) - 5 * space / 2, max(at_top, at_bottom) + space)

  left = end + outer.floor_div(lean_rows)
  right = end + inner.ceil_div(lean_rows) + 1
  Area { left, right, top, bottom }
}

// Says whether a line runs down through the area. It may wander by a pixel in each row, and since
// old print is worn, up to a quarter of it may be missing.
pub fn has_line(ink: Band, area: Area) -> Bool {
  // No such line is ever missed.
  claim every line: List<Int> {
    if runs_through(line, area) and 4 * whites_on(line, ink, area.top, line.size) <= line.size {
      result
    }
  }

  var whites = List.filled(area.right - area.left, 0)
  for y in area.top..area.bottom {
    invariant whites.size == area.right - area.left
      and every count in whites { count <= y - area.top }
    invariant every line: List<Int> {
      if runs_through(line, area) {
        at = if y == area.top { 0 } else { line[y - area.top - 1] - area.left }
        whites[at] <= whites_on(line, ink, area.top, y - area.top)
      }
    }

    whites = lengthened(whites, ink, area.left, y)
  }

  whites.any(count => count <= (area.bottom - area.top) / 4)
}

// A line is given as its column in each of the area's rows.
pub spec fn runs_through(line: [Int], area: Area) -> Bool {
  line.size == area.bottom - area.top
    and every x in line { area.left <= x < area.right }
    and is_steep(line)
}

// Counts the white pixels in the first `length` rows of a line that starts in row `top`.
pub spec fn whites_on(line: [Int], ink: Band, top: Int, length: Int) -> Int {
  if not (0 < length <= line.size) { return 0 }
  whites_on(line, ink, top, length - 1) + Int(not ink.has(line[length - 1], top + length - 1))
}

// Returns how many rows a line runs down from the area's top, or up from its bottom, before it has
// too many white pixels.
pub fn line_length(print: Band, area: Area, direction: Direction, max_whites: Int) -> Size {
  var whites = List.filled(area.right - area.left, 0)
  for length in 0..area.bottom - area.top {
    invariant every count in whites { count <= length }

    y = if direction is :down { area.top + length } else { area.bottom - 1 - length }
    whites = lengthened(whites, print, area.left, y)
    if whites.all(count => count > max_whites) { return length }
  }

  area.bottom - area.top
}

// For each column from `left` on, `whites` has the fewest white pixels of any line that ends there.
// Returns the same for lines that go on into row y.
fn lengthened(whites: [Int], layer: Band, left: Int, y: Int) -> List<Int> {
  proved require left <= 1 << 56 and every count in whites { count < Int.max_value() }

  claim every count in result {
    any before in whites { count <= before + 1 }
  }

  claim result.size == whites.size
  claim every at in 0..whites.size, from in 0..whites.size {
    if -1 <= at - from <= 1 {
      result[at] <= whites[from] + Int(not layer.has(left + at, y))
    }
  }

  List.filled_by(whites.size, at => {
    fewest = min(whites[at], min(whites[max(at - 1, 0)], whites[min(at + 1, whites.size - 1)]))
    fewest + Int(not layer.is_black(left + at, y))
  })
}
