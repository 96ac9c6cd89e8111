// Where a staff is, in whole numbers. Tracing works in floats, and everything after it works from
// an outline, so that claims can say exactly which pixels belong to a staff and to its margin.

import ./band { Band, Cut, Position }
import ./staff { Measure, Staff, nearest }
import ./streak { upright_lines }
import ./trail { Lean, lean_rows }

// The staff is in the columns from `left` to `right`. In column x, it has the rows from `tops[x]`
// up to `bottoms[x]`. Those cover the page's whole width, as if the staff carried straight on.
pub data Outline {
  left: Size,
  right: Size,
  tops: List<Measure>,
  bottoms: List<Measure>,

  // The columns at which a left-hand line could meet it.
  left_ends: List<Size>,

  // The columns at which an upright line begins at its top and runs down across it, in its first
  // third or anywhere to the left. Stems and bar lines are among them, and borders aren't.
  line_starts: List<Size>,

  // The columns there at which a streak or a border crosses it, and runs on unbroken above it.
  streaks: List<Size>,

  // The number of rows in four spaces, which is the height of a staff of five lines.
  span: Measure,
  lean: Lean,
}
  where left <= right < tops.size == bottoms.size and span > 0,
    left_ends.has(left) and every end in left_ends { end <= right },
    every start in line_starts { start <= right },
    every streak in streaks { streak <= right }

pub fn Outline.of(staff: Staff, print: Band, page_width: Size) -> Outline {
  require staff.right() < page_width

  claim result.tops.size == page_width
    and result.left == staff.left
    and result.right == staff.right()

  (top_line, bottom_line) = staff.outer_lines(print)
  lean = nearest(-staff.slope() * F64(lean_rows)).clamp(-lean_rows, lean_rows)
  (line_starts, streaks) = upright_lines(staff, top_line, print, lean)
  Outline {
    left: staff.left,
    right: staff.right(),
    tops: List.filled_by(page_width, x => staff.top(x, top_line)),
    bottoms: List.filled_by(page_width, x => staff.bottom(x, bottom_line)),
    left_ends: staff.left_ends(print),
    line_starts,
    streaks,
    span: max(1, nearest(4.0 * staff.space())),
    lean,
  }
}

// Says whether the staves are all of a page that's this wide.
pub spec fn have_width(staves: [Outline], width: Int) -> Bool {
  every staff in staves { staff.tops.size == width }
}

pub spec fn Outline.covers(self, x: Int, y: Int) -> Bool {
  @left <= x <= @right and @tops[x] <= y < @bottoms[x]
}

pub spec fn Outline.is_above(self, cut: Cut) -> Bool {
  every x: Int, y: Int {
    if @covers(x, y) { cut.has_above(x, y) }
  }
}

pub spec fn Outline.is_below(self, cut: Cut) -> Bool {
  every x: Int, y: Int {
    if @covers(x, y) { not cut.has_above(x, y) }
  }
}

// Its top and bottom in column x, if beyond its ends it ran parallel to `guide`.
pub spec fn Outline.reach(self, x: Int, guide: Outline) -> (Int, Int) {
  if not (0 <= x < @tops.size == guide.tops.size) { return (0, 0) }
  if @left <= x <= @right { return (@tops[x], @bottoms[x]) }
  end = if x < @left { @left } else { @right }
  (@tops[end] + guide.tops[x] - guide.tops[end], @bottoms[end] + guide.tops[x] - guide.tops[end])
}

pub fn Outline.length(self) -> Int { @right - @left + 1 }

pub fn Outline.space(self) -> Measure {
  claim 1 <= result <= 1 << 46

  max(1, (@span + 2) / 4)
}

pub fn Outline.rows_at(self, x: Size, guide: Outline) -> (Position, Position) {
  require x < @tops.size == guide.tops.size

  claim result.0 == @reach(x, guide).0 and result.1 == @reach(x, guide).1

  end = x.clamp(@left, @right)
  drop = guide.tops[x] - guide.tops[end]
  (@tops[end] + drop, @bottoms[end] + drop)
}
