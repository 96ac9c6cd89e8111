// Draws plain A4 pages in whole pixels, with 20 pixels to a space.

import /examples/canvas { Canvas }

// Draws bare lines, in the columns from `left` up to `right`.
pub fn rule_lines(
  edit page: Canvas,
  left: Int,
  right: Int,
  top: Int,
  count: Int = 5,
  thickness: Int = 2,
) {
  for line in 0..count {
    page.box(left, top + 20 * line, right, top + 20 * line + thickness)
  }
}

// Each staff is five bare lines that begin in column 200. One at 400 has rows 400 to 481.
pub fn staves_at(tops: [Int], right: Int = 2280, thickness: Int = 2) -> Canvas {
  var page = Canvas.new(2480, 3508)
  for top in tops { rule_lines(edit page, 200, right, top, thickness: thickness) }
  page
}

pub fn ten_tops() -> List<Int> { List.filled_by(10, at => 400 + 260 * at) }

pub fn ten_staves() -> Canvas { staves_at(ten_tops()) }

// Ten staves whose lines are 3 thick. They may be joined in pairs at their left ends.
pub fn heavy_staves(is_paired: Bool) -> Canvas {
  var page = staves_at(ten_tops(), right: 2281, thickness: 3)
  if is_paired { join_pairs(edit page, ten_tops(), x: 200, staff_height: 83) }
  page
}

// Six staves that are joined in pairs, 10 spaces from their left ends.
pub fn three_pairs(first_top: Int) -> Canvas {
  tops = List.filled_by(6, at => first_top + 260 * at)
  var page = staves_at(tops)
  join_pairs(edit page, tops, x: 400, staff_height: 82)
  page
}

fn join_pairs(edit page: Canvas, tops: [Int], x: Int, staff_height: Int) {
  for at in 1..tops.size by 2 { page.box(x, tops[at - 1], x + 3, tops[at] + staff_height) }
}

// Draws a hollow box that's 64 pixels square, like a rehearsal mark's.
pub fn draw_box(edit page: Canvas, left: Int, top: Int) {
  page.box(left, top, left + 64, top + 64)
  page.box(left + 3, top + 3, left + 61, top + 61, is_black: false)
}
