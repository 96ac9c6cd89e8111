// Draws plain A4 pages in whole pixels, and lists their strips.

import /examples/canvas { Canvas }

// Each staff is five bare lines, 2 thick and 20 apart, in columns 200 to 2279.
pub fn staves_at(tops: [Int]) -> Canvas {
  var page = Canvas.new(2480, 3508)
  for top in tops { rule_lines(edit page, 200, 2280, top) }
  page
}

pub fn rule_lines(edit page: Canvas, left: Int, right: Int, top: Int, count: Int = 5) {
  for line in 0..count { page.box(left, top + 20 * line, right, top + 20 * line + 2) }
}

pub fn ten_tops() -> List<Int> { List.filled_by(10, at => 400 + 260 * at) }

// Six staves that are joined in pairs, 10 spaces from their left ends.
pub fn three_pairs(first_top: Int) -> Canvas {
  var page = staves_at(List.filled_by(6, at => first_top + 260 * at))
  for top in first_top..first_top + 1560 by 520 { page.box(400, top, 403, top + 342) }
  page
}

// Draws a hollow box that's 64 pixels square, like a rehearsal mark's.
pub fn draw_box(edit page: Canvas, left: Int, top: Int) {
  page.box(left, top, left + 64, top + 64)
  page.box(left + 3, top + 3, left + 61, top + 61, is_black: false)
}

// An A4 page with ten bare staves, whose spaces are 20 pixels.
pub fn ten_staves(is_paired: Bool) -> Canvas {
  var page = Canvas.new(2480, 3508)
  for staff in 0..10 {
    top = 400 + 260 * staff
    for line in 0..5 { page.box(200, top + 20 * line, 2281, top + 20 * line + 3) }
    if is_paired and staff % 2 == 1 { page.box(200, top - 260, 203, top + 83) }
  }

  page
}
