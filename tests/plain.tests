// Draws plain A4 pages in whole pixels, and lists their strips.

import random { Rng }
import ./bordered { describe, pasted, strips_of }
import /examples/canvas { Canvas }
import /src/strip { Strip }

pub fn between(edit rng: Rng, low: F64, high: F64) -> F64 { low + (high - low) * rng.float() }

// Each staff is five bare lines, 2 thick and 20 apart, in columns 200 to 2279.
pub fn staves_at(tops: [Int]) -> Canvas {
  var page = Canvas.new(2480, 3508)
  for top in tops { rule_lines(edit page, 200, 2280, top) }
  page
}

pub fn rule_lines(edit page: Canvas, left: Int, right: Int, top: Int, count: Int = 5) {
  for line in 0..count { page.box(left, top + 20 * line, right, top + 20 * line + 2) }
}

pub fn ten_tops() -> List<Int> { List.filled_by(10, at => 400 + 260 * at) }

// Six staves that are joined in pairs, 10 spaces from their left ends.
pub fn three_pairs(first_top: Int) -> Canvas {
  var page = staves_at(List.filled_by(6, at => first_top + 260 * at))
  for top in first_top..first_top + 1560 by 520 { page.box(400, top, 403, top + 342) }
  page
}

// Draws a hollow box that's 64 pixels square, like a rehearsal mark's.
pub fn draw_box(edit page: Canvas, left: Int, top: Int) {
  page.box(left, top, left + 64, top + 64)
  page.box(left + 3, top + 3, left + 61, top + 61, is_black: false)
}

// Cuts a page with no reach or height limit, and checks that each black pixel is in just one strip.
pub fn cut_plain(page: Canvas) -> List<Strip> {
  strips = strips_of(page, reach: 0)
  expect pasted(strips, page) == page.ink
  strips
}

// Gives each strip's staff count and flags, and then its first row and its last.
pub fn listing(strips: [Strip]) -> Text {
  strips
    .map(strip => {
      (top, height) = (strip.picture.top, strip.picture.height)
      "{describe([strip])} in {top}-{top + height - 1}"
    })
    .join(", ")
}
