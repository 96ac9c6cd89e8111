// Begins engraved pages that are 80 spaces wide, and draws what several subjects need on them.

import random { Rng }
import ./chance { between, random_scanner }
import /examples/engraver { lines, staff }
import /examples/page { Page, Scanner }

// A test that calls this runs at three tilts.
pub fn tilted_page(height: F64) -> Page {
  Page.new(80.0, height, Scanner { tilt_degrees: each(-3.0, 0.0, 3.0) })
}

// Draws a staff from 10 to 70 at each of `tops`, for the system at the same index of `owners`.
pub fn draw_staves(edit page: Page, tops: [F64], owners: [u8]) {
  var rng = random.new(1)
  for at, top in tops {
    page.pen = owners[at]
    staff(edit page, edit rng, 10.0, 70.0, top)
  }
}

pub fn random_page(edit rng: Rng, max_tilt: F64) -> Page {
  Page.new(80.0, 66.0, random_scanner(edit rng, spaces: (8.0, 16.0), max_tilt))
}

// Draws two staves 12 spaces apart, whose music begins at `left`. They're either on ruled paper, or
// have lost all that was beside the line.
pub fn draw_pair(edit page: Page, edit rng: Rng, left: F64, first_top: F64, is_ruled: Bool) {
  for top in [first_top, first_top + 12.0] {
    staff(edit page, edit rng, if is_ruled { left } else { left + 5.0 }, 75.0, top)
    if is_ruled { lines(edit page, 5.0, left, top) }
  }
}

// Draws an upright line whose thickness changes evenly from top to bottom.
pub fn draw_pen_line(edit page: Page, edit rng: Rng, x: F64, top: F64, bottom: F64) {
  thick = between(edit rng, 0.5, 1.0)
  other = if rng.chance(0.5) { thick } else { between(edit rng, 0.5, 1.0) }
  for step in 0..16 {
    (from, to) = (F64(step) / 16.0, F64(step + 1) / 16.0)
    thickness = thick + (other - thick) * from
    page.box(x, top + (bottom - top) * from, x + thickness, top + (bottom - top) * to)
  }
}
