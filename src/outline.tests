// The proofs take an outline to be the staff, so these compare it with what was drawn.

import random
import ./staff { Section, trace }
import /examples/engraver
import /examples/page { Page, Scanner }

// Traces the staff whose top line is 8 spaces down a page with 12 pixels to a space.
fn outline_of(page: Page, thickness: F64 = 0.14) -> Outline {
  (x, y) = page.pixel_at(50.0, 10.0)
  section = Section { middle: F64(y), space: 12.0, thickness: nearest(12.0 * thickness) }
  Outline.of(trace(page.scan(), page.width, x, section), page.scan(), page.width)
}

fn blank_page() -> Page {
  Page.new(60.0, 20.0, Scanner { pixels_per_space: 12.0, tilt_degrees: each(-4.0, 0.0, 2.0) })
}

test "an outline takes in all of a staff's lines, and little else" {
  var page = blank_page()
  thickness = each(0.1, 0.2, 0.3)
  (first, last) = each((8, 12), (7, 12), (8, 13))
  for y in first..=last { page.stroke([(5.0, F64(y)), (55.0, F64(y))], thickness) }
  page.curl(:left, reach: 25.0, rise: each(-1.5, 0.0, 1.5))

  (staff, ink) = (outline_of(page, thickness), page.scan())
  expect staff.span == 48
  for x in 0..page.width {
    expect staff.bottoms[x] - staff.tops[x] <= 12 * (last - first) + 7
    for y in 0..page.height {
      // A tilted staff's corners stick out past the columns that have all five lines.
      expect not ink.is_black(x, y)
        or (staff.left - 4 <= x <= staff.right + 4 and staff.tops[x] <= y < staff.bottoms[x])
    }
  }
}

test "a staff with only fine wear has one left end" {
  var page = blank_page(), rng = random.new(1)
  engraver.staff(edit page, edit rng, 5.0, 55.0, 8.0)
  page.erase(9.5, 0.0, 9.9, 20.0)
  page.spoil(edit rng, dust: 0.001, holes: 0.05)

  staff = outline_of(page)
  expect staff.left_ends == [staff.left]
  expect (staff.left - page.pixel_at(5.0, 10.0).0).abs() <= 3
}
