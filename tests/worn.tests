// Scans that are far from perfect.

import random
import ./helpers/cutting { strips_of }
import ./helpers/strips { staff_counts }
import /examples/canvas { Canvas }
import /examples/engraver { left_line, staff }
import /examples/page { Page, Scanner }

const width = 1120

// A joined pair of staves and then a single one, with 14 pixels to a space.
fn three_staves(line_thickness: F64 = 0.14) -> Page {
  var page = Page.new(80.0, 50.0, Scanner { pixels_per_space: 14.0, tilt_degrees: each(-2.0, 0.0) })
  var rng = random.new(each(1..4))
  for top in [7.0, 19.0, 37.0] {
    staff(edit page, edit rng, 6.0, 74.0, top)
    for line in 0..5 {
      page.stroke([(6.0, top + F64(line)), (74.0, top + F64(line))], line_thickness)
    }
  }

  left_line(edit page, 6.0, 7.0, 19.0)
  page
}

fn counts_of(page: Canvas) -> List<Int> { staff_counts(strips_of(page)) }

// Moves each pixel up by the number of rows that `shift` gives for its column and row.
fn warped(page: Page, shift: fn(Int, Int) -> Int) -> Canvas {
  ink = page.scan()
  var moved = Canvas.new(page.width, page.height)
  for y in 0..page.height {
    for x in 0..page.width {
      if ink.is_black(x, y + shift(x, y)) { moved.box(x, y, x + 1, y + 1) }
    }
  }

  moved
}

test "staves are found in heavy print" {
  expect counts_of(Canvas.of(three_staves(line_thickness: each(0.25, 0.33, 0.4)))) == [2, 1]
}

test "staves are found in faded print and on dirty paper" {
  var page = three_staves(), rng = random.new(1)
  (dust, holes) = each((0.02, 0.0), (0.0, 0.3), (0.01, 0.2))
  page.spoil(edit rng, dust, holes)
  expect counts_of(Canvas.of(page)) == [2, 1]
}

test "staves are found though their lines are ragged" {
  var rng = random.new(1)
  expect counts_of(warped(three_staves(), (_, _) => rng.between(-1, 1))) == [2, 1]
}

test "staves are found on a page that curls toward the binding" {
  side = each(0, width)
  curled = warped(three_staves(), (x, _) => max(300 - (x - side).abs(), 0).pow(2) / 4500)
  expect counts_of(curled) == [2, 1]
}

test "a staff is found though it has lost most of a line" {
  var page = three_staves()
  line = 37.0 + F64(each(0..5))
  page.erase(10.0, line - 0.2, 60.0, line + 0.2)
  expect counts_of(Canvas.of(page)) == [2, 1]
}

test "a staff is found though it's crowded with chords and beams" {
  var page = three_staves()
  for chord in 0..32 {
    for pitch in [0.5, 1.5, 2.5, 3.5] {
      page.oval(12.0 + 1.9 * F64(chord), 37.0 + pitch, 1.3, 1.05)
    }
  }

  expect counts_of(Canvas.of(page)) == [2, 1]
}
