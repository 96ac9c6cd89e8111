import random
import ./rim { Side }
import /examples/canvas { Canvas }

const size = 500

// Finds the border some rows at a time, and shows the finder no more rows than it asks for.
fn border_of(page: Canvas, reach: Size = 120, batch: Int = 32) -> Band {
  var finder = BorderFinder.new(page.width, reach), border = Band {}
  while border.bottom() < page.height {
    (start, top) = (border.bottom(), max(border.bottom() - max_fringe_length, 0))
    needed = start + batch + finder.rows_ahead()
    is_page_over = needed > page.height
    scan = Band { top, rows: copy page.ink.rows[top..min(needed, page.height)] }
    end = if is_page_over { page.height } else { start + batch }
    border.rows.extend(finder.find(scan, start, end, is_page_over).rows)
  }

  border
}

// Checks that a page with a border and some other marks has just the first as its border.
fn expect_apart(border: Canvas, marks: Canvas) {
  var page = copy border
  page.add(marks)
  expect border_of(page) == border.ink
}

fn straight_border(side: Side) -> Canvas {
  var border = Canvas.new(size, size)
  border.box_at(side, (0, size), (0, 30))
  border
}

test "a ragged, speckled shadow with pinholes is all border, on any side" {
  var rng = random.new(each(0..4)), page = Canvas.new(700, 700)
  page.shadow(edit rng, each(Side.all), mean_depth: 90, period: each(130.0, 200.0, 330.0, 900.0))
  expect border_of(page) == page.ink
}

test "a speck is fringe just if it's wholly within 8 pixels" {
  (side, at) = (each(Side.all), each(0, 63, 250, size - 2))
  var border = straight_border(side), marks = Canvas.new(size, size)
  border.box_at(side, (at, at + 2), (36, 38))
  marks.box_at(side, (127, 129), (37, 39))
  expect_apart(border, marks)
}

test "a line that touches no edge isn't border, however close it is to one or to a border" {
  (side, border_depth, clearance) = (each(Side.all), each(0, 30), each(1, 4, 20))
  var border = Canvas.new(size, size), line = Canvas.new(size, size)
  border.box_at(side, (0, size), (0, border_depth))
  line.box_at(side, (10, each(43, 490)), (border_depth + clearance, border_depth + clearance + 3))
  expect_apart(border, line)
}

test "a mark that runs into a border or off the page keeps all that can be seen of it" {
  (side, border_depth, thickness) = (each(Side.all), each(0, 30), each(1, 3, 20, 99))
  var border = Canvas.new(size, size), mark = Canvas.new(size, size)
  border.box_at(side, (0, size), (0, border_depth))
  mark.box_at(side, (200, 200 + thickness), (border_depth, border_depth + each(9, 80)))
  expect_apart(border, mark)
}

test "a note head that a border half hides loses at most 8 pixels of what shows" {
  (side, (width, height), showing) = (each(Side.all), each((26, 20), (54, 44)), each(9..25))
  var page = straight_border(side), kept = Canvas.new(size, size)
  for at in 0..height {
    across = (1.0 - (F64(2 * at + 1) / F64(height) - 1.0).powi(2)).sqrt()
    end = 30 + showing - (F64(width) * (1.0 - across) / 2.0).round().to_int_clamped(0, width)
    page.box_at(side, (200 + at, 201 + at), (30, end))
    kept.box_at(side, (200 + at, 201 + at), (38, end))
  }

  border = border_of(page)
  for y, row in kept.ink.rows {
    for at, byte in row { expect (border.rows[y][at] & byte) == 0 }
  }
}

test "a border's slanted end goes with it" {
  var page = Canvas.new(size, size)
  for x in 0..110 { page.box(x, 100 + x / 15, x + 1, 300 + x / 15) }
  expect border_of(page) == page.ink
}

test "nothing beyond the reach is border, even as fringe" {
  side = each(Side.all)
  var page = straight_border(side)
  page.box_at(side, (200, 202), (33, 35))
  expect border_of(page, reach: each(30, 34)) == straight_border(side).ink
}

test "the border is the same however many rows are judged at a time" {
  var rng = random.new(each(0..30)), page = Canvas.new(300, 900)
  for side in Side.all {
    page.shadow(edit rng, side, rng.between(13, 70), F64(rng.between(40, 400)))
  }

  for _ in 0..60 {
    (x, y) = (rng.between(-20, 300), rng.below(900))
    page.box(
      x,
      y,
      x + rng.between(1, 9).pow(2),
      y + rng.between(1, 11).pow(2),
      is_black: rng.chance(0.7),
    )
  }

  reach = rng.between(1, 75)
  expect border_of(page, reach, batch: rng.between(5, 40)) == border_of(page, reach, batch: 900)
}
