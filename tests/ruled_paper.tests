// Left-hand lines that aren't in the margin. On ruled paper the staves begin well before the line,
// and after damage they may begin well after it.

import random { Rng }
import ./helpers/chance { between, random_scanner }
import ./helpers/cutting { cut_by_system, strips_of }
import ./helpers/engraved_pages { draw_pair, draw_pen_line, draw_staves, random_page, tilted_page }
import ./helpers/plain_pages { draw_box, staves_at, ten_staves, three_pairs }
import ./helpers/strips { describe, listing }
import /examples/engraver { bracket, left_line, lines, words }
import /examples/page { Page, anybody }
import /scorecut { Cutter }

test "staves stay joined on ruled paper, whose lines begin before the system does" {
  var page = tilted_page(32.0)
  draw_staves(edit page, [6.0, 20.0], [1, 1])
  left_line(edit page, 10.0, 6.0, 20.0)
  left = each(8.5, 2.0)
  for top in [6.0, 20.0] { lines(edit page, left, 10.0, top) }
  expect describe(cut_by_system(page)) == "2"
}

test "two staves stay joined if nothing is left of either beside the line" {
  var page = tilted_page(32.0)
  draw_staves(edit page, [6.0, 20.0], [1, 1])
  page.erase(9.0, 0.0, 15.0, 32.0)
  left_line(edit page, 10.0, 6.0, 20.0)
  expect describe(cut_by_system(page)) == "2"
}

test "if nothing is left of any of three staves beside the line, the cut through it is flagged" {
  var page = tilted_page(46.0)
  draw_staves(edit page, [6.0, 20.0, 34.0], [1, 2, 3])
  page.erase(9.0, 0.0, 15.0, 46.0)
  page.pen = anybody
  left_line(edit page, 10.0, 6.0, 34.0)
  expect describe(cut_by_system(page)) == "1~ ~1~ ~1"
}

test "a line outside the staves only joins them if it begins and ends where they do" {
  var page = tilted_page(36.0)
  page.pen = anybody
  for top in [8.0, 20.0] { lines(edit page, 10.0, 70.0, top) }
  (top, bottom, expected) = each(
    (7.0, 25.0, "2"),
    (5.8, 24.0, "1~ ~1"),
    (8.0, 26.5, "1~ ~1"),
    (10.0, 24.0, "1~ ~1"),
    (8.0, 22.0, "1~ ~1"),
  )

  page.stroke([(4.0, top), (4.0, bottom)], 0.2)
  expect describe(cut_by_system(page)) == expected
}

test "a rehearsal box above a left-hand line doesn't part its system" {
  var page = three_pairs(400)
  draw_box(edit page, 400, 844)
  expect listing(strips_of(page)) == "2 in 400-741, 2 in 844-1261, 2 in 1440-1781"
}

test "a first-ending bracket above a left-hand line doesn't part its system" {
  var page = three_pairs(400)
  page.box(404, 844, 406, 904)
  page.box(404, 844, 804, 846)
  expect listing(strips_of(page)) == "2 in 400-741, 2 in 844-1261, 2 in 1440-1781"
}

test "cropping the page close above a left-hand line doesn't part its system" {
  (first_top, expected) = each(
    (0, "2 in 0-341, 2 in 520-861, 2 in 1040-1381"),
    (3, "2 in 3-344, 2 in 523-864, 2 in 1043-1384"),
  )

  expect listing(strips_of(three_pairs(first_top))) == expected
}

// Draws a box, a bracket, a stroke, a blot or some words, with an edge at x.
fn draw_mark(edit page: Page, edit rng: Rng, x: F64, top: F64, bottom: F64) {
  far = x + between(edit rng, -4.0, 4.0)
  match rng.below(5) {
    0 => page.stroke([(x, top), (x, bottom), (far, bottom), (far, top), (x, top)])
    1 => page.stroke([(x, bottom), (x, top), (x + 20.0, top)])
    2 => page.stroke([(x, top), (x, bottom)])
    3 => page.box(min(x, far), top, max(x, far), bottom)
    else => for line in 0..3 {
      words(edit page, edit rng, x, x + 8.0, bottom - 1.7 * F64(line))
    }
  }
}

test "a left-hand line joins its staves, whatever stands clear above it" {
  set_time_limit(120s)
  var rng = random.new(each(0..120))
  var page = random_page(edit rng, max_tilt: 4.0)
  (left, is_ruled) = (between(edit rng, 10.0, 25.0), rng.chance(0.7))
  for top in [14.0, 42.0] {
    // A line that's drawn by hand may overshoot.
    overshoot = if rng.chance(0.3) { between(edit rng, 0.0, 0.8) } else { 0.0 }
    draw_pair(edit page, edit rng, left, top, is_ruled)
    page.stroke([(left, top - overshoot), (left, top + 16.0)], 0.18)

    pen = replace(edit page.pen, anybody)
    x = left + if rng.chance(0.5) { 0.0 } else { between(edit rng, -1.5, 1.0) }
    bottom = top - 0.4 - between(edit rng, 0.0, 1.0) - min(2.0 * overshoot, overshoot + 0.3)
    draw_mark(edit page, edit rng, x, bottom - between(edit rng, 1.0, 7.0), bottom)
    page.pen = pen + 1
  }

  expect describe(cut_by_system(page)) == "2 2"
}

// Draws a system on ruled paper under a mark of any height, which may run off the page. Returns the
// bottom of its line.
fn draw_marked_system(
  edit page: Page,
  edit rng: Rng,
  left: F64,
  count: Int,
  last_lines: Int,
) -> F64 {
  first_top = between(edit rng, 3.0, 22.0)
  var top = first_top - 10.0
  for at in 1..=count {
    top += 10.0
    lines(edit page, 5.0, 45.0, top, count: if at == count { last_lines } else { 5 })
  }

  bottom = top + F64(last_lines - 1)
  page.stroke([(left, first_top), (left, bottom)], 0.18)
  mark_bottom = first_top - 0.4 - rng.float()
  draw_mark(edit page, edit rng, left, mark_bottom - between(edit rng, 1.0, 30.0), mark_bottom)
  bottom
}

fn tall_page(edit rng: Rng) -> Page {
  Page.new(50.0, 140.0, random_scanner(edit rng, spaces: (8.0, 12.0), max_tilt: 2.0))
}

test "a left-hand line joins any number of staves, however tall the mark above it is" {
  set_time_limit(120s)
  var rng = random.new(each(0..60))
  var page = tall_page(edit rng)
  (left, count) = (between(edit rng, 9.0, 16.0), rng.between(2, 10))
  bottom = draw_marked_system(edit page, edit rng, left, count, last_lines: 5)
  if rng.chance(0.5) {
    top = bottom + 0.4 + rng.float()
    draw_mark(edit page, edit rng, left, top, top + between(edit rng, 1.0, 7.0))
  }

  expect describe(cut_by_system(page)) == "{count}"
}

test "a left-hand line under a mark joins its staves, though it goes on to a one-line staff" {
  set_time_limit(120s)
  var rng = random.new(each(0..20))
  var page = tall_page(edit rng)
  (left, count) = (between(edit rng, 9.0, 16.0), rng.between(2, 5))
  _ = draw_marked_system(edit page, edit rng, left, count + 1, last_lines: 1)
  expect describe(cut_by_system(page)) == "{count}"
}

test "a line outside its staves joins them, whatever stands clear below it" {
  expect_joined_above_mark(seed: each(0..30))
}

test "a line outside its staves joins them, though a mark below it is only a few rows clear" {
  // With this seed, the break before the mark is missed if the line's end is looked for even a
  // little above the staff's last row.
  expect_joined_above_mark(seed: 96)
}

fn expect_joined_above_mark(seed: Int) {
  var rng = random.new(seed)
  var page = random_page(edit rng, max_tilt: 4.0)
  draw_pair(edit page, edit rng, 15.0, 14.0, is_ruled: false)
  page.stroke([(15.0, 14.0), (15.0, 30.0)], 0.18)
  top = 30.4 + rng.float()
  draw_mark(edit page, edit rng, 15.0, top, top + between(edit rng, 5.0, 7.0))
  expect describe(cut_by_system(page)) == "2"
}

test "a left-hand line joins its staves, however close above it the page is cropped" {
  expect_joined_when_cropped(seed: each(0..60))
}

test "a left-hand line joins its staves, though the page's top runs through its bracket's hook" {
  // With this seed, the bracket runs off the top of the page, as a streak would.
  expect_joined_when_cropped(seed: 179)
}

fn expect_joined_when_cropped(seed: Int) {
  var rng = random.new(seed)
  var page = random_page(edit rng, max_tilt: 0.0)
  (left, top) = (between(edit rng, 10.0, 25.0), 0.07 + 3.0 * rng.float().powi(2))
  draw_pair(edit page, edit rng, left, top, is_ruled: rng.chance(0.7))
  page.stroke([(left, top), (left, top + 16.0)], 0.18)
  if rng.chance(0.5) { bracket(edit page, left, top, top + 12.0) }
  expect describe(cut_by_system(page)) == "2"
}

test "a left-hand line that's up to a space thick joins its staves" {
  var page = staves_at([400, 660])
  page.box(400, 400, 400 + each(15, 16, 20), 742)
  expect listing(strips_of(page)) == "2 in 400-741"
}

test "a left-hand line of any thickness up to a space joins its staves" {
  var rng = random.new(each(0..60))
  var page = random_page(edit rng, max_tilt: 4.0)
  left = between(edit rng, 10.0, 25.0)
  draw_pair(edit page, edit rng, left, 14.0, is_ruled: rng.chance(0.7))
  draw_pen_line(edit page, edit rng, left, 14.0, 30.0)
  if rng.chance(0.3) { page.tint(edit rng, gray: 4) }
  expect describe(cut_by_system(page)) == "2"
}

test "a worn left-hand line joins its staves, though some of what's left of it is specks" {
  var page = staves_at([400, 660])
  page.box(400, 400, 402, 742)
  for top in 500..640 by 40 {
    for y in [top, top + 5] { page.box(400, y, 402, y + 2, is_black: false) }
  }

  expect listing(strips_of(page)) == "2 in 400-741"
}

test "a tall stroke above a left-hand line doesn't part its system" {
  var page = three_pairs(400)
  page.box(400, 816, 403, 916)
  expect listing(strips_of(page)) == "2 in 400-741, 2 in 816-1261, 2 in 1440-1781"
}

test "a left-hand line under a box joins ten staves" {
  var page = ten_staves()
  page.box(400, 400, 403, 2822)
  draw_box(edit page, 400, 324)
  expect listing(strips_of(page)) == "10 in 324-2821"
}

test "a system under a tall stroke comes out as soon as any other" {
  var page = staves_at([400, 660, 920, 1180])
  page.box(400, 400, 403, 1002)
  page.box(400, 0, 403, 396)
  var cutter = Cutter.new(page.width)
  strips = page.ink.rows[..1262 + 6 * 20].flat_map(row => cutter.push_row(row))
  expect describe(strips) == "3"
}
