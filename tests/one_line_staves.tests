// Staves that aren't found, such as a drum's one line, which stay with the system that a left-hand
// line joins them to.

import random
import ./helpers/chance { between, random_scanner }
import ./helpers/cutting { cut_by_system }
import ./helpers/engraved_pages { draw_pen_line, random_page, tilted_page }
import ./helpers/strips { describe }
import /examples/engraver { left_line, lines }
import /examples/page { Page, anybody }

test "a one-line staff stays joined, though it's thinner than the pencil mark that has to be cut" {
  var page = tilted_page(46.0)
  lines(edit page, 10.0, 70.0, 6.0)
  page.pen = 2
  lines(edit page, 10.0, 70.0, 32.0)

  (owner, drum, line, pencil) =
    each((u8(1), 17.0, (6.0, 14.0), (17.0, 33.0)), (u8(2), 25.0, (24.0, 32.0), (9.0, 25.0)))

  page.pen = owner
  lines(edit page, 10.0, 70.0, drum, count: 1)
  left_line(edit page, 10.0, line.0, line.1)
  page.pen = anybody
  page.stroke([(40.0, pencil.0), (42.0, pencil.1)], 0.6)
  expect describe(cut_by_system(page)) == "1~ ~1"
}

test "a one-line staff stays joined, though its line has a break that would spare a pencil mark" {
  var page = tilted_page(46.0)
  lines(edit page, 10.0, 70.0, 6.0)
  lines(edit page, 10.0, 70.0, 18.0, count: 1)
  left_line(edit page, 10.0, 6.0, 15.0)
  page.erase(9.0, 13.0, 11.0, 13.15)
  page.pen = 2
  lines(edit page, 10.0, 70.0, 32.0)
  page.pen = anybody
  page.stroke([(40.0, 18.0), (42.0, 33.0)], 0.4)
  expect describe(cut_by_system(page)) == "1~ ~1"
}

test "a worn line of any thickness up to a space keeps a one-line staff with its system" {
  var rng = random.new(each(0..20))
  var page = random_page(edit rng, max_tilt: 4.0)
  lines(edit page, 6.0, 75.0, 14.0)
  lines(edit page, 6.0, 75.0, 30.0, count: 1)
  draw_pen_line(edit page, edit rng, 6.0, 14.0, 30.0)
  page.erase(5.0, 24.0, 8.0, 24.7)
  page.pen = 2
  lines(edit page, 6.0, 75.0, 37.0)
  page.pen = anybody
  page.stroke([(40.0, 30.0), (42.0, 37.0)], 0.3)
  expect describe(cut_by_system(page)) == "1~ ~1"
}

// A staff that the finder passes over.
type Stranger = one_line | struck_out

test "a worn left-hand line keeps an unrecognized staff with its system" {
  (kind, is_below, has_pencil) = (each(Stranger.all), each(true, false), each(true, false))
  var rng = random.new(each(0..8))
  scanner = random_scanner(edit rng, spaces: (7.0, 12.0))

  // It's between two ordinary staves, and nearer to the one that it doesn't belong to.
  var page = Page.new(120.0, 50.0, scanner)
  (upper, lower) = (10.0, 36.0)
  (own, stranger) = if is_below { (upper, 25.0) } else { (lower, 21.0) }
  lines(edit page, 6.0, 114.0, upper)
  page.pen = 2
  lines(edit page, 6.0, 114.0, lower)

  page.pen = if is_below { 1 } else { 2 }
  if kind is :struck_out { lines(edit page, 6.0, 114.0, stranger) }
  lines(edit page, 6.0, 114.0, stranger + 1.5, count: 1)
  left_line(edit page, 6.0, min(own, stranger), max(own, stranger))
  for at in 0..rng.between(1, 2) {
    top = min(own, stranger) + 5.0 + 3.0 * F64(at) + rng.float()
    page.erase(5.0, top, 7.0, top + between(edit rng, 0.15, 0.8))
  }

  if has_pencil {
    page.pen = anybody
    x = between(edit rng, 45.0, 100.0)
    page.stroke([(x, stranger + 1.5), (x + 2.0, if is_below { lower } else { upper + 4.0 })], 0.3)
  }

  expect describe(cut_by_system(page)) == if has_pencil { "1~ ~1" } else { "1 1" }
}
