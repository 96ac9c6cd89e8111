// Layouts that are easy to get wrong.

import random
import ./helpers/cutting { cut_by_system }
import ./helpers/engraved_pages { draw_staves, tilted_page }
import ./helpers/strips { describe }
import /examples/engraver { left_line, lines, note_head, staff, words }
import /examples/page { Page, Scanner, anybody }

test "joined staves stay together, even if they're farther apart than the systems are" {
  var page = tilted_page(70.0)
  draw_staves(edit page, [6.0, 46.0, 58.0], [1, 1, 2])
  page.pen = 1
  left_line(edit page, 10.0, 6.0, 46.0)
  expect describe(cut_by_system(page)) == "2 1"
}

test "a worn left-hand line still joins its staves" {
  var page = tilted_page(32.0)
  draw_staves(edit page, [6.0, 20.0], [1, 1])
  left_line(edit page, 10.0, 6.0, 20.0)
  page.erase(9.0, 12.0, 11.0, 13.0)
  page.erase(9.0, 16.0, 11.0, 16.8)
  expect describe(cut_by_system(page)) == "2"
}

test "a brace joins staves without a line" {
  var page = tilted_page(32.0)
  draw_staves(edit page, [6.0, 18.0], [1, 1])
  page.stroke(
    [(9.5, 6.0), (8.5, 8.0), (9.0, 12.5), (8.0, 14.0), (9.0, 15.5), (8.5, 20.0), (9.5, 22.0)],
    0.3,
  )
  expect describe(cut_by_system(page)) == "2"
}

test "staves stay joined if one has lost its left end" {
  var page = tilted_page(32.0)
  draw_staves(edit page, [6.0, 20.0], [1, 1])
  left_line(edit page, 10.0, 6.0, 20.0)
  top = each(6.0, 20.0)
  page.erase(10.3, top - 1.0, 20.0, top + 5.0)
  expect describe(cut_by_system(page)) == "2"
}

test "staves stay joined if a tear has parted them both from their left ends" {
  var page = tilted_page(32.0)
  draw_staves(edit page, [6.0, 20.0], [1, 1])
  left_line(edit page, 10.0, 6.0, 20.0)
  page.erase(11.0, 0.0, each(15.0, 24.0), 32.0)
  expect describe(cut_by_system(page)) == "2"
}

test "two staves stay joined if nothing is left of either beside the line" {
  var page = tilted_page(32.0)
  draw_staves(edit page, [6.0, 20.0], [1, 1])
  page.erase(9.0, 0.0, 15.0, 32.0)
  left_line(edit page, 10.0, 6.0, 20.0)
  expect describe(cut_by_system(page)) == "2"
}

test "if nothing is left of any of three staves beside the line, the cut through it is flagged" {
  var page = tilted_page(46.0)
  draw_staves(edit page, [6.0, 20.0, 34.0], [1, 2, 3])
  page.erase(9.0, 0.0, 15.0, 46.0)
  page.pen = anybody
  left_line(edit page, 10.0, 6.0, 34.0)
  expect describe(cut_by_system(page)) == "1~ ~1~ ~1"
}

test "staves stay joined on ruled paper, whose lines begin before the system does" {
  var page = tilted_page(32.0)
  draw_staves(edit page, [6.0, 20.0], [1, 1])
  left_line(edit page, 10.0, 6.0, 20.0)
  left = each(8.5, 2.0)
  for top in [6.0, 20.0] { lines(edit page, left, 10.0, top) }
  expect describe(cut_by_system(page)) == "2"
}

test "staves stay joined after a long incipit" {
  var page = tilted_page(32.0), rng = random.new(1)
  for top in [6.0, 20.0] {
    staff(edit page, edit rng, 3.0, 20.0, top)
    staff(edit page, edit rng, 22.0, 76.0, top)
  }

  left_line(edit page, 22.0, 6.0, 20.0)
  expect describe(cut_by_system(page)) == "2"
}

test "staves stay joined if blots hide their left ends" {
  var page = tilted_page(32.0)
  draw_staves(edit page, [6.0, 20.0], [1, 1])
  left_line(edit page, 10.0, 6.0, 20.0)
  for top in [6.0, 20.0] { page.box(6.0, top - 0.5, 11.0, top + 4.5) }
  expect describe(cut_by_system(page)) == "2"
}

test "staves stay joined if each has an incipit outside the line" {
  var page = tilted_page(32.0)
  draw_staves(edit page, [6.0, 20.0], [1, 1])
  left_line(edit page, 10.0, 6.0, 20.0)
  end = each(6.0, 8.0, 9.0)
  for top in [6.0, 20.0] { lines(edit page, 2.0, end, top) }
  expect describe(cut_by_system(page)) == "2"
}

test "a line outside the staves only joins them if it begins and ends where they do" {
  var page = tilted_page(36.0)
  page.pen = anybody
  for top in [8.0, 20.0] { lines(edit page, 10.0, 70.0, top) }
  (top, bottom, expected) = each(
    (7.0, 25.0, "2"),
    (5.8, 24.0, "1~ ~1"),
    (8.0, 26.5, "1~ ~1"),
    (10.0, 24.0, "1~ ~1"),
    (8.0, 22.0, "1~ ~1"),
  )

  page.stroke([(4.0, top), (4.0, bottom)], 0.2)
  expect describe(cut_by_system(page)) == expected
}

test "long stems that meet don't join two staves" {
  var page = tilted_page(30.0)
  page.pen = anybody
  for top in [6.0, 16.0] { lines(edit page, 10.0, 70.0, top) }
  note_head(edit page, 20.0, 6.0, 0.0)
  note_head(edit page, 20.0, 6.0, 5.0)
  note_head(edit page, 20.0, 16.0, -2.0)
  page.stroke([(19.4, 6.0), (19.4, 20.0)])
  expect describe(cut_by_system(page)) == "1~ ~1"
}

test "a short staff between two joined ones doesn't part them" {
  var page = tilted_page(44.0)
  draw_staves(edit page, [6.0, 32.0], [1, 1])
  lines(edit page, 45.0, 65.0, 19.0)
  left_line(edit page, 10.0, 6.0, 32.0)
  expect describe(cut_by_system(page)) == "3"
}

test "a coda stays on the line that it shares" {
  var page = tilted_page(50.0), rng = random.new(1)
  draw_staves(edit page, [6.0, 38.0], [1, 3])
  page.pen = 2
  staff(edit page, edit rng, 10.0, 40.0, 22.0)
  staff(edit page, edit rng, 48.0, 70.0, 22.0)
  expect describe(cut_by_system(page)) == "1 1 1"
}

test "a coda doesn't hide the line that joins the staff beside it" {
  var page = tilted_page(32.0)
  lines(edit page, 20.0, 70.0, 6.0)
  lines(edit page, 10.0, 40.0, 20.0)
  lines(edit page, 48.0, 70.0, each(18.0, 19.5, 20.5, 22.0))
  left_line(edit page, 10.0, 6.0, 20.0)
  expect describe(cut_by_system(page)) == "2"
}

test "a full score is one system" {
  var page = tilted_page(150.0)
  for at in 0..14 { lines(edit page, 10.0, 70.0, 6.0 + 10.0 * F64(at)) }
  left_line(edit page, 10.0, 6.0, 136.0)
  expect describe(cut_by_system(page)) == "14"
}

test "a bar number and a rehearsal mark in the margin don't join two systems" {
  var page = tilted_page(32.0), rng = random.new(1)
  draw_staves(edit page, [6.0, 19.0], [1, 2])
  words(edit page, edit rng, 9.0, 11.5, 18.3)
  page.stroke([(8.0, 14.0), (10.5, 14.0), (10.5, 16.4), (8.0, 16.4), (8.0, 14.0)])
  expect describe(cut_by_system(page)) == "1 1"
}

test "a line of lyrics stays with its staff, though a note from below comes closer" {
  var page = tilted_page(36.0), rng = random.new(1)
  lines(edit page, 10.0, 70.0, 6.0)
  words(edit page, edit rng, 12.0, 68.0, 13.3)
  page.pen = 2
  lines(edit page, 10.0, 70.0, 19.0)
  note_head(edit page, 40.0, 19.0, -3.5)
  page.stroke([(39.4, 15.5), (39.4, 21.0)])
  expect describe(cut_by_system(page)) == "1 1"
}

test "a pencil mark that's attached to one system goes with it, however far it reaches" {
  var page = tilted_page(36.0)
  lines(edit page, 10.0, 70.0, 6.0)
  page.stroke([(30.0, 8.0), (30.0, 20.5), (45.0, 20.5), (45.0, 17.0)], 0.3)
  page.pen = 2
  lines(edit page, 10.0, 70.0, 22.0)
  page.stroke([(50.0, 24.0), (50.0, 13.0), (37.0, 13.0), (37.0, 18.0)], 0.3)
  expect describe(cut_by_system(page)) == "1 1"
}

test "a black border is torn at each cut, and doesn't join the systems" {
  var page = tilted_page(50.0)
  draw_staves(edit page, [6.0, 22.0, 38.0], [1, 2, 3])
  page.pen = anybody
  page.box(-5.0, -5.0, 3.0, 55.0)
  expect describe(cut_by_system(page)) == "1~ ~1~ ~1"
}

test "a speckled border isn't taken for loose ends of the staves" {
  var page = tilted_page(36.0), rng = random.new(1)
  draw_staves(edit page, [6.0, 22.0], [1, 2])
  page.pen = anybody
  page.box(-5.0, -5.0, 2.0, 40.0)
  for _ in 0..each(300, 1000, 3000) {
    (x, y) = (2.0 + 3.0 * rng.float(), 36.0 * rng.float())
    page.box(x, y, x + 0.15, y + 0.15)
  }

  expect describe(cut_by_system(page)) == "1~ ~1"
}

test "staves may run off every edge of the page" {
  var page = Page.new(40.0, 14.25)
  lines(edit page, -1.0, 41.0, 0.1)
  page.pen = 2
  lines(edit page, -1.0, 41.0, 10.15)
  expect describe(cut_by_system(page)) == "1 1"
}

test "a staff is found however soon the page ends after it" {
  var page = Page.new(40.0, 24.25 + 0.5 * F64(each(0..8)))
  lines(edit page, 5.0, 35.0, 6.0)
  page.pen = 2
  lines(edit page, 5.0, 35.0, 20.0)
  expect describe(cut_by_system(page)) == "1 1"
}

test "a page without staves is one strip" {
  var page = tilted_page(40.0), rng = random.new(1)
  words(edit page, edit rng, 10.0, 70.0, 10.0, size: 3.0)
  words(edit page, edit rng, 10.0, 70.0, 30.0)
  expect describe(cut_by_system(page)) == "0"
}

test "a one-line staff stays joined, though it's thinner than the pencil mark that has to be cut" {
  var page = tilted_page(46.0)
  lines(edit page, 10.0, 70.0, 6.0)
  page.pen = 2
  lines(edit page, 10.0, 70.0, 32.0)

  (owner, drum, line, pencil) =
    each((u8(1), 17.0, (6.0, 14.0), (17.0, 33.0)), (u8(2), 25.0, (24.0, 32.0), (9.0, 25.0)))

  page.pen = owner
  lines(edit page, 10.0, 70.0, drum, count: 1)
  left_line(edit page, 10.0, line.0, line.1)
  page.pen = anybody
  page.stroke([(40.0, pencil.0), (42.0, pencil.1)], 0.6)
  expect describe(cut_by_system(page)) == "1~ ~1"
}

test "a one-line staff stays joined, though its line has a break that would spare a pencil mark" {
  var page = tilted_page(46.0)
  lines(edit page, 10.0, 70.0, 6.0)
  lines(edit page, 10.0, 70.0, 18.0, count: 1)
  left_line(edit page, 10.0, 6.0, 15.0)
  page.erase(9.0, 13.0, 11.0, 13.15)
  page.pen = 2
  lines(edit page, 10.0, 70.0, 32.0)
  page.pen = anybody
  page.stroke([(40.0, 18.0), (42.0, 33.0)], 0.4)
  expect describe(cut_by_system(page)) == "1~ ~1"
}

test "a staff is found right under the black edge of a tightly cropped scan" {
  var page = tilted_page(30.0)
  page.box(-5.0, -5.0, 85.0, 5.4)
  lines(edit page, 10.0, 70.0, 6.0)
  page.pen = 2
  lines(edit page, 10.0, 70.0, 20.0)
  expect describe(cut_by_system(page)) == "1 1"
}

test "bar lines alone don't join staves, beyond their first third" {
  var page = tilted_page(32.0)
  draw_staves(edit page, [6.0, 20.0], [1, 2])
  page.pen = anybody
  x = each(32.0, 70.0)
  page.stroke([(x, 6.0), (x, 24.0)], 0.18)
  expect describe(cut_by_system(page)) == "1~ ~1"
}

test "six lines of tablature count as a staff" {
  var page = tilted_page(32.0)
  lines(edit page, 10.0, 70.0, 6.0, count: 6)
  page.pen = 2
  lines(edit page, 10.0, 70.0, 20.0, count: 6)
  expect describe(cut_by_system(page)) == "1 1"
}

test "a pencil mark that touches the sixth line of tablature doesn't take it away" {
  var page = tilted_page(32.0)
  lines(edit page, 10.0, 70.0, 6.0, count: 6)
  page.pen = 2
  lines(edit page, 10.0, 70.0, 20.0, count: 6)
  page.pen = anybody
  page.stroke([(40.0, 11.2), (42.0, 20.0)], 0.5)
  expect describe(cut_by_system(page)) == "1~ ~1"
}

test "a short staff in the curl of a page isn't taken to run into its neighbors" {
  width = each(140.0, 260.0)
  var page = Page.new(width, 60.0, Scanner { tilt_degrees: each(-3.0, 0.0, 3.0) })
  var rng = random.new(1)
  for at, right in [width - 6.0, 22.0, width - 6.0] {
    page.pen = u8(at + 1)
    staff(edit page, edit rng, 5.0, right, 14.0 + 13.0 * F64(at))
  }

  page.curl(:left, reach: 28.0, rise: each(-2.5, 2.5))
  expect describe(cut_by_system(page)) == "1 1 1"
}

test "the last gap may run off the bottom of a tilted page" {
  var page = Page.new(240.0, 24.0, Scanner { tilt_degrees: 4.0 })
  lines(edit page, 5.0, 40.0, 13.0)
  page.pen = 2
  lines(edit page, 5.0, 40.0, 24.0)
  expect describe(cut_by_system(page)) == "1 1"
}

test "two short staves in the curl of a page are parted along the long one above them" {
  var page = Page.new(240.0, 50.0)
  lines(edit page, 5.0, 234.0, 9.0)
  lines(edit page, 5.0, 22.0, 18.0)
  left_line(edit page, 5.0, 9.0, 18.0)
  page.pen = 2
  lines(edit page, 5.0, 22.0, 30.0)
  page.curl(:left, reach: 28.0, rise: each(-2.5, 2.5))
  expect describe(cut_by_system(page)) == "2 1"
}
