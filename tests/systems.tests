// Which staves make up a system, in layouts that are easy to get wrong.

import random
import ./helpers/cutting { cut_by_system }
import ./helpers/engraved_pages { draw_staves, tilted_page }
import ./helpers/strips { describe }
import /examples/engraver { left_line, lines, note_head, staff }
import /examples/page { Page, Scanner, anybody }

test "joined staves stay together, even if they're farther apart than the systems are" {
  var page = tilted_page(70.0)
  draw_staves(edit page, [6.0, 46.0, 58.0], [1, 1, 2])
  page.pen = 1
  left_line(edit page, 10.0, 6.0, 46.0)
  expect describe(cut_by_system(page)) == "2 1"
}

test "a worn left-hand line still joins its staves" {
  var page = tilted_page(32.0)
  draw_staves(edit page, [6.0, 20.0], [1, 1])
  left_line(edit page, 10.0, 6.0, 20.0)
  page.erase(9.0, 12.0, 11.0, 13.0)
  page.erase(9.0, 16.0, 11.0, 16.8)
  expect describe(cut_by_system(page)) == "2"
}

test "a brace joins staves without a line" {
  var page = tilted_page(32.0)
  draw_staves(edit page, [6.0, 18.0], [1, 1])
  page.stroke(
    [(9.5, 6.0), (8.5, 8.0), (9.0, 12.5), (8.0, 14.0), (9.0, 15.5), (8.5, 20.0), (9.5, 22.0)],
    0.3,
  )
  expect describe(cut_by_system(page)) == "2"
}

test "staves stay joined if one has lost its left end" {
  var page = tilted_page(32.0)
  draw_staves(edit page, [6.0, 20.0], [1, 1])
  left_line(edit page, 10.0, 6.0, 20.0)
  top = each(6.0, 20.0)
  page.erase(10.3, top - 1.0, 20.0, top + 5.0)
  expect describe(cut_by_system(page)) == "2"
}

test "staves stay joined if a tear has parted them both from their left ends" {
  var page = tilted_page(32.0)
  draw_staves(edit page, [6.0, 20.0], [1, 1])
  left_line(edit page, 10.0, 6.0, 20.0)
  page.erase(11.0, 0.0, each(15.0, 24.0), 32.0)
  expect describe(cut_by_system(page)) == "2"
}

test "staves stay joined after a long incipit" {
  var page = tilted_page(32.0), rng = random.new(1)
  for top in [6.0, 20.0] {
    staff(edit page, edit rng, 3.0, 20.0, top)
    staff(edit page, edit rng, 22.0, 76.0, top)
  }

  left_line(edit page, 22.0, 6.0, 20.0)
  expect describe(cut_by_system(page)) == "2"
}

test "staves stay joined if blots hide their left ends" {
  var page = tilted_page(32.0)
  draw_staves(edit page, [6.0, 20.0], [1, 1])
  left_line(edit page, 10.0, 6.0, 20.0)
  for top in [6.0, 20.0] { page.box(6.0, top - 0.5, 11.0, top + 4.5) }
  expect describe(cut_by_system(page)) == "2"
}

test "staves stay joined if each has an incipit outside the line" {
  var page = tilted_page(32.0)
  draw_staves(edit page, [6.0, 20.0], [1, 1])
  left_line(edit page, 10.0, 6.0, 20.0)
  end = each(6.0, 8.0, 9.0)
  for top in [6.0, 20.0] { lines(edit page, 2.0, end, top) }
  expect describe(cut_by_system(page)) == "2"
}

test "long stems that meet don't join two staves" {
  var page = tilted_page(30.0)
  page.pen = anybody
  for top in [6.0, 16.0] { lines(edit page, 10.0, 70.0, top) }
  note_head(edit page, 20.0, 6.0, 0.0)
  note_head(edit page, 20.0, 6.0, 5.0)
  note_head(edit page, 20.0, 16.0, -2.0)
  page.stroke([(19.4, 6.0), (19.4, 20.0)])
  expect describe(cut_by_system(page)) == "1~ ~1"
}

test "a short staff between two joined ones doesn't part them" {
  var page = tilted_page(44.0)
  draw_staves(edit page, [6.0, 32.0], [1, 1])
  lines(edit page, 45.0, 65.0, 19.0)
  left_line(edit page, 10.0, 6.0, 32.0)
  expect describe(cut_by_system(page)) == "3"
}

test "a coda stays on the line that it shares" {
  var page = tilted_page(50.0), rng = random.new(1)
  draw_staves(edit page, [6.0, 38.0], [1, 3])
  page.pen = 2
  staff(edit page, edit rng, 10.0, 40.0, 22.0)
  staff(edit page, edit rng, 48.0, 70.0, 22.0)
  expect describe(cut_by_system(page)) == "1 1 1"
}

test "a coda doesn't hide the line that joins the staff beside it" {
  var page = tilted_page(32.0)
  lines(edit page, 20.0, 70.0, 6.0)
  lines(edit page, 10.0, 40.0, 20.0)
  lines(edit page, 48.0, 70.0, each(18.0, 19.5, 20.5, 22.0))
  left_line(edit page, 10.0, 6.0, 20.0)
  expect describe(cut_by_system(page)) == "2"
}

test "a full score is one system" {
  var page = tilted_page(150.0)
  for at in 0..14 { lines(edit page, 10.0, 70.0, 6.0 + 10.0 * F64(at)) }
  left_line(edit page, 10.0, 6.0, 136.0)
  expect describe(cut_by_system(page)) == "14"
}

test "bar lines alone don't join staves, beyond their first third" {
  var page = tilted_page(32.0)
  draw_staves(edit page, [6.0, 20.0], [1, 2])
  page.pen = anybody
  x = each(32.0, 70.0)
  page.stroke([(x, 6.0), (x, 24.0)], 0.18)
  expect describe(cut_by_system(page)) == "1~ ~1"
}

test "a short staff in the curl of a page isn't taken to run into its neighbors" {
  width = each(140.0, 260.0)
  var page = Page.new(width, 60.0, Scanner { tilt_degrees: each(-3.0, 0.0, 3.0) })
  var rng = random.new(1)
  for at, right in [width - 6.0, 22.0, width - 6.0] {
    page.pen = u8(at + 1)
    staff(edit page, edit rng, 5.0, right, 14.0 + 13.0 * F64(at))
  }

  page.curl(:left, reach: 28.0, rise: each(-2.5, 2.5))
  expect describe(cut_by_system(page)) == "1 1 1"
}

test "the last gap may run off the bottom of a tilted page" {
  var page = Page.new(240.0, 24.0, Scanner { tilt_degrees: 4.0 })
  lines(edit page, 5.0, 40.0, 13.0)
  page.pen = 2
  lines(edit page, 5.0, 40.0, 24.0)
  expect describe(cut_by_system(page)) == "1 1"
}

test "two short staves in the curl of a page are parted along the long one above them" {
  var page = Page.new(240.0, 50.0)
  lines(edit page, 5.0, 234.0, 9.0)
  lines(edit page, 5.0, 22.0, 18.0)
  left_line(edit page, 5.0, 9.0, 18.0)
  page.pen = 2
  lines(edit page, 5.0, 22.0, 30.0)
  page.curl(:left, reach: 28.0, rise: each(-2.5, 2.5))
  expect describe(cut_by_system(page)) == "2 1"
}
