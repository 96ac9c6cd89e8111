// Pages that are cut with a height limit.

import random
import ./helpers/cutting { cut_with, strips_of }
import ./helpers/plain_pages { draw_box, staves_at, ten_tops, three_pairs }
import ./helpers/strips { borders_of, describe, listing, music_of }
import /examples/canvas { Canvas }
import /examples/engraver { left_line, lines, words }
import /examples/page { Page, Scanner }
import /scorecut { Cutter }

// The first few of the ten staves, and a mark of 40 rows at each of `marks`.
fn marked_page(marks: [Int], staves: Int = 10) -> Canvas {
  var page = staves_at(ten_tops()[..staves])
  for top in marks { page.box(1000, top, 1100, top + 40) }
  page
}

test "a title is divided off just if the strip is taller than the limit" {
  page = marked_page([100])
  strips = strips_of(page, height_limit: 381)
  expect listing(strips[..1]) == "0 in 100-139"
  expect strips[1..] == strips_of(marked_page([]))

  fitting = strips_of(page, height_limit: each(382, Int.max_value()))
  expect fitting.size == 10 and listing(fitting[..1]) == "1 in 100-481"
  expect fitting == strips_of(page)
}

test "a strip is divided at its tallest band, and so is each piece that's still too tall" {
  (marks, height_limit, expected) = each<([Int], Int, Str)>(
    ([100, 300], 200, "0 in 100-139, 1 in 300-481"),
    ([100, 300], 150, "0 in 100-139, 0 in 300-339, 1 in 400-481"),
    ([200, 300], 200, "0 in 200-239, 1 in 300-481"),
    ([320], 100, "0 in 320-359, 1 in 400-481"),
    ([321], 100, "1 in 321-481"),
  )

  strips = strips_of(marked_page(marks), reach: 0, height_limit)
  piece_count = strips.size - 9
  expect listing(strips[..piece_count]) == expected
  expect describe(strips[piece_count..]) == "1 1 1 1 1 1 1 1 1"
}

test "a footer is divided off, and so are marks on a page with no staves" {
  strips = strips_of(marked_page([3300]), height_limit: 300)
  expect describe(strips) == "1 1 1 1 1 1 1 1 1 1 0" and listing(strips[10..]) == "0 in 3300-3339"

  marks = strips_of(marked_page([100, 3300], staves: 0), height_limit: 300)
  expect listing(marks) == "0 in 100-139, 0 in 3300-3339"
}

test "only the piece that touches border is flagged, and the border isn't divided" {
  var page = marked_page([]), stroke = Canvas.new(2480, 3508)
  page.frame(30)
  page.box(10, 200, 151, 203)
  stroke.box(30, 200, 151, 203)

  strips = strips_of(page, reach: 300, height_limit: 200)
  music = music_of(strips)
  expect describe(music) == "0b 1 1 1 1 1 1 1 1 1 1"
  expect music[0].picture == strips_of(stroke)[0].picture
  expect borders_of(strips) == borders_of(strips_of(page, reach: 300))
}

test "only the pieces that are torn are flagged" {
  var page = marked_page([100])
  page.box(1500, 440, 1503, 701)
  strips = strips_of(page, height_limit: 300)
  expect describe(strips) == "0 1~ ~1 1 1 1 1 1 1 1 1" and listing(strips[..1]) == "0 in 100-139"
}

test "a strip that can't be divided comes out too tall" {
  page = marked_page([])
  strips = strips_of(page, height_limit: 1)
  expect strips.size == 10 and strips == strips_of(page)
}

test "a speck of dust ends a blank band" {
  var page = marked_page([100])
  for y in 179..400 by 40 { page.box(2400, y, 2401, y + 1) }
  expect listing(strips_of(page, height_limit: 200)[..1]) == "1 in 100-481"
}

test "the height limit lasts from page to page" {
  page = marked_page([100, 3300])
  var cutter = Cutter.with_height_limit(2480, each(0, 300), 300)
  pages = List.filled_by(2, _ => cut_with(edit cutter, page))
  expect pages[0].size == 12 and pages[0] == pages[1]
}

test "joined staves stay together, though a break in their line leaves a blank band" {
  var page = marked_page([100], staves: 2)
  page.box(200, 400, 203, 550)
  page.box(200, 592, 203, 742)
  strips = strips_of(page, height_limit: each(1, 400))
  expect listing(strips) == "0 in 100-139, 2 in 400-741"
}

test "joined staves stay together, though the border hides their line" {
  var page = marked_page([100, 3300])
  page.box(0, 0, 220, 3508)
  music = music_of(strips_of(page, reach: 300, height_limit: 200))
  expect listing(music) == "0 in 100-139, 10b in 400-2821, 0 in 3300-3339"
}

test "a staff isn't divided, though its spaces are blank bands" {
  var page = marked_page([100], staves: 0)
  line_count = each(5, 6)
  for line in 0..line_count { page.box(200, 400 + 50 * line, 2280, 404 + 50 * line) }
  strips = strips_of(page, height_limit: 1)
  expect listing(strips) == "0 in 100-139, 1 in 400-{353 + 50 * line_count}"
}

// A page with a title and a footer that begin in the margin, and lines from 8 to 58 between them.
fn titled_page(staff_tops: [F64], drum_tops: [F64]) -> Page {
  scanner = Scanner { pixels_per_space: 20.0, tilt_degrees: each(-3.0, 0.0, 3.0) }
  var page = Page.new(64.0, 64.0, scanner), rng = random.new(1)
  for baseline in [4.0, 61.0] { words(edit page, edit rng, 10.0, 30.0, baseline) }
  for top in staff_tops { lines(edit page, 8.0, 58.0, top) }
  for top in drum_tops { lines(edit page, 8.0, 58.0, top, count: 1) }
  page
}

// Divides a page's strips wherever they can be, and describes the music.
fn describe_divided(page: Page, reach: Int) -> Text {
  describe(music_of(strips_of(Canvas.of(page), reach, height_limit: 1)))
}

test "one-line staves stay with their system, though the border hides their line" {
  var page = titled_page([30.0], [12.0, 21.0, 43.0, 52.0])
  page.box(-9.0, -9.0, 8.5, 70.0)
  expect describe_divided(page, reach: 300) == "0 1b 0"
}

test "a one-line staff is divided off if the border is a space clear" {
  var page = titled_page([30.0], [21.0, 43.0])
  page.box(-9.0, -9.0, 6.9, 70.0)
  expect describe_divided(page, reach: 300) == "0 0 1 0 0"
}

test "a one-line staff stays with its system just if three quarters of their line is there" {
  var page = titled_page([30.0], [12.0, 52.0])
  left_line(edit page, 8.0, 12.0, 48.0)
  (length, expected) = each((3.5, "0 1 0"), (5.5, "0 0 1 0 0"))
  for top in [19.0, 40.0] { page.erase(7.0, top, 9.0, top + length) }
  expect describe_divided(page, reach: 0) == expected
}

test "a hidden line may pass a short staff on its way to a one-line staff" {
  var page = titled_page([14.0], [44.0])
  lines(edit page, 30.0, 58.0, 28.0)
  page.box(-9.0, -9.0, 8.5, 70.0)
  expect describe_divided(page, reach: 300) == "0 2b 0"
}

test "a stroke that's too short for a staff is divided off, though the border could hide a line" {
  var page = marked_page([])
  page.box(0, 0, 220, 3508)
  page.box(10, 200, 340, 203)
  music = music_of(strips_of(page, reach: 300, height_limit: 200))
  expect describe(music) == "0b 10b"
}

test "staves that stand side by side stay together, though tilt leaves a blank band between them" {
  var page =
    Page.new(120.0, 30.0, Scanner { pixels_per_space: 20.0, tilt_degrees: each(-4.0, 4.0) })
  for left in [4.0, 104.0] { lines(edit page, left, left + 12.0, 13.0) }
  expect describe_divided(page, reach: 0) == "1"
}

test "beside a border, a title is divided off and a box that's close above its system isn't" {
  var page = three_pairs(400)
  draw_box(edit page, 400, 844)
  page.box(1000, 100, 1100, 140)
  page.box(0, 0, 60, 3508)
  music = music_of(strips_of(page, reach: 300, height_limit: 400))
  expect listing(music) == "0 in 100-139, 2 in 400-741, 2 in 844-1261, 2 in 1440-1781"
}
