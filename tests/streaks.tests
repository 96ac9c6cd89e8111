// Streaks and creases, which join nothing though they have breaks or touch notes.

import ./bordered { describe }
import ./plain { cut_plain, listing, rule_lines, staves_at, ten_tops, three_pairs }
import /examples/canvas { Canvas }

// Draws a streak that's two columns wide, from the page's first row to its last.
fn draw_streak(edit page: Canvas, x: Int, is_break: fn(Int) -> Bool) {
  for y in 0..page.height {
    if not is_break(y) { page.box(x, y, x + 2, y + 1) }
  }
}

test "a streak with a break just above the first staff is torn at each cut" {
  var page = staves_at(ten_tops())
  (first, last) = each((399, 399), (390, 393), (370, 373))
  draw_streak(edit page, 600, y => first <= y <= last)
  expect describe(cut_plain(page)) == "1~ ~1~ ~1~ ~1~ ~1~ ~1~ ~1~ ~1~ ~1~ ~1"
}

test "a streak with a break just above a later staff is cut through that break" {
  var page = staves_at(ten_tops())
  draw_streak(edit page, 600, y => 1160 <= y <= 1163)
  strips = cut_plain(page)
  expect describe(strips) == "1~ ~1~ ~1 1~ ~1~ ~1~ ~1~ ~1~ ~1~ ~1"
  expect strips[2].picture.top + strips[2].picture.height == 1160 and strips[3].picture.top == 1164
}

test "a streak with a break in every 100 rows joins nothing, on the staves or in the margin" {
  var page = staves_at(ten_tops())
  draw_streak(edit page, each(600, 100), y => y % 100 >= 96)
  expect describe(cut_plain(page)) == "1 1 1 1 1 1 1 1 1 1"
}

test "a streak with a break doesn't join one pair of staves to the next" {
  var page = three_pairs(400)
  draw_streak(edit page, 700, y => 910 <= y <= 913)
  strips = cut_plain(page)
  expect describe(strips) == "2 2~ ~2"
  expect (strips[0].picture.top, strips[0].picture.height, strips[1].picture.top) == (0, 910, 914)
}

test "a tall stroke above a left-hand line doesn't part its system" {
  var page = three_pairs(400)
  page.box(400, 816, 403, 916)
  expect listing(page) == "2 in 400-741, 2 in 816-1261, 2 in 1440-1781"
}

test "a left-hand line under a box joins ten staves" {
  var page = staves_at(ten_tops())
  page.box(400, 400, 403, 2822)
  page.box(400, 324, 464, 388)
  page.box(403, 327, 461, 385, is_black: false)
  expect listing(page) == "10 in 324-2821"
}

test "a streak that meets a note on a tilted page is torn at each cut" {
  var page = Canvas.new(2480, 3508)
  for top in ten_tops() {
    for step in 0..104 {
      rule_lines(edit page, 200 + 20 * step, 220 + 20 * step, top - step)
    }
  }

  page.box(600, 0, 601, 3508)
  page.box(596, 330, 599, 401)
  page.box(596, 320, 622, 340)
  expect describe(cut_plain(page)) == "1~ ~1~ ~1~ ~1~ ~1~ ~1~ ~1~ ~1~ ~1~ ~1"
}
