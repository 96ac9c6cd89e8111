// Streaks and creases, which join nothing though they have breaks or touch notes.

import ./helpers/cutting { answers, cut_bordered, cut_with, strips_of }
import ./helpers/plain_pages { draw_box, rule_lines, staves_at, ten_staves, ten_tops, three_pairs }
import ./helpers/strips { describe, listing }
import /examples/canvas { Canvas }
import /scorecut { Cutter }

// Draws a streak that's two columns wide, from the page's first row to its last.
fn draw_streak(edit page: Canvas, x: Int, is_break: fn(Int) -> Bool) {
  for y in 0..page.height {
    if not is_break(y) { page.box(x, y, x + 2, y + 1) }
  }
}

test "a streak with a break just above the first staff is torn at each cut" {
  var page = ten_staves()
  (first, last) = each((399, 399), (390, 393), (370, 373))
  draw_streak(edit page, 600, y => first <= y <= last)
  expect describe(strips_of(page)) == "1~ ~1~ ~1~ ~1~ ~1~ ~1~ ~1~ ~1~ ~1~ ~1"
}

test "a streak with a break just above a later staff is cut through that break" {
  var page = ten_staves()
  draw_streak(edit page, 600, y => 1160 <= y <= 1163)
  strips = strips_of(page)
  expect describe(strips) == "1~ ~1~ ~1 1~ ~1~ ~1~ ~1~ ~1~ ~1~ ~1"
  expect strips[2].picture.top + strips[2].picture.height == 1160 and strips[3].picture.top == 1164
}

test "a streak with a break in every 100 rows joins nothing, on the staves or in the margin" {
  var page = ten_staves()
  draw_streak(edit page, each(600, 100), y => y % 100 >= 96)
  expect describe(strips_of(page)) == "1 1 1 1 1 1 1 1 1 1"
}

test "a streak with a break doesn't join one pair of staves to the next" {
  var page = three_pairs(400)
  draw_streak(edit page, 700, y => 910 <= y <= 913)
  strips = strips_of(page)
  expect describe(strips) == "2 2~ ~2"
  expect (strips[0].picture.top, strips[0].picture.height, strips[1].picture.top) == (0, 910, 914)
}

test "a tall stroke above a left-hand line doesn't part its system" {
  var page = three_pairs(400)
  page.box(400, 816, 403, 916)
  expect listing(strips_of(page)) == "2 in 400-741, 2 in 816-1261, 2 in 1440-1781"
}

test "a left-hand line under a box joins ten staves" {
  var page = ten_staves()
  page.box(400, 400, 403, 2822)
  draw_box(edit page, 400, 324)
  expect listing(strips_of(page)) == "10 in 324-2821"
}

test "a streak that meets a note on a tilted page is torn at each cut" {
  var page = Canvas.new(2480, 3508)
  for top in ten_tops() {
    for step in 0..104 {
      rule_lines(edit page, 200 + 20 * step, 220 + 20 * step, top - step)
    }
  }

  page.box(600, 0, 601, 3508)
  page.box(596, 330, 599, 401)
  page.box(596, 320, 622, 340)
  expect describe(strips_of(page)) == "1~ ~1~ ~1~ ~1~ ~1~ ~1~ ~1~ ~1~ ~1~ ~1"
}

test "a streak with a break above the first staff is told by how it runs on below the last" {
  var page = staves_at([400, 660, 920])

  // The last staff ends in row 1001. Each streak is given by its end, and whether it has a break
  // there too.
  (end, has_break, page_end, expected) = each(
    (1020, false, 3508, "3"),
    (1100, false, 3508, "1~ ~1~ ~1"),
    (1180, true, 3508, "3"),
    (1220, true, 3508, "1~ ~1~ ~1"),
    (1020, false, 1020, "3"),
    (1050, false, 1050, "1~ ~1~ ~1"),
    (1080, true, 1080, "3"),
    (1120, true, 1120, "1~ ~1~ ~1"),
  )

  draw_streak(edit page, 600, y => 396 <= y < 400 or (has_break and 1002 <= y < 1006) or y >= end)
  var cropped = Canvas.new(page.width, page_end)
  cropped.add(page)
  expect describe(strips_of(cropped)) == expected
}

test "the border hides a streak's ends, as the page's edges do" {
  var page = staves_at([400, 660, 920])
  draw_streak(edit page, 600, y => 396 <= y < 400 or 1002 <= y < 1006)
  var framed = Canvas.new(page.width, 1400)
  framed.add(page)
  framed.box(0, 0, 2480, 360)
  framed.box(0, 1140, 2480, 1400)
  expect describe(cut_bordered(framed, reach: 400).music) == "1b~ ~1~ ~1b"
}

test "a system under a tall stroke comes out as soon as any other" {
  var page = staves_at([400, 660, 920, 1180])
  page.box(400, 400, 403, 1002)
  page.box(400, 0, 403, 396)
  var cutter = Cutter.new(page.width)
  strips = page.ink.rows[..1262 + 6 * 20].flat_map(row => cutter.push_row(row))
  expect describe(strips) == "3"
}

test "a streak with a break just above the first staff holds every strip until the page ends" {
  var page = ten_staves(), cutter = Cutter.new(2480)
  draw_streak(edit page, 600, y => y == 399)
  strips_at = answers(edit cutter, page)
  expect strips_at[..page.height].all(strips => strips.is_empty())
  expect describe(strips_at[page.height]) == "1~ ~1~ ~1~ ~1~ ~1~ ~1~ ~1~ ~1~ ~1~ ~1"
}

test "the strips that wait for a streak's end come out together, soon after it" {
  var page = ten_staves(), cutter = Cutter.new(2480)
  draw_streak(edit page, 600, y => y == 399 or y > 3099)
  strips_at = answers(edit cutter, page)
  first_row = strips_at.find_where(strips => not strips.is_empty()) else panic("no strips")
  expect 3099 < first_row <= 3200
  expect describe(strips_at[first_row]) == "1~ ~1~ ~1~ ~1~ ~1~ ~1~ ~1~ ~1~ ~1~"
  expect strips_at[first_row + 1..page.height].all(strips => strips.is_empty())
  expect describe(strips_at[page.height]) == "~1"
}

test "a left-hand line isn't taken for a streak that was in its place on the page before" {
  has_break = each(false, true)
  var page = ten_staves(), cutter = Cutter.new(2480)
  draw_streak(edit page, 400, y => has_break and y == 399)
  expect describe(cut_with(edit cutter, page)) == "1~ ~1~ ~1~ ~1~ ~1~ ~1~ ~1~ ~1~ ~1~ ~1"

  second = answers(edit cutter, three_pairs(400))
  expect listing(second.flat_map(strips => strips)) == "2 in 400-741, 2 in 920-1261, 2 in 1440-1781"
  expect second[..page.height].sum(strips => strips.size) == 2
}

test "a broken streak, a whole one and a left-hand line under a box are told apart on one page" {
  var page = three_pairs(400)
  draw_box(edit page, 400, 844)
  draw_streak(edit page, 700, y => y == 399)
  draw_streak(edit page, 800, _ => false)
  expect describe(strips_of(page)) == "2~ ~2~ ~2"
}
