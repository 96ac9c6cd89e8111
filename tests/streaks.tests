// Streaks and creases, which join nothing though they have breaks or touch notes. Plain pages come
// first, and then engraved and random ones.

import random { Rng }
import ./helpers/chance { between, with_random_size }
import ./helpers/cutting { answers, cut_bordered, cut_by_system, cut_with, strips_of }
import ./helpers/engraved_pages { draw_pair, draw_pen_line, draw_staves, random_page, tilted_page }
import ./helpers/plain_pages { draw_box, rule_lines, staves_at, ten_staves, ten_tops, three_pairs }
import ./helpers/scores { Score, even_score }
import ./helpers/strips { describe, listing, music_of, staff_counts }
import /examples/canvas { Canvas }
import /examples/engraver { lines, note_head }
import /examples/page { Page, anybody }
import /scorecut { Cutter }

// Draws a streak that's two columns wide, from the page's first row to its last.
fn draw_streak(edit page: Canvas, x: Int, is_break: fn(Int) -> Bool) {
  for y in 0..page.height {
    if not is_break(y) { page.box(x, y, x + 2, y + 1) }
  }
}

test "a streak down the whole page is torn at each cut" {
  var page = ten_staves()
  page.box(600, 0, 602, 3508)
  expect describe(strips_of(page)) == "1~ ~1~ ~1~ ~1~ ~1~ ~1~ ~1~ ~1~ ~1~ ~1"
}

test "a streak joins nothing, though it has a fine break a little above each staff" {
  var page = ten_staves()
  page.box(600, 0, 602, 3508)
  distance = each(12, 20, 30, 60)
  for top in ten_tops() {
    page.box(600, top - distance, 602, top - distance + 2, is_black: false)
  }

  expect describe(strips_of(page)) == "1 1 1 1 1 1 1 1 1 1"
}

test "a streak with a break just above the first staff is torn at each cut" {
  var page = ten_staves()
  (first, last) = each((399, 399), (390, 393), (370, 373))
  draw_streak(edit page, 600, y => first <= y <= last)
  expect describe(strips_of(page)) == "1~ ~1~ ~1~ ~1~ ~1~ ~1~ ~1~ ~1~ ~1~ ~1"
}

test "a streak with a break just above a later staff is cut through that break" {
  var page = ten_staves()
  draw_streak(edit page, 600, y => 1160 <= y <= 1163)
  strips = strips_of(page)
  expect describe(strips) == "1~ ~1~ ~1 1~ ~1~ ~1~ ~1~ ~1~ ~1~ ~1"
  expect strips[2].picture.top + strips[2].picture.height == 1160 and strips[3].picture.top == 1164
}

test "a streak with a break in every 100 rows joins nothing, on the staves or in the margin" {
  var page = ten_staves()
  draw_streak(edit page, each(600, 100), y => y % 100 >= 96)
  expect describe(strips_of(page)) == "1 1 1 1 1 1 1 1 1 1"
}

test "a streak with a break doesn't join one pair of staves to the next" {
  var page = three_pairs(400)
  draw_streak(edit page, 700, y => 910 <= y <= 913)
  strips = strips_of(page)
  expect describe(strips) == "2 2~ ~2"
  expect (strips[0].picture.top, strips[0].picture.height, strips[1].picture.top) == (0, 910, 914)
}

test "a streak that meets a note on a tilted page is torn at each cut" {
  var page = Canvas.new(2480, 3508)
  for top in ten_tops() {
    for step in 0..104 {
      rule_lines(edit page, 200 + 20 * step, 220 + 20 * step, top - step)
    }
  }

  page.box(600, 0, 601, 3508)
  page.box(596, 330, 599, 401)
  page.box(596, 320, 622, 340)
  expect describe(strips_of(page)) == "1~ ~1~ ~1~ ~1~ ~1~ ~1~ ~1~ ~1~ ~1~ ~1"
}

test "a streak with a break above the first staff is told by how it runs on below the last" {
  var page = staves_at([400, 660, 920])

  // The last staff ends in row 1001. Each streak is given by its end, and whether it has a break
  // there too.
  (end, has_break, page_end, expected) = each(
    (1020, false, 3508, "3"),
    (1100, false, 3508, "1~ ~1~ ~1"),
    (1180, true, 3508, "3"),
    (1220, true, 3508, "1~ ~1~ ~1"),
    (1020, false, 1020, "3"),
    (1050, false, 1050, "1~ ~1~ ~1"),
    (1080, true, 1080, "3"),
    (1120, true, 1120, "1~ ~1~ ~1"),
  )

  draw_streak(edit page, 600, y => 396 <= y < 400 or (has_break and 1002 <= y < 1006) or y >= end)
  var cropped = Canvas.new(page.width, page_end)
  cropped.add(page)
  expect describe(strips_of(cropped)) == expected
}

test "the border hides a streak's ends, as the page's edges do" {
  var page = staves_at([400, 660, 920])
  draw_streak(edit page, 600, y => 396 <= y < 400 or 1002 <= y < 1006)
  var framed = Canvas.new(page.width, 1400)
  framed.add(page)
  framed.box(0, 0, 2480, 360)
  framed.box(0, 1140, 2480, 1400)
  expect describe(cut_bordered(framed, reach: 400).music) == "1b~ ~1~ ~1b"
}

test "a streak with a break just above the first staff holds every strip until the page ends" {
  var page = ten_staves(), cutter = Cutter.new(2480)
  draw_streak(edit page, 600, y => y == 399)
  strips_at = answers(edit cutter, page)
  expect strips_at[..page.height].all(strips => strips.is_empty())
  expect describe(strips_at[page.height]) == "1~ ~1~ ~1~ ~1~ ~1~ ~1~ ~1~ ~1~ ~1~ ~1"
}

test "the strips that wait for a streak's end come out together, soon after it" {
  var page = ten_staves(), cutter = Cutter.new(2480)
  draw_streak(edit page, 600, y => y == 399 or y > 3099)
  strips_at = answers(edit cutter, page)
  first_row = strips_at.find_where(strips => not strips.is_empty()) else panic("no strips")
  expect 3099 < first_row <= 3200
  expect describe(strips_at[first_row]) == "1~ ~1~ ~1~ ~1~ ~1~ ~1~ ~1~ ~1~ ~1~"
  expect strips_at[first_row + 1..page.height].all(strips => strips.is_empty())
  expect describe(strips_at[page.height]) == "~1"
}

test "a left-hand line isn't taken for a streak that was in its place on the page before" {
  has_break = each(false, true)
  var page = ten_staves(), cutter = Cutter.new(2480)
  draw_streak(edit page, 400, y => has_break and y == 399)
  expect describe(cut_with(edit cutter, page)) == "1~ ~1~ ~1~ ~1~ ~1~ ~1~ ~1~ ~1~ ~1~ ~1"

  second = answers(edit cutter, three_pairs(400))
  expect listing(second.flat_map(strips => strips)) == "2 in 400-741, 2 in 920-1261, 2 in 1440-1781"
  expect second[..page.height].sum(strips => strips.size) == 2
}

test "a broken streak, a whole one and a left-hand line under a box are told apart on one page" {
  var page = three_pairs(400)
  draw_box(edit page, 400, 844)
  draw_streak(edit page, 700, y => y == 399)
  draw_streak(edit page, 800, _ => false)
  expect describe(strips_of(page)) == "2~ ~2~ ~2"
}

test "a line that runs past the staves only joins them if it's near their left ends" {
  var page = tilted_page(32.0)
  page.pen = anybody
  lines(edit page, 10.0, 70.0, 6.0)
  lines(edit page, 10.0, 70.0, 20.0)
  (x, expected) = each((6.5, "1~ ~1"), (7.6, "2"), (10.9, "2"), (12.0, "1~ ~1"))
  page.stroke([(x, 0.0), (x, 32.0)])
  expect describe(cut_by_system(page)) == expected
}

test "a streak that runs down the whole page doesn't join staves, though their stems are beside it" {
  set_time_limit(120s)
  var page = tilted_page(64.0)
  draw_staves(edit page, [6.0, 20.0, 34.0, 48.0], [anybody, anybody, anybody, anybody])
  x = 13.0 + 0.7 * F64(each(0..28))
  page.stroke([(x, -5.0), (x + each(-2.0, 1.0), 70.0)], 0.2)
  expect describe(cut_by_system(page)) == "1~ ~1~ ~1~ ~1"
}

test "a streak doesn't join staves if it runs off the top of a tightly cropped scan" {
  var page = Page.new(80.0, 24.0)
  page.pen = anybody
  for top in [1.0, 15.0] { lines(edit page, 10.0, 70.0, top) }
  x = each(5.0, 20.0)
  page.stroke([(x, -5.0), (x, 19.5)], 0.2)
  expect describe(cut_by_system(page)) == "1~ ~1"
}

test "a streak that's more than a space from a left-hand line doesn't part its system" {
  set_time_limit(120s)
  var rng = random.new(each(0..40))
  var page = random_page(edit rng, max_tilt: 4.0)
  left = between(edit rng, 14.0, 22.0)
  page.pen = anybody
  for top in [14.0, 42.0] {
    draw_pair(edit page, edit rng, left, top, is_ruled: true)
    page.stroke([(left, top), (left, top + 16.0)], 0.18)
  }

  x = left + between(edit rng, 1.4, 3.0) * if rng.chance(0.5) { 1.0 } else { -1.0 }
  page.stroke([(x, -5.0), (x, 71.0)])
  expect describe(cut_by_system(page)) == "2~ ~2"
}

test "a streak of any thickness up to a space joins nothing" {
  var rng = random.new(each(0..20))
  var page = random_page(edit rng, max_tilt: 4.0)
  page.pen = anybody
  draw_pair(edit page, edit rng, 10.0, 14.0, is_ruled: true)
  draw_pen_line(edit page, edit rng, between(edit rng, 10.0, 25.0), -5.0, 70.0)
  expect describe(cut_by_system(page)) == "1~ ~1"
}

// This is beyond the bottom edge of an even score, however it tilts.
const below_page = 95.0

fn tilted_score(edit rng: Rng) -> Score {
  tilt_degrees = between(edit rng, -3.0, 3.0)
  even_score(edit rng, tilt_degrees, first_top: between(edit rng, 8.0, 16.0))
}

// Somewhere in the staves' first third, or in the margin.
fn streak_column(edit rng: Rng) -> F64 {
  if rng.chance(0.7) { between(edit rng, 26.0, 37.0) } else { between(edit rng, 5.0, 7.0) }
}

// Draws a streak that leans and wavers a little, with breaks of up to half a space.
fn draw_worn_streak(edit page: Page, edit rng: Rng, x: F64, top: F64, bottom: F64) {
  (lean, thickness) = (between(edit rng, -0.02, 0.02), between(edit rng, 0.1, 0.3))
  var y = top, waver = 0.0
  while y < bottom {
    end = min(y + between(edit rng, 2.0, 8.0), bottom)
    next_waver = between(edit rng, -0.1, 0.1)
    page.stroke(
      [(x + lean * (y - top) + waver, y), (x + lean * (end - top) + next_waver, end)],
      thickness,
    )
    y = end + thickness + between(edit rng, 0.1, 0.5)
    waver = next_waver
  }
}

fn expect_same_systems(score: Score) {
  expect staff_counts(strips_of(Canvas.of(score.page))) == score.staff_counts()
}

test "a worn streak down the whole page joins nothing" {
  set_time_limit(120s)
  var rng = random.new(each(0..60))
  var score = tilted_score(edit rng)
  x = streak_column(edit rng)
  draw_worn_streak(edit score.page, edit rng, x, -5.0, below_page)
  if rng.chance(0.3) { score.page.spoil(edit rng, dust: 0.0005, holes: 0.02) }
  expect_same_systems(score)
}

test "a worn streak that stops short of the page's edges joins nothing" {
  set_time_limit(120s)
  expect_no_join_by_short_streak(seed: each(0..30))
}

test "a worn streak that stops short joins nothing, even if its last break is close to its end" {
  // With this seed, too little of the streak follows that break to bring it back to full strength.
  expect_no_join_by_short_streak(seed: 612)
}

fn expect_no_join_by_short_streak(seed: Int) {
  var rng = random.new(seed)
  var score = tilted_score(edit rng)
  last = score.systems[score.systems.size - 1].tops
  (top, bottom) = (score.systems[0].tops[0] - 5.0, last[last.size - 1] + 16.0)
  x = streak_column(edit rng)
  draw_worn_streak(edit score.page, edit rng, x, top, bottom)
  expect_same_systems(score)
}

test "a worn streak joins nothing on a page that's cropped close above its first staff" {
  set_time_limit(120s)
  var rng = random.new(each(0..30))
  first_top = 0.1 + 3.0 * rng.float().powi(2)
  var score = even_score(edit rng, tilt_degrees: 0.0, first_top)
  x = streak_column(edit rng)
  draw_worn_streak(edit score.page, edit rng, x, -5.0, below_page)
  expect_same_systems(score)
}

test "a worn streak that runs into a black frame joins nothing, with a reach or without" {
  set_time_limit(120s)
  var rng = random.new(each(0..20))
  var score = tilted_score(edit rng)
  x = between(edit rng, 26.0, 37.0)
  draw_worn_streak(edit score.page, edit rng, x, -5.0, below_page)
  var page = Canvas.of(score.page)
  page.frame(20)
  expect staff_counts(music_of(strips_of(page, reach: each(0, 40)))) == score.staff_counts()
}

test "a streak joins nothing, whatever notes touch it" {
  set_time_limit(120s)
  var rng = random.new(each(0..100))
  tilt_degrees = between(edit rng, 2.5, 4.0) * if rng.chance(0.5) { 1.0 } else { -1.0 }
  scanner = with_random_size(edit rng, spaces: (10.0, 20.0), tilt_degrees)
  var page = Page.new(30.0, 56.0, scanner)

  // It's upright in the scan, so it leans on the paper.
  (x, lean) = (between(edit rng, 8.0, 9.0), tilt_degrees.to_radians())
  page.stroke([(x - 33.0 * lean, -5.0), (x + 33.0 * lean, 61.0)], 0.05)
  for top in [9.0, 23.0, 37.0] {
    lines(edit page, 2.0, 28.0, top)
    side = if rng.chance(0.5) { 1.0 } else { -1.0 }
    stem = x + lean * (top - 28.0) + side * between(edit rng, 0.0, 0.3)
    pitch = -F64(rng.between(3, 8)) / 2.0
    note_head(edit page, stem - 0.6 * side, top, pitch)
    page.stroke([(stem, top + pitch), (stem, top + max(pitch + 3.5, 0.0))])
  }

  expect describe(strips_of(Canvas.of(page))) == "1~ ~1~ ~1"
}

test "a streak that's whole at the first staff delays no strip, whatever breaks it has later" {
  set_time_limit(120s)
  var rng = random.new(each(0..30))
  var score = even_score(edit rng, tilt_degrees: 0.0, first_top: 10.0)
  x = streak_column(edit rng)
  score.page.stroke([(x, -5.0), (x, 15.0)], 0.2)
  draw_worn_streak(edit score.page, edit rng, x, 15.0, below_page)

  var cutter = Cutter.new(score.page.width), count = 0
  for y, row in score.page.scan().rows {
    for strip in cutter.push_row(row) {
      expect strip.staff_count == score.systems[count].tops.size
      count += 1

      // It's out within 6 spaces of the bottom of the next system's first staff.
      expect y <= score.page.pixel_at(x, score.systems[count].tops[0] + 4.0 + 6.0).1
    }
  }

  expect count == score.systems.size - 1
}
