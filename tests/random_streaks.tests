// Random scores, which have the same systems whatever streak or crease runs down them.

import random { Rng }
import ./helpers/cutting { strips_of }
import ./helpers/strips { describe, music_of, staff_counts }
import ./plain { between }
import /examples/canvas { Canvas }
import /examples/engraver { left_line, lines, note_head, staff }
import /examples/page { Page, Scanner }
import /scorecut { Cutter }

const height = 90.0

// Each system is given as the tops of its staves, which begin 14 spaces from the paper's edge.
data Score { page: Page, systems: List<List<F64>> }

fn random_score(edit rng: Rng, tilt_degrees: F64, first_top: F64) -> Score {
  scanner = Scanner { pixels_per_space: between(edit rng, 8.0, 14.0), tilt_degrees }
  var page = Page.new(100.0, height, scanner), systems = List<List<F64>>(), top = first_top

  // On ruled paper, the music begins after the staves do.
  is_ruled = rng.chance(0.3)
  left = if is_ruled { 19.0 } else { 14.0 }
  while top < height - 28.0 {
    var tops: List<F64> = [top]
    if rng.chance(0.3) {
      top += between(edit rng, 10.0, 12.0)
      tops.push(top)
      left_line(edit page, left, tops[0], top)
    }

    for staff_top in tops {
      staff(edit page, edit rng, left, 95.0, staff_top)
      if is_ruled { lines(edit page, 14.0, left, staff_top) }
    }

    systems.push(tops)
    top += between(edit rng, 12.0, 15.0)
  }

  Score { page, systems }
}

fn tilted_score(edit rng: Rng) -> Score {
  tilt_degrees = between(edit rng, -3.0, 3.0)
  random_score(edit rng, tilt_degrees, first_top: between(edit rng, 8.0, 16.0))
}

// Somewhere in the staves' first third, or in the margin.
fn streak_column(edit rng: Rng) -> F64 {
  if rng.chance(0.7) { between(edit rng, 26.0, 37.0) } else { between(edit rng, 5.0, 7.0) }
}

// Draws a streak that leans and wavers a little, with breaks of up to half a space.
fn draw_worn_streak(edit page: Page, edit rng: Rng, x: F64, top: F64, bottom: F64) {
  (lean, thickness) = (between(edit rng, -0.02, 0.02), between(edit rng, 0.1, 0.3))
  var y = top, waver = 0.0
  while y < bottom {
    end = min(y + between(edit rng, 2.0, 8.0), bottom)
    next_waver = between(edit rng, -0.1, 0.1)
    page.stroke(
      [(x + lean * (y - top) + waver, y), (x + lean * (end - top) + next_waver, end)],
      thickness,
    )
    y = end + thickness + between(edit rng, 0.1, 0.5)
    waver = next_waver
  }
}

fn expect_same_systems(page: Canvas, systems: [List<F64>], reach: Int = 0) {
  expect staff_counts(music_of(strips_of(page, reach))) == systems.map(tops => tops.size)
}

test "a worn streak down the whole page joins nothing" {
  set_time_limit(120s)
  var rng = random.new(each(0..60))
  var score = tilted_score(edit rng)
  x = streak_column(edit rng)
  draw_worn_streak(edit score.page, edit rng, x, -5.0, height + 5.0)
  if rng.chance(0.3) { score.page.spoil(edit rng, dust: 0.0005, holes: 0.02) }
  expect_same_systems(Canvas.of(score.page), score.systems)
}

test "nor does one that stops short of the page's edges" {
  set_time_limit(120s)
  expect_no_join_by_short_streak(seed: each(0..30))
}

test "even if its last break is close to its end" { expect_no_join_by_short_streak(seed: 612) }

fn expect_no_join_by_short_streak(seed: Int) {
  var rng = random.new(seed)
  var score = tilted_score(edit rng)
  last = score.systems[score.systems.size - 1]
  (top, bottom) = (score.systems[0][0] - 5.0, last[last.size - 1] + 16.0)
  x = streak_column(edit rng)
  draw_worn_streak(edit score.page, edit rng, x, top, bottom)
  expect_same_systems(Canvas.of(score.page), score.systems)
}

test "nor does one on a page that's cropped close above its first staff" {
  set_time_limit(120s)
  var rng = random.new(each(0..30))
  first_top = 0.1 + 3.0 * rng.float().powi(2)
  var score = random_score(edit rng, tilt_degrees: 0.0, first_top)
  x = streak_column(edit rng)
  draw_worn_streak(edit score.page, edit rng, x, -5.0, height + 5.0)
  expect_same_systems(Canvas.of(score.page), score.systems)
}

test "nor does one that runs into a black frame, with a reach or without" {
  set_time_limit(120s)
  var rng = random.new(each(0..20))
  var score = tilted_score(edit rng)
  x = between(edit rng, 26.0, 37.0)
  draw_worn_streak(edit score.page, edit rng, x, -5.0, height + 5.0)
  var page = Canvas.of(score.page)
  page.frame(20)
  expect_same_systems(page, score.systems, reach: each(0, 40))
}

test "a streak joins nothing, whatever notes touch it" {
  set_time_limit(120s)
  var rng = random.new(each(0..100))
  tilt_degrees = between(edit rng, 2.5, 4.0) * if rng.chance(0.5) { 1.0 } else { -1.0 }
  scanner = Scanner { pixels_per_space: between(edit rng, 10.0, 20.0), tilt_degrees }
  var page = Page.new(30.0, 56.0, scanner)

  // It's upright in the scan, so it leans on the paper.
  (x, lean) = (between(edit rng, 8.0, 9.0), tilt_degrees.to_radians())
  page.stroke([(x - 33.0 * lean, -5.0), (x + 33.0 * lean, 61.0)], 0.05)
  for top in [9.0, 23.0, 37.0] {
    lines(edit page, 2.0, 28.0, top)
    side = if rng.chance(0.5) { 1.0 } else { -1.0 }
    stem = x + lean * (top - 28.0) + side * between(edit rng, 0.0, 0.3)
    pitch = -F64(rng.between(3, 8)) / 2.0
    note_head(edit page, stem - 0.6 * side, top, pitch)
    page.stroke([(stem, top + pitch), (stem, top + max(pitch + 3.5, 0.0))])
  }

  expect describe(strips_of(Canvas.of(page))) == "1~ ~1~ ~1"
}

test "a streak that's whole at the first staff delays no strip, whatever breaks it has later" {
  set_time_limit(120s)
  var rng = random.new(each(0..30))
  var score = random_score(edit rng, tilt_degrees: 0.0, first_top: 10.0)
  x = streak_column(edit rng)
  score.page.stroke([(x, -5.0), (x, 15.0)], 0.2)
  draw_worn_streak(edit score.page, edit rng, x, 15.0, height + 5.0)

  var cutter = Cutter.new(score.page.width), count = 0
  for y, row in score.page.scan().rows {
    for strip in cutter.push_row(row) {
      expect strip.staff_count == score.systems[count].size
      count += 1

      // It's out within 6 spaces of the bottom of the next system's first staff.
      expect y <= score.page.pixel_at(x, score.systems[count][0] + 4.0 + 6.0).1
    }
  }

  expect count == score.systems.size - 1
}
