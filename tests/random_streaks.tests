// Random scores, which have the same systems whatever streak or crease runs down them.

import random { Rng }
import ./helpers/chance { between, with_random_size }
import ./helpers/cutting { strips_of }
import ./helpers/scores { Score, even_score }
import ./helpers/strips { describe, music_of, staff_counts }
import /examples/canvas { Canvas }
import /examples/engraver { lines, note_head }
import /examples/page { Page }
import /scorecut { Cutter }

// This is beyond the bottom edge of an even score, however it tilts.
const below_page = 95.0

fn tilted_score(edit rng: Rng) -> Score {
  tilt_degrees = between(edit rng, -3.0, 3.0)
  even_score(edit rng, tilt_degrees, first_top: between(edit rng, 8.0, 16.0))
}

// Somewhere in the staves' first third, or in the margin.
fn streak_column(edit rng: Rng) -> F64 {
  if rng.chance(0.7) { between(edit rng, 26.0, 37.0) } else { between(edit rng, 5.0, 7.0) }
}

// Draws a streak that leans and wavers a little, with breaks of up to half a space.
fn draw_worn_streak(edit page: Page, edit rng: Rng, x: F64, top: F64, bottom: F64) {
  (lean, thickness) = (between(edit rng, -0.02, 0.02), between(edit rng, 0.1, 0.3))
  var y = top, waver = 0.0
  while y < bottom {
    end = min(y + between(edit rng, 2.0, 8.0), bottom)
    next_waver = between(edit rng, -0.1, 0.1)
    page.stroke(
      [(x + lean * (y - top) + waver, y), (x + lean * (end - top) + next_waver, end)],
      thickness,
    )
    y = end + thickness + between(edit rng, 0.1, 0.5)
    waver = next_waver
  }
}

fn expect_same_systems(score: Score) {
  expect staff_counts(strips_of(Canvas.of(score.page))) == score.staff_counts()
}

test "a worn streak down the whole page joins nothing" {
  set_time_limit(120s)
  var rng = random.new(each(0..60))
  var score = tilted_score(edit rng)
  x = streak_column(edit rng)
  draw_worn_streak(edit score.page, edit rng, x, -5.0, below_page)
  if rng.chance(0.3) { score.page.spoil(edit rng, dust: 0.0005, holes: 0.02) }
  expect_same_systems(score)
}

test "nor does one that stops short of the page's edges" {
  set_time_limit(120s)
  expect_no_join_by_short_streak(seed: each(0..30))
}

test "even if its last break is close to its end" { expect_no_join_by_short_streak(seed: 612) }

fn expect_no_join_by_short_streak(seed: Int) {
  var rng = random.new(seed)
  var score = tilted_score(edit rng)
  last = score.systems[score.systems.size - 1].tops
  (top, bottom) = (score.systems[0].tops[0] - 5.0, last[last.size - 1] + 16.0)
  x = streak_column(edit rng)
  draw_worn_streak(edit score.page, edit rng, x, top, bottom)
  expect_same_systems(score)
}

test "nor does one on a page that's cropped close above its first staff" {
  set_time_limit(120s)
  var rng = random.new(each(0..30))
  first_top = 0.1 + 3.0 * rng.float().powi(2)
  var score = even_score(edit rng, tilt_degrees: 0.0, first_top)
  x = streak_column(edit rng)
  draw_worn_streak(edit score.page, edit rng, x, -5.0, below_page)
  expect_same_systems(score)
}

test "nor does one that runs into a black frame, with a reach or without" {
  set_time_limit(120s)
  var rng = random.new(each(0..20))
  var score = tilted_score(edit rng)
  x = between(edit rng, 26.0, 37.0)
  draw_worn_streak(edit score.page, edit rng, x, -5.0, below_page)
  var page = Canvas.of(score.page)
  page.frame(20)
  expect staff_counts(music_of(strips_of(page, reach: each(0, 40)))) == score.staff_counts()
}

test "a streak joins nothing, whatever notes touch it" {
  set_time_limit(120s)
  var rng = random.new(each(0..100))
  tilt_degrees = between(edit rng, 2.5, 4.0) * if rng.chance(0.5) { 1.0 } else { -1.0 }
  scanner = with_random_size(edit rng, spaces: (10.0, 20.0), tilt_degrees)
  var page = Page.new(30.0, 56.0, scanner)

  // It's upright in the scan, so it leans on the paper.
  (x, lean) = (between(edit rng, 8.0, 9.0), tilt_degrees.to_radians())
  page.stroke([(x - 33.0 * lean, -5.0), (x + 33.0 * lean, 61.0)], 0.05)
  for top in [9.0, 23.0, 37.0] {
    lines(edit page, 2.0, 28.0, top)
    side = if rng.chance(0.5) { 1.0 } else { -1.0 }
    stem = x + lean * (top - 28.0) + side * between(edit rng, 0.0, 0.3)
    pitch = -F64(rng.between(3, 8)) / 2.0
    note_head(edit page, stem - 0.6 * side, top, pitch)
    page.stroke([(stem, top + pitch), (stem, top + max(pitch + 3.5, 0.0))])
  }

  expect describe(strips_of(Canvas.of(page))) == "1~ ~1~ ~1"
}

test "a streak that's whole at the first staff delays no strip, whatever breaks it has later" {
  set_time_limit(120s)
  var rng = random.new(each(0..30))
  var score = even_score(edit rng, tilt_degrees: 0.0, first_top: 10.0)
  x = streak_column(edit rng)
  score.page.stroke([(x, -5.0), (x, 15.0)], 0.2)
  draw_worn_streak(edit score.page, edit rng, x, 15.0, below_page)

  var cutter = Cutter.new(score.page.width), count = 0
  for y, row in score.page.scan().rows {
    for strip in cutter.push_row(row) {
      expect strip.staff_count == score.systems[count].tops.size
      count += 1

      // It's out within 6 spaces of the bottom of the next system's first staff.
      expect y <= score.page.pixel_at(x, score.systems[count].tops[0] + 4.0 + 6.0).1
    }
  }

  expect count == score.systems.size - 1
}
