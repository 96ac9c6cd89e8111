// Random pages with every way of joining staves, staves of every length, curl and large damage.

import random { Rng }
import ./helpers/chance { between, random_scanner }
import ./helpers/cutting { cut_by_system }
import ./helpers/scores { Score, System, varied_score }
import ./helpers/strips { describe }
import /examples/engraver { bracket, left_line, lines, staff, words }
import /examples/page { Page, Side }

fn curl(edit page: Page, edit rng: Rng) {
  side = if rng.chance(0.7) { Side.left } else { :right }
  page.curl(side, reach: between(edit rng, 20.0, 35.0), rise: between(edit rng, -2.0, 2.0))
}

// A tear takes a band of paper from all of a system's staves. With `lost_end`, one staff has
// nothing left beside the line.
type Damage = tear | blots | lost_end | worn_line

fn damage(edit page: Page, edit rng: Rng, system: System, kind: Damage) {
  (left, tops) = (system.left, system.tops)
  match kind {
    :tear => {
      start = left + between(edit rng, 0.6, 6.0)
      end = start + between(edit rng, 0.3, min(5.0, left + 9.0 - start))
      page.erase(start, tops[0] - 4.5, end, tops[tops.size - 1] + 8.5)
    }
    :blots => for top in tops {
      (x, y) = (left + between(edit rng, -1.0, 6.0), top + between(edit rng, 1.0, 3.0))
      size = between(edit rng, 1.0, 5.0)
      page.oval(x, y, size, size)
    }
    :lost_end => {
      top = tops[rng.below(tops.size)]
      page.erase(left + 0.3, top - 1.5, left + between(edit rng, 1.0, 8.0), top + 6.0)
    }
    // With fine wear on top, a break of this size still leaves three quarters of the line.
    :worn_line => for at in 1..tops.size {
      (top, length) = (tops[at - 1] + 4.0, tops[at] - tops[at - 1] - 4.0)
      start = top + 0.88 * length * rng.float()
      page.erase(left - 2.5, start, left + 0.5, start + 0.12 * length)
    }
  }
}

// Checks that each system gets one strip, with all of its own ink and no tear.
fn expect_whole_systems(take score: Score, edit rng: Rng) {
  var page = take score.page
  page.spoil(edit rng, dust: between(edit rng, 0.0, 0.0002), holes: between(edit rng, 0.0, 0.01))
  expect describe(cut_by_system(page))
    == score.systems.map(system => "{system.tops.size}").join(" ")
}

test "lines, braces and brackets join staves of any length" {
  var rng = random.new(each(0..40))
  expect_whole_systems(varied_score(edit rng, width: 70.0), edit rng)
}

test "lines, braces and brackets join their staves on a wide page that curls" {
  var rng = random.new(each(0..40))
  var score = varied_score(edit rng, width: 120.0)
  curl(edit score.page, edit rng)
  expect_whole_systems(score, edit rng)
}

test "damage at the staves' left ends doesn't part them" {
  kind = each(Damage.all)
  var rng = random.new(each(0..25))
  var score = varied_score(edit rng, width: 60.0)
  for at, system in score.systems {
    score.page.pen = u8(at + 1)
    damage(edit score.page, edit rng, system, kind)
  }

  curl(edit score.page, edit rng)
  expect_whole_systems(score, edit rng)
}

// What lies between the left ends of a system's staves and the line that joins them.
type Opening = ruled_paper | incipit | tear | tear_and_blots

fn draw_opening(edit page: Page, edit rng: Rng, system: System, kind: Opening) {
  (left, tops) = (system.left, system.tops)
  (start, pause) = (between(edit rng, 5.0, left), between(edit rng, 0.2, 4.0))
  match kind {
    :ruled_paper => for top in tops {
      lines(edit page, start, left, top)
      if rng.chance(0.5) {
        words(edit page, edit rng, start, left - 2.5, top + 2.7, size: 1.5)
      }
    }
    :incipit => for top in tops { staff(edit page, edit rng, 5.0, left - pause, top) }
    :tear => {
      end = left + between(edit rng, 1.0, 30.0)
      page.erase(left + 0.3, tops[0] - 4.5, end, tops[tops.size - 1] + 8.5)
    }
    :tear_and_blots => {
      damage(edit page, edit rng, system, :tear)
      damage(edit page, edit rng, system, :blots)
    }
  }
}

test "a left-hand line joins its staves wherever their own lines begin" {
  expect_joined_despite(each(Opening.all), seed: each(0..25))
}

test "on ruled paper, a left-hand line joins its staves though it's thin and leans" {
  // With this seed, the page tilts by 4 degrees and has only 7 pixels to a space, so a trail that
  // lags behind the line soon loses it.
  expect_joined_despite(:ruled_paper, seed: 330)
}

test "after an incipit, a left-hand line joins its staves though a bar line is beside it" {
  // With this seed, a trail that lags behind the line takes the incipit's bar line for it.
  expect_joined_despite(:incipit, seed: 517)
}

test "beside a tear, a left-hand line joins its staves though it runs through large blots" {
  // With this seed, the blots reach into the gap, and make the line look like a stem with notes.
  expect_joined_despite(:tear_and_blots, seed: 444)
}

fn expect_joined_despite(kind: Opening, seed: Int) {
  var rng = random.new(seed)
  scanner = random_scanner(edit rng, spaces: (7.0, 12.0))
  var page = Page.new(100.0, 90.0, scanner), systems = List<System>(), top = 10.0
  for _ in 0..2 {
    // A line that stands alone outside the staves is only known to join two, as README.md says.
    var system = System { left: between(edit rng, 15.0, 30.0), tops: [top] }
    for _ in 0..if kind is :tear | :tear_and_blots { 1 } else { rng.between(1, 2) } {
      top += between(edit rng, 8.0, 12.0)
      system.tops.push(top)
    }

    for staff_top in system.tops { staff(edit page, edit rng, system.left, 94.0, staff_top) }
    left_line(edit page, system.left, system.tops[0], top)
    if rng.chance(0.3) { bracket(edit page, system.left, system.tops[0], top) }
    draw_opening(edit page, edit rng, system, kind)
    systems.push(system)
    page.pen += 1
    top += between(edit rng, 14.0, 17.0)
  }

  expect_whole_systems(Score { page, systems }, edit rng)
}
