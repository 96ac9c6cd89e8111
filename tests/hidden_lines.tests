// Borders that touch or hide a left-hand line, and borders that only come near one.

import random { Rng }
import ./helpers/chance { random_scanner }
import ./helpers/cutting { cut_bordered, strips_of }
import ./helpers/plain_pages { heavy_staves }
import ./helpers/strips { describe, staff_counts }
import /examples/canvas { Canvas }
import /examples/engraver { brace, bracket, left_line, lines, staff }
import /examples/page { Page, Scanner }

test "a border that hides the staves' left ends joins them all" {
  var page = heavy_staves(is_paired: each(true, false))
  page.box(0, 0, each(200, 220, 290), 3508)
  expect describe(cut_bordered(page).music) == "10b"
}

test "a border that's a space clear of the staves' left ends joins nothing" {
  is_paired = each(true, false)
  var page = heavy_staves(is_paired)
  clean = strips_of(page)
  page.box(0, 0, 180, 3508)
  expect cut_bordered(page).music == clean
}

test "a border that stops or recedes only joins the staves that it reaches" {
  var page = heavy_staves(is_paired: true)
  page.box(0, 0, 220, 1300)
  (depth, expected) = each((0, "4b 2 2 2"), (100, "6b 2 2"))
  page.box(0, 0, depth, 3508)
  expect describe(cut_bordered(page).music) == expected
}

test "a line still joins its staves if the border hides their ends, and leaves it bare" {
  var page = heavy_staves(is_paired: true)
  for top in [380, 640] { page.box(0, top, 290, top + 120) }
  expect describe(cut_bordered(page).music) == "2b 2 2 2 2"
}

test "a bulge in a gap only joins the staves if the rest of a line is there" {
  (is_paired, expected) = each((true, "2b 2 2 2 2"), (false, "1 1 1 1 1 1 1 1 1 1"))
  var page = heavy_staves(is_paired)
  page.box(0, 0, 100, 3508)
  page.box(0, 520, 240, 625)
  expect describe(cut_bordered(page).music) == expected
}

test "on ruled paper, a line joins its staves though a bulge hides its middle" {
  var page = heavy_staves(is_paired: false)
  page.box(260, 400, 263, 743)
  page.box(0, 520, 290, 625)
  expect describe(cut_bordered(page).music) == "2b 1 1 1 1 1 1 1 1"
}

test "a line on the page's very edge is border, and still joins its staves" {
  var page = Page.new(40.0, 50.0, Scanner { pixels_per_space: 20.0 })
  for top in [6.0, 20.0, 36.0] { lines(edit page, 0.0, 35.0, top) }
  left_line(edit page, 0.0, 6.0, 20.0)
  expect describe(cut_bordered(Canvas.of(page), reach: 100).music) == "2b 1"
}

test "a hidden line keeps a one-line staff with its system, though the next one is nearer" {
  var page = Page.new(40.0, 40.0, Scanner { pixels_per_space: 20.0 })
  for top in [6.0, 28.0] { lines(edit page, 5.0, 35.0, top) }
  lines(edit page, 5.0, 35.0, 21.0, count: 1)
  page.box(0.0, 0.0, 5.5, 22.0)

  outcome = cut_bordered(Canvas.of(page), reach: 200)
  expect describe(outcome.music) == "1b 1" and outcome.music[0].picture.is_black(400, 420)
}

test "a hidden line may pass short staves on its way" {
  var page = Page.new(50.0, 56.0, Scanner { pixels_per_space: 20.0 })
  for top in [6.0, 45.0] { lines(edit page, 5.0, 45.0, top) }
  for top in [19.0, 32.0] { lines(edit page, 25.0, 45.0, top) }
  page.box(0.0, 0.0, 5.5, 56.0)
  expect describe(cut_bordered(Canvas.of(page), reach: 200).music) == "4b"
}

test "a border along the top doesn't join staves, though it all but touches the first" {
  var page = heavy_staves(is_paired: false)
  page.frame(30)
  page.box(0, 0, 2480, 399)
  expect describe(cut_bordered(page, reach: 450).music) == "1 1 1 1 1 1 1 1 1 1"
}

test "a border that's clear of a tall system doesn't join it to the next, though the page curls" {
  var page = Page.new(70.0, 100.0, Scanner { pixels_per_space: 12.0 })
  for at in 0..8 { lines(edit page, 6.0, 66.0, 6.0 + 12.0 * F64(at)) }
  left_line(edit page, 6.0, 6.0, 78.0)
  page.curl(:left, reach: 30.0, rise: each(-2.0, 2.0))
  page.box(0.0, 0.0, 4.7, 100.0)
  expect describe(cut_bordered(Canvas.of(page), reach: 100).music) == "7 1"
}

const tops = [8.0, 20.0, 34.0, 46.0]

// Two pairs of staves on a tilted page, whose left ends are 9 spaces from the paper's edge.
fn two_pairs(edit rng: Rng) -> Page {
  scanner = random_scanner(edit rng, spaces: (12.0, 21.0))
  var page = Page.new(64.0, 58.0, scanner)
  for top in tops { staff(edit page, edit rng, 9.0, 58.0, top) }
  for first in [8.0, 34.0] {
    left_line(edit page, 9.0, first, first + 12.0)
    if rng.chance(0.3) {
      brace(edit page, 9.0, first, first + 12.0)
    } else if rng.chance(0.3) {
      bracket(edit page, 9.0, first, first + 12.0)
    }
  }

  page
}

test "wherever a border lies, it never parts joined staves" {
  var rng = random.new(each(0..150))
  drawn = two_pairs(edit rng)
  var page = Canvas.of(drawn)
  reach = page.width / 4
  if rng.chance(0.5) {
    page.shadow(edit rng, :left, rng.between(reach / 3, reach), F64(rng.between(100, 900)))
  }

  for _ in 0..rng.below(4) {
    top = rng.between(-100, page.height)
    page.box(0, top, rng.between(reach / 3, reach), top + rng.between(100, 500))
  }

  music = cut_bordered(page, reach).music
  owners = tops.map(top => {
    (x, y) = drawn.pixel_at(58.0, top + 2.0)
    music.find_where(strip => strip.picture.is_black(x, y))
  })

  expect owners[0] is not none
    and owners[0] == owners[1]
    and owners[2] is not none
    and owners[2] == owners[3]
}

test "on a tilted page, a border that's a space clear of the staves joins nothing" {
  var rng = random.new(each(0..40))
  var page = two_pairs(edit rng)
  page.box(-9.0, -9.0, 7.9, 70.0)
  expect staff_counts(cut_bordered(Canvas.of(page), reach: page.width / 4).music) == [2, 2]
}
