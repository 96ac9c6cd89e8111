// Guitar chord diagrams, and staves that look a little like them.

import random { Rng }
import ./helpers/chance { between, random_scanner }
import ./helpers/cutting { cut_by_system, strips_of }
import ./helpers/plain_pages { rule_lines, staves_at }
import ./helpers/strips { describe, listing }
import /examples/canvas { Canvas }
import /examples/engraver { lines, staff, words }
import /examples/page { Page }

// Staves at 400 and 800, and a row of diagrams that are each 102 pixels square.
fn page_with_diagrams(lefts: [Int], top: Int) -> Canvas {
  var page = staves_at([400, 800])
  for left in lefts {
    rule_lines(edit page, left, left + 102, top, count: 6)
    for x in left..=left + 100 by 20 { page.box(x, top, x + 2, top + 102) }
  }

  page
}

test "chord diagrams that stand side by side stay with their staff" {
  page = page_with_diagrams(each<[Int]>([800, 940], [800, 940, 1080, 1600]), top: 660)
  expect listing(strips_of(page)) == "1 in 400-481, 1 in 660-881"
}

test "a height limit only parts chord diagrams from their staff at a blank band" {
  (top, expected) =
    each((660, "1 in 400-481, 1 in 660-881"), (650, "1 in 400-481, 0 in 650-751, 1 in 800-881"))
  page = page_with_diagrams([800, 940], top)
  expect listing(strips_of(page, height_limit: 150)) == expected
}

test "tablature with a break in it is a staff" {
  var page = staves_at([400, 920])
  rule_lines(edit page, 200, 2280, 660, count: 6)
  page.box(902, 660, 940, 762, is_black: false)
  expect listing(strips_of(page)) == "1 in 400-481, 1 in 660-761, 1 in 920-1001"
}

test "a staff that's only as long as two diagrams is a staff" {
  var page = staves_at([400, 920])
  rule_lines(edit page, 200, 442, 660)
  expect listing(strips_of(page)) == "1 in 400-481, 1 in 660-741, 1 in 920-1001"
}

// It has a staff for the first system at 6, and its pen is ready for the second.
fn begin_page(edit rng: Rng) -> Page {
  var page = Page.new(70.0, 48.0, random_scanner(edit rng, spaces: (8.0, 20.0)))

  staff(edit page, edit rng, 5.0, 65.0, 6.0)
  page.pen = 2
  page
}

// Draws a diagram whose frets are a space apart, with a name and some finger dots.
fn draw_diagram(edit page: Page, edit rng: Rng, strings: [F64], top: F64, frets: Int) {
  (left, right) = (strings[0], strings[strings.size - 1])
  words(edit page, edit rng, left, right, top - 0.8)
  lines(edit page, left, right, top, count: frets)
  for x in strings {
    page.stroke([(x, top), (x, top + F64(frets - 1))])
    if rng.chance(0.3) {
      page.oval(x, top + 0.5 + F64(rng.below(frets - 1)), 0.7, 0.7)
    }
  }
}

test "any row of chord diagrams stays with its staff" {
  set_time_limit(120s)
  var rng = random.new(each(0..100))
  var page = begin_page(edit rng), left = between(edit rng, 10.0, 20.0)
  (string_count, frets, pitch) = (rng.between(4, 7), rng.between(5, 6), between(edit rng, 0.7, 1.2))
  for _ in 0..rng.between(2, 5) {
    strings = List.filled_by(string_count, at => left + pitch * F64(at))
    draw_diagram(edit page, edit rng, strings, top: 25.0, frets)
    left = strings[string_count - 1] + between(edit rng, 0.6, 2.5)
  }

  staff(edit page, edit rng, 5.0, 65.0, 34.5)
  page.spoil(edit rng, dust: between(edit rng, 0.0, 0.0002), holes: between(edit rng, 0.0, 0.01))
  expect describe(cut_by_system(page)) == "1 1"
}

test "a staff isn't taken for diagrams, whether it's full of breaks or of upright lines" {
  var rng = random.new(each(0..30))
  var page = begin_page(edit rng)
  if rng.chance(0.5) {
    staff(edit page, edit rng, 5.0, 65.0, 24.0)
    for x in 10..62 by rng.between(6, 9) { page.erase(F64(x), 18.0, F64(x) + 0.6, 34.0) }
  } else {
    lines(edit page, 5.0, 65.0, 24.0)
    for x in 5..=65 by rng.between(1, 3) { page.stroke([(F64(x), 24.0), (F64(x), 28.0)]) }
  }

  expect describe(strips_of(Canvas.of(page))) == "1 1"
}
