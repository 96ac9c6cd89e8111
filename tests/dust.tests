// Loose specks, and the larger marks that they mustn't move.

import random { Rng }
import ./helpers/chance { between, random_scanner }
import ./helpers/cutting { strips_of }
import ./helpers/plain_pages { staves_at }
import ./helpers/strips { describe }
import /examples/canvas { Canvas }
import /examples/engraver { hairpin, left_line, staff, words }
import /examples/page { Page }

test "three specks don't hand a mark to the other staff" {
  (top, speck_rows, owner) = each((532, [586, 610, 635], 0), (580, [506, 531, 555], 1))
  size = each(1, 3)
  var page = staves_at([400, 660])
  page.box(1000, top, 1040, top + 30)
  for y in speck_rows { page.box(1020, y, 1020 + size, y + size) }

  strips = strips_of(page)
  expect describe(strips) == "1 1"
  for y in top..top + 30 {
    for x in 1000..1040 { expect strips[owner].picture.is_black(x, y) }
  }
}

// Three staves, with marks anywhere in their gaps. Some run from staff to staff, and have to be
// torn.
fn cluttered_page(edit rng: Rng) -> Page {
  var page = Page.new(60.0, 56.0, random_scanner(edit rng, spaces: (10.0, 20.0)))

  for top in [7.0, 25.0, 43.0] { staff(edit page, edit rng, 5.0, 55.0, top) }
  for _ in 0..8 {
    (x, y) =
      (between(edit rng, 8.0, 48.0), between(edit rng, 14.0, 22.0) + 18.0 * F64(rng.below(2)))
    match rng.below(3) {
      0 => page.oval(x, y, 2.0, 1.5)
      1 => words(edit page, edit rng, x, x + 4.0, y)
      else => hairpin(edit page, x, x + 6.0, y)
    }
  }

  if rng.chance(0.2) { page.stroke([(40.0, 9.0), (44.0, 27.0)], 0.3) }

  // A left-hand line that stops short doesn't lead on into the dust.
  if rng.chance(0.3) { left_line(edit page, 5.0, 7.0, 11.0) }
  page
}

test "however many loose specks there are, all other ink goes where it would without them" {
  set_time_limit(120s)
  expect_unmoved_by_specks(seed: each(0..60))
}

test "specks that happen to line up don't move a mark that's just midway between two staves" {
  // With each of these seeds, a few specks lie in a row, as the dashes of a worn line do. If they
  // passed for dashes, they would tip the mark.
  expect_unmoved_by_specks(seed: each(154, 3476, 4125))
}

fn expect_unmoved_by_specks(seed: Int) {
  var rng = random.new(seed)
  var page = cluttered_page(edit rng)
  clean = strips_of(Canvas.of(page))
  page.scatter_specks(edit rng, count: rng.between(10, 100).pow(2))
  dusty = strips_of(Canvas.of(page))

  // No speck is torn either, since the flags are the same.
  expect describe(dusty) == describe(clean)
  for at, strip in clean {
    picture = strip.picture
    for y in picture.top..picture.top + picture.height {
      for x in picture.left..picture.left + picture.width {
        if picture.is_black(x, y) { expect dusty[at].picture.is_black(x, y) }
      }
    }
  }
}
