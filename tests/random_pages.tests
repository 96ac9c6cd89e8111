// Random pages of ordinary music, and of nonsense.

import random
import ./helpers/chance { between, random_scanner, with_random_tilt }
import ./helpers/cutting { cut_by_system }
import ./helpers/strips { describe, true_tears }
import /examples/engraver { hairpin, left_line, staff, words }
import /examples/page { Page, anybody }

test "random music is cut into its systems" {
  var rng = random.new(each(0..60))
  scanner = random_scanner(edit rng, spaces: (7.0, 14.0))
  var page = Page.new(70.0, 100.0, scanner), top = 8.0, staff_counts = List<Text>()
  while top < 65.0 {
    (left, right) = (between(edit rng, 6.0, 12.0), between(edit rng, 40.0, 64.0))
    (first_top, count) = (top, rng.between(1, 3))
    for at in 0..count {
      if at > 0 { top += between(edit rng, 8.0, 12.0) }
      staff(edit page, edit rng, left, right, top)
    }

    if count > 1 { left_line(edit page, left, first_top, top) }
    match rng.below(3) {
      0 => top += between(edit rng, 11.0, 14.0)
      1 => {
        words(edit page, edit rng, left + 5.0, right, top + 8.5)
        top += 18.0
      }
      else => {
        hairpin(edit page, left + 9.0, left + 20.0, top + 7.7)
        top += 17.0
      }
    }

    staff_counts.push("{count}")
    page.pen += 1
  }

  page.spoil(edit rng, dust: between(edit rng, 0.0, 0.0002), holes: between(edit rng, 0.0, 0.01))
  expect describe(cut_by_system(page)) == staff_counts.join(" ")
}

test "on a page of nonsense, no pixel is lost and just the torn strips are flagged" {
  var rng = random.new(each(0..300))
  (width, height) = (between(edit rng, 1.0, 50.0), between(edit rng, 1.0, 70.0))
  var page = Page.new(width, height, with_random_tilt(edit rng, 6.0, max_tilt: 10.0))

  page.pen = anybody

  // Staves of any size and slope, which may cross each other and the edges.
  for _ in 0..rng.below(8) {
    (left, top) = (between(edit rng, -9.0, width / 2.0), between(edit rng, -3.0, height))
    (length, drop, space) =
      (between(edit rng, 5.0, 50.0), rng.normal(), between(edit rng, 0.7, 1.5))
    for line in 0..5 {
      y = top + space * F64(line)
      page.stroke([(left, y), (left + length, y + drop)])
    }
  }

  for _ in 0..rng.below(4) {
    scribble = List.filled_by(3, _ => (width * rng.float(), height * rng.float()))
    page.stroke(scribble, rng.float())
  }

  page.spoil(edit rng, dust: rng.float().powi(4) / 4.0, holes: rng.float().powi(4) / 4.0)
  strips = cut_by_system(page)
  expect strips.map(strip => (strip.is_torn_above, strip.is_torn_below)) == true_tears(strips)
}
