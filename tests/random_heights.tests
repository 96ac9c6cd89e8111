// Compares random pages that are cut with a height limit and without one.

import random { Rng }
import ./helpers/chance { with_random_tilt }
import ./helpers/cutting { answers }
import ./helpers/strips { is_touching, music_of, true_tears }
import /examples/canvas { Canvas }
import /examples/engraver { left_line, staff }
import /examples/page { Page }
import /scorecut { Cutter }
import /src/band { Band, Pixel }
import /src/strip { Strip, crop }

// Draws tilted systems, often with a break in their line, and marks and strokes all over the page.
// It also returns a black pixel of each staff.
fn random_marked_page(edit rng: Rng) -> (Canvas, List<Pixel>) {
  scanner = with_random_tilt(edit rng, pixels_per_space: 12.0)
  var drawn = Page.new(50.0, 160.0, scanner), staves = List<(Int, Int)>()
  for system in 0..rng.below(4) {
    first = 20.0 + 45.0 * F64(system)
    tops = List.filled_by(rng.between(1, 2), at => first + 24.0 * F64(at))
    for top in tops {
      staff(edit drawn, edit rng, 14.0, 42.0, top)
      staves.push(drawn.pixel_at(42.0, top + 2.0))
    }

    if tops.size == 2 { left_line(edit drawn, 14.0, first, tops[1]) }
    if rng.chance(0.7) { drawn.erase(13.0, first + 12.0, 15.0, first + 16.0) }
  }

  var page = Canvas.of(drawn)
  for _ in 0..rng.below(25) {
    (left, top) = (if rng.chance(0.2) { 0 } else { rng.between(300, 590) }, rng.below(page.height))
    page.box(left, top, left + rng.between(1, 50), top + rng.between(1, 20))
  }

  for _ in 0..rng.below(3) {
    (left, top) = (rng.between(350, 590), rng.below(page.height))
    page.box(left, top, left + 2, top + 350)
  }

  page.frame(rng.below(2) * 12)
  (page, staves.map(((x, y)) => Pixel { x, y }))
}

fn answers_with(page: Canvas, height_limit: Int) -> List<List<Strip>> {
  var cutter = Cutter.with_height_limit(page.width, 30, height_limit)
  answers(edit cutter, page)
}

// The rule under "Tall strips" in README.md, for a strip that has ink in `rows`. Returns the first
// and last row of each piece.
fn slow_pieces(rows: [Int], staff_rows: [Int], height_limit: Int) -> List<(Int, Int)> {
  (first, last) = (rows[0], rows[rows.size - 1])
  var tallest = 39, division = 0
  for at in 1..rows.size {
    parts_staves = staff_rows.any(y => y < rows[at]) and staff_rows.any(y => y >= rows[at])
    if rows[at] - rows[at - 1] - 1 > tallest and not parts_staves {
      tallest = rows[at] - rows[at - 1] - 1
      division = at
    }
  }

  if last - first + 1 <= height_limit or division == 0 { return [(first, last)] }
  slow_pieces(rows[..division], staff_rows, height_limit)
    + slow_pieces(rows[division..], staff_rows, height_limit)
}

// Returns the pieces that a strip should have, with no flags.
fn expected_pieces(strip: Strip, page: Canvas, staves: [Pixel], height_limit: Int) -> List<Strip> {
  picture = strip.picture
  var ink = Band.blank(page.width, 0, page.height), rows = List<Int>()
  for y in picture.top..picture.top + picture.height {
    for x in 0..page.width {
      if not picture.is_black(x, y) { continue }
      ink.blacken(x, y)
      if rows.last() != y { rows.push(y) }
    }
  }

  staff_rows = staves.filter(pixel => ink.is_black(pixel.x, pixel.y)).map(pixel => pixel.y)
  slow_pieces(rows, staff_rows, height_limit).map(((first, last)) => {
    own = Band { top: first, rows: copy ink.rows[first..last + 1] }
    Strip {
      ..without_flags(strip),
      picture: crop(own, page.width) else panic("a piece has no ink"),
      staff_count: staff_rows.count(y => first <= y <= last),
    }
  })
}

fn without_flags(strip: Strip) -> Strip {
  Strip { ..strip, is_torn_above: false, is_torn_below: false, touches_border: false }
}

test "a limit only puts each tall strip's pieces in its place, with their own flags" {
  set_time_limit(120s)
  var rng = random.new(each(0..100))
  (page, staves) = random_marked_page(edit rng)
  height_limit = rng.between(1, 600)
  limited = answers_with(page, height_limit)
  for call, strips in answers_with(page, 0) {
    expected = strips.flat_map(strip => {
      if strip.is_border { [strip] } else { expected_pieces(strip, page, staves, height_limit) }
    })

    expect limited[call].map(without_flags) == expected
    for strip in strips {
      if strip.is_border or strip.picture.height <= height_limit { expect limited[call].has(strip) }
    }
  }

  all = limited.flat_map(strips => strips)
  music = music_of(all)
  expect music.map(strip => (strip.is_torn_above, strip.is_torn_below)) == true_tears(music)
  for strip in music {
    expect strip.touches_border
      == all.any(other => other.is_border and is_touching(strip.picture, other.picture))
  }
}
