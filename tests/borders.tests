// Pages with black borders, which a reach sets aside.

import random
import ./helpers/cutting { cut_bordered, cut_by_system, cut_with, strips_of }
import ./helpers/engraved_pages { draw_staves, tilted_page }
import ./helpers/plain_pages { heavy_staves }
import ./helpers/strips { borders_of, describe, is_touching, true_tears }
import /examples/canvas { Canvas }
import /examples/page { Scanner, anybody }
import /examples/sample { sample_page }
import /scorecut { Cutter }
import /src/rim { Side }

test "a frame is set aside, and the music is the same as on the clean page" {
  var page = heavy_staves(is_paired: false), frame = Canvas.new(2480, 3508)
  frame.frame(30)
  clean = strips_of(page)
  page.add(frame)

  outcome = cut_bordered(page)
  expect describe(outcome.music) == "1 1 1 1 1 1 1 1 1 1"
  expect outcome.music == clean and outcome.border == frame.ink
  expect cut_bordered(frame).music.is_empty()
}

test "a shadow near the staves doesn't join them, unless there's no reach" {
  var page = heavy_staves(is_paired: true)
  page.box(0, 0, 170, 3508)
  expect describe(cut_bordered(page).music) == "2 2 2 2 2"
  expect describe(cut_bordered(page, reach: 0).music) == "10"
}

test "a ragged, waving shadow with specks and pinholes leaves the music as on the clean page" {
  var page = heavy_staves(is_paired: true), rng = random.new(1)
  clean = strips_of(page)
  page.shadow(edit rng, each(Side.left, Side.right), mean_depth: 150, period: each(157.0, 700.0))
  expect cut_bordered(page).music == clean
}

test "a border may lean, taper and stop partway" {
  var page = heavy_staves(is_paired: true)
  clean = strips_of(page)
  side = each(Side.all)
  (start, end, first_depth, last_depth) =
    each((0, 2480, 20, 175), (0, 1500, 170, 0), (700, 1130, 170, 100))
  for at in start..end {
    depth = first_depth + (last_depth - first_depth) * (at - start) / (end - start)
    page.box_at(side, (at, at + 1), (0, depth))
  }

  expect cut_bordered(page).music == clean
}

test "black that's beyond the reach stays with the music" {
  var page = heavy_staves(is_paired: false), border = Canvas.new(2480, 3508)
  page.box(0, 0, 100, 3508)
  border.box(0, 0, 60, 3508)
  for top in [0, 3448] { border.box(0, top, 100, top + 60) }

  outcome = cut_bordered(page, reach: 60)
  expect outcome.border == border.ink
  expect describe(outcome.music) == "1b~ " + "~1b~ ".repeat(8) + "~1b"
}

test "a pencil stroke that runs into a frame stays with its system, which touches border" {
  var page = heavy_staves(is_paired: false)
  page.frame(30)
  page.box(10, 440, 151, 443)

  outcome = cut_bordered(page)
  expect describe(outcome.music) == "1b 1 1 1 1 1 1 1 1 1"
  for y in 440..443 {
    for x in 38..151 { expect outcome.music[0].picture.is_black(x, y) }
  }
}

test "staves that run into a shadow on the right are parted, and keep their ends" {
  var page = heavy_staves(is_paired: true), shadow = Canvas.new(2480, 3508)
  shadow.box(2250, 0, 2480, 3508)
  page.add(shadow)

  outcome = cut_bordered(page)
  expect describe(outcome.music) == "2b 2b 2b 2b 2b" and outcome.border == shadow.ink
}

test "on a page of nonsense with borders, no pixel is lost and just the right flags are set" {
  var rng = random.new(each(0..150))
  var page = Canvas.new(rng.between(1, 420), rng.below(1000))
  for side in Side.all {
    if rng.chance(0.5) {
      page.shadow(edit rng, side, rng.between(13, 60), F64(rng.between(30, 600)))
    }
  }

  for top in rng.below(60)..page.height by rng.between(50, 150) {
    (left, right) = (rng.between(-20, 140), rng.between(250, 440))
    for line in 0..5 { page.box(left, top + 7 * line, right, top + 7 * line + 1) }
  }

  for _ in 0..rng.below(20) {
    (x, y) = (rng.between(-20, page.width), rng.between(-20, page.height))
    page.box(
      x,
      y,
      x + rng.between(1, 5).pow(3),
      y + rng.between(1, 6).pow(3),
      is_black: rng.chance(0.8),
    )
  }

  reach = rng.between(0, page.width / 4)
  music = cut_bordered(page, reach).music
  borders = borders_of(strips_of(page, reach))
  expect music.map(strip => (strip.is_torn_above, strip.is_torn_below)) == true_tears(music)
  for strip in music {
    expect strip.touches_border == borders.any(border => is_touching(strip.picture, border.picture))
  }
}

test "a clean page gives the same strips with any reach" {
  page = heavy_staves(is_paired: each(false, true))
  expect strips_of(page, reach: 620) == strips_of(page)
}

test "a reach delays a music strip by at most the reach and 200 rows" {
  rows = sample_page(Scanner {}).scan().rows
  reach = each(1, 7, 100, 240)
  var plain = Cutter.new(960), cutter = Cutter.with_reach(960, reach)
  var due = List<Int>(), count = 0
  for y, row in rows + List.filled(440, List.filled(120, u8(0))) {
    for _ in plain.push_row(row) { due.push(y + reach + 200) }
    count += cutter.push_row(row).size
    expect count >= due.count(last_row => last_row <= y)
  }

  expect count == 4
}

test "on a long scan, both kinds of strip come out, and few rows are held" {
  var page = heavy_staves(is_paired: true), cutter = Cutter.with_reach(2480, 300)
  page.box(0, 0, 170, 3508)
  for count in 1..=3 {
    var music = 0, borders = 0
    for row in page.ink.rows {
      for strip in cutter.push_row(row) {
        if strip.is_border { borders += 1 } else { music += 1 }
      }

      expect max(cutter.border.ink.rows.size, cutter.music.sheet.ink.rows.size) < 2000
    }

    expect music == (if count == 1 { 4 } else { 5 }) and borders >= 11
  }
}

test "no border carries over to the next page" {
  var first = Canvas.new(400, each(0, 60, 700)), second = Canvas.new(400, 700)
  first.frame(30)
  second.box(0, 0, 30, 60)
  second.box(200, 5, 202, 7)

  var cutter = Cutter.with_reach(400, 100)
  pages = [first, second, first].map(page => cut_with(edit cutter, page))
  expect pages[1] == strips_of(second) and pages[2] == pages[0]
}

test "with no reach, a black border is torn at each cut, and doesn't join the systems" {
  var page = tilted_page(50.0)
  draw_staves(edit page, [6.0, 22.0, 38.0], [1, 2, 3])
  page.pen = anybody
  page.box(-5.0, -5.0, 3.0, 55.0)
  expect describe(cut_by_system(page)) == "1~ ~1~ ~1"
}

test "with no reach, a speckled border isn't taken for loose ends of the staves" {
  var page = tilted_page(36.0), rng = random.new(1)
  draw_staves(edit page, [6.0, 22.0], [1, 2])
  page.pen = anybody
  page.box(-5.0, -5.0, 2.0, 40.0)
  for _ in 0..each(300, 1000, 3000) {
    (x, y) = (2.0 + 3.0 * rng.float(), 36.0 * rng.float())
    page.box(x, y, x + 0.15, y + 0.15)
  }

  expect describe(cut_by_system(page)) == "1~ ~1"
}
