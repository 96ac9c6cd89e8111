// Tinted paper, which scans as a regular pattern of dots.

import random
import ./helpers/cutting { strips_of }
import ./helpers/plain_pages { draw_box, rule_lines, staves_at, ten_staves, ten_tops, three_pairs }
import ./helpers/scores { varied_score }
import ./helpers/strips { describe, listing, music_of, staff_counts }
import /examples/canvas { Canvas }

test "ten staves are found among dots, wherever those fall" {
  set_time_limit(120s)
  period = each(8, 4)
  shift = each(0..period)
  var page = ten_staves()
  for y in 0..page.height by period {
    for x in shift..page.width by period { page.box(x, y, x + 1, y + 1) }
  }

  strips = strips_of(page)
  expect describe(strips) == "1 1 1 1 1 1 1 1 1 1"
  for at, top in ten_tops() {
    for x in 200..2280 {
      expect strips[at].picture.is_black(x, top) and strips[at].picture.is_black(x, top + 81)
    }
  }
}

test "lines that have worn into dashes as small as dots are still staves" {
  var page = staves_at([400, 660])
  for x in 203..2279 by 4 { page.box(x, 0, x + 1, 3508, is_black: false) }
  expect listing(strips_of(page)) == "1 in 400-481, 1 in 660-741"
}

test "a left-hand line that has worn into dots still keeps a one-line staff with its system" {
  var page = staves_at([400, 860])
  for y in 400..720 by 4 { page.box(200, y, 202, y + 3) }
  rule_lines(edit page, 200, 2280, 720, count: 1)
  expect listing(strips_of(page)) == "1 in 400-721, 1 in 860-941"
}

test "among dots, a left-hand line under a box joins its staves, and the box stays with them" {
  var page = three_pairs(400)
  draw_box(edit page, 400, 844)
  for y in 0..page.height by 8 {
    for x in 0..page.width by 8 { page.box(x, y, x + 1, y + 1) }
  }

  strips = strips_of(page)
  expect describe(strips) == "2 2 2"
  for y in 844..908 {
    for x in 400..464 {
      expect strips[1].picture.is_black(x, y) == page.ink.is_black(x, y)
    }
  }
}

test "dithered paper has the same systems as white, with a reach or without" {
  set_time_limit(120s)
  gray = each(1..=4)
  var rng = random.new(100 * gray + each(0..20))
  var score = varied_score(edit rng, width: 70.0)
  score.page.tint(edit rng, gray)
  strips = strips_of(Canvas.of(score.page), reach: if rng.chance(0.3) { 20 } else { 0 })
  expect staff_counts(music_of(strips)) == score.staff_counts()
}
