// Left-hand lines on ruled paper, where the staves begin well before them, and streaks that aren't
// such lines.

import ./bordered { describe }
import ./plain { cut_plain, listing, staves_at, ten_tops }
import /examples/canvas { Canvas }

// Six staves that are joined in pairs, 10 spaces from their left ends.
fn three_pairs(first_top: Int) -> Canvas {
  var page = staves_at(List.filled_by(6, at => first_top + 260 * at))
  for top in first_top..first_top + 1560 by 520 { page.box(400, top, 403, top + 342) }
  page
}

test "a rehearsal box above a left-hand line doesn't part its system" {
  var page = three_pairs(400)
  page.box(400, 844, 464, 908)
  page.box(403, 847, 461, 905, is_black: false)
  expect listing(page) == "2 in 400-741, 2 in 844-1261, 2 in 1440-1781"
}

test "a first-ending bracket above a left-hand line doesn't part its system" {
  var page = three_pairs(400)
  page.box(404, 844, 406, 904)
  page.box(404, 844, 804, 846)
  expect listing(page) == "2 in 400-741, 2 in 844-1261, 2 in 1440-1781"
}

test "cropping the page close above a left-hand line doesn't part its system" {
  (first_top, expected) = each(
    (0, "2 in 0-341, 2 in 520-861, 2 in 1040-1381"),
    (3, "2 in 3-344, 2 in 523-864, 2 in 1043-1384"),
  )

  expect listing(three_pairs(first_top)) == expected
}

const all_torn = "1~ ~1~ ~1~ ~1~ ~1~ ~1~ ~1~ ~1~ ~1~ ~1"

test "a streak down the whole page is torn at each cut" {
  var page = staves_at(ten_tops())
  page.box(600, 0, 602, 3508)
  expect describe(cut_plain(page)) == all_torn
}
