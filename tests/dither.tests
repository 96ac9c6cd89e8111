// Tinted paper, which scans as a regular pattern of dots.

import ./bordered { describe }
import ./plain { cut_plain, staves_at, ten_tops }

test "ten staves are found among dots, wherever those fall" {
  set_time_limit(120s)
  period = each(8, 4)
  shift = each(0..period)
  var page = staves_at(ten_tops())
  for y in 0..page.height by period {
    for x in shift..page.width by period { page.box(x, y, x + 1, y + 1) }
  }

  strips = cut_plain(page)
  expect describe(strips) == "1 1 1 1 1 1 1 1 1 1"
  for at, top in ten_tops() {
    for x in 200..2280 {
      expect strips[at].picture.is_black(x, top) and strips[at].picture.is_black(x, top + 81)
    }
  }
}
