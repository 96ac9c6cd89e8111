// Loose specks, and the larger marks that they mustn't move.

import ./plain { cut_plain, staves_at }
import ./bordered { describe }

test "three specks don't hand a mark to the other staff" {
  (top, speck_rows, owner) = each((532, [586, 610, 635], 0), (580, [506, 531, 555], 1))
  size = each(1, 3)
  var page = staves_at([400, 660])
  page.box(1000, top, 1040, top + 30)
  for y in speck_rows { page.box(1020, y, 1020 + size, y + size) }

  strips = cut_plain(page)
  expect describe(strips) == "1 1"
  for y in top..top + 30 {
    for x in 1000..1040 { expect strips[owner].picture.is_black(x, y) }
  }
}
