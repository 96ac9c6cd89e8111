// Staves that are easy to miss, and a page that has none.

import random
import ./helpers/cutting { cut_by_system }
import ./helpers/engraved_pages { tilted_page }
import ./helpers/strips { describe }
import /examples/engraver { lines, words }
import /examples/page { Page, anybody }

test "staves may run off every edge of the page" {
  var page = Page.new(40.0, 14.25)
  lines(edit page, -1.0, 41.0, 0.1)
  page.pen = 2
  lines(edit page, -1.0, 41.0, 10.15)
  expect describe(cut_by_system(page)) == "1 1"
}

test "a staff is found however soon the page ends after it" {
  var page = Page.new(40.0, 24.25 + 0.5 * F64(each(0..8)))
  lines(edit page, 5.0, 35.0, 6.0)
  page.pen = 2
  lines(edit page, 5.0, 35.0, 20.0)
  expect describe(cut_by_system(page)) == "1 1"
}

test "a staff is found right under the black edge of a tightly cropped scan" {
  var page = tilted_page(30.0)
  page.box(-5.0, -5.0, 85.0, 5.4)
  lines(edit page, 10.0, 70.0, 6.0)
  page.pen = 2
  lines(edit page, 10.0, 70.0, 20.0)
  expect describe(cut_by_system(page)) == "1 1"
}

test "six lines of tablature count as a staff" {
  var page = tilted_page(32.0)
  lines(edit page, 10.0, 70.0, 6.0, count: 6)
  page.pen = 2
  lines(edit page, 10.0, 70.0, 20.0, count: 6)
  expect describe(cut_by_system(page)) == "1 1"
}

test "a pencil mark that touches the sixth line of tablature doesn't take it away" {
  var page = tilted_page(32.0)
  lines(edit page, 10.0, 70.0, 6.0, count: 6)
  page.pen = 2
  lines(edit page, 10.0, 70.0, 20.0, count: 6)
  page.pen = anybody
  page.stroke([(40.0, 11.2), (42.0, 20.0)], 0.5)
  expect describe(cut_by_system(page)) == "1~ ~1"
}

test "a page without staves is one strip" {
  var page = tilted_page(40.0), rng = random.new(1)
  words(edit page, edit rng, 10.0, 70.0, 10.0, size: 3.0)
  words(edit page, edit rng, 10.0, 70.0, 30.0)
  expect describe(cut_by_system(page)) == "0"
}
