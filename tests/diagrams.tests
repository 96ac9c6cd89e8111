// Guitar chord diagrams, and staves that look a little like them.

import ./plain { listing, rule_lines, staves_at }

test "chord diagrams that stand side by side stay with their staff" {
  var page = staves_at([400, 800])
  for left in each<[Int]>([800, 940], [800, 940, 1080, 1600]) {
    rule_lines(edit page, left, left + 102, 660, count: 6)
    for x in left..=left + 100 by 20 { page.box(x, 660, x + 2, 762) }
  }

  expect listing(page) == "1 in 400-481, 1 in 660-881"
}

test "tablature with a break in it is a staff" {
  var page = staves_at([400, 920])
  rule_lines(edit page, 200, 2280, 660, count: 6)
  page.box(902, 660, 940, 762, is_black: false)
  expect listing(page) == "1 in 400-481, 1 in 660-761, 1 in 920-1001"
}

test "a staff that's only as long as two diagrams is a staff" {
  var page = staves_at([400, 920])
  rule_lines(edit page, 200, 442, 660)
  expect listing(page) == "1 in 400-481, 1 in 660-741, 1 in 920-1001"
}
