test "a width that's out of range is refused" {
  expect Cutter.new(each(Int.min_value(), -1, 0, Int.max_value())) fails :width_out_of_range
}

test "a reach is from 0 to a quarter of the width, rounded down" {
  width = each(2480, 2483)
  _ = Cutter.with_reach(width, each(0, 620))
  expect Cutter.with_reach(
    width,
    each(Int.min_value(), -1, 621, Int.max_value()),
  ) fails :reach_out_of_range
  expect Cutter.with_reach(0, 0) fails :width_out_of_range
}

test "a negative height limit is refused" {
  reach = each(0, 300)
  _ = Cutter.with_height_limit(2480, reach, each(0, 1, Int.max_value()))
  expect Cutter.with_height_limit(
    2480,
    reach,
    each(Int.min_value(), -1),
  ) fails :negative_height_limit
}

test "a row of the wrong size is refused, and isn't counted" {
  var cutter = Cutter.new(9)
  expect cutter.push_row(List.filled(each(0, 1, 3), u8(0xff))) fails :wrong_row_size
  expect cutter.push_row([0x80, 0]).is_empty()
  expect cutter.end_page().map(strip => (strip.picture.top, strip.picture.height)) == [(0, 1)]
}

test "a blank page has no strips" {
  var cutter = Cutter.new(8)
  for _ in 0..each(0, 1, 50) { expect cutter.push_row([0]).is_empty() }
  expect cutter.end_page().is_empty()
}

test "each page counts its rows from 0" {
  var cutter = Cutter.new(8)
  for _ in 0..2 {
    for row in [u8(0), 0, 1] { _ = cutter.push_row([row]) }
    expect cutter.end_page().map(strip => (strip.picture.top, strip.staff_count)) == [(2, 0)]
  }
}
