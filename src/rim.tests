import math { tau }
import ./sketch { sketch }

fn solid_of(depths: [Size]) -> List<Size> { Rim.of(depths, 300).solid }

fn wave(period: F64) -> List<Size> {
  List.filled_by(900, y => (150.5 + 12.0 * (tau * F64(y) / period).sin()).to_int_clamped(0, 300))
}

test "black is measured from each side, as far as the reach" {
  scan = sketch(
    0,
    List
      .filled_by(24, y => if y < 4 { "#".repeat(24) } else { "###" + ".".repeat(19) + "##" })
      .map(line => line[..]),
  )
  expect black_depth(scan, 24, 0, 10, :left, 6) == 3
  expect black_depth(scan, 24, 23, 10, :right, 6) == 2
  expect black_depth(scan, 24, 10, 0, :top, 6) == 4
  expect black_depth(scan, 24, 10, 23, :bottom, 6) == 0
  expect black_depth(scan, 24, 0, 2, :left, 6) == 6
}

test "black goes on past a pinhole, but not past a crack in either direction" {
  (left, columns, rows, expected) =
    each((5, 2, 2, 30), (0, 2, 2, 30), (5, 8, 8, 30), (5, 9, 1, 5), (5, 1, 9, 5), (0, 1, 9, 0))
  holed = "#".repeat(left) + ".".repeat(columns) + "#".repeat(40 - left - columns)
  whole = "#".repeat(40)
  scan = sketch(0, List.filled_by(20, y => if 3 <= y < 3 + rows { holed[..] } else { whole[..] }))
  expect black_depth(scan, 40, 0, 3, :left, 30) == expected
}

test "a border is at least 100 pixels long, even in a corner" {
  (start, length) = (each(0, 1, 150, 300), each(99, 100))
  depths: List<Size> = List.filled_by(400, at => if start <= at < start + length { 40 } else { 0 })
  expect solid_of(depths) == if length == 100 { depths } else { List.filled(400, Size(0)) }
}

test "a border is solid all through its waves" {
  depths = wave(period: each(120.0, 150.0, 200.0, 260.0, 400.0, 1000.0))
  solid = solid_of(depths)
  expect every at in 0..900 { solid[at] >= depths[at] }
}

test "a border may taper from where it begins, and more steeply from a corner" {
  (start, length) = each((200, 400), (200, 2000), (0, 110))
  depths: List<Size> = List.filled_by(900, at => if at < start {
    0
  } else {
    max(200 - 200 * (at - start) / length, 0)
  })

  expect solid_of(depths) == depths
  expect solid_of(depths.reversed()) == depths.reversed()
}

test "a pinhole doesn't break a thin border" {
  depths: List<Size> = List.filled_by(200, at => if at % 60 is 30 | 31 { 0 } else { 2 })
  expect solid_of(depths) == List.filled(200, Size(2))
}

test "a mark that runs into a border isn't solid" {
  (length, depth) = (each(1, 3, 20, 99), each(39, 60, 300))
  depths: List<Size> = List.filled_by(400, at => if 150 <= at < 150 + length { depth } else { 30 })
  expect solid_of(depths) == List.filled(400, Size(30))
}

test "what's within 8 pixels of the solid part is near it, unless that's beyond the reach" {
  reach = each(33, 50)
  rim = Rim.of(List.filled_by(300, at => if 100 <= at < 200 { 30 } else { 0 }), reach)
  for at in -1..=300 {
    for depth in 0..60 {
      expect rim.is_solid(at, depth) == (100 <= at < 200 and depth < 30)
      expect rim.is_near(at, depth) == (92 <= at < 208 and depth < min(38, reach))
    }
  }
}
