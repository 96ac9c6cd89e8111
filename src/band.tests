import ./sketch { sketch }

test "the highest bit is the leftmost pixel, and all that's outside is white" {
  picture = Band { top: 5, rows: [[0x80, 0x01]] }
  (x, y) = (each(-9..25), each(3..8))
  expect picture.is_black(x, y) == (y == 5 and (x == 0 or x == 15))
}

test "a cut can wind under an overhang" {
  var picture = sketch(0, ["####", "####", "####", "####", "####"])
  upper = picture.remove_above(Cut { mask: sketch(1, ["#...", "###."]) })
  expect upper == sketch(0, ["####", "#...", "###."])
  expect picture == sketch(1, [".###", "...#", "####", "####"])
}

test "each pixel ends up on its own side of any cut" (rows: [[u8; 2]], mask: [[u8; 2]], top: i8) {
  whole = Band { rows: rows.map(row => copy row[..]) }
  cut = Cut { mask: Band { top: top % 8, rows: mask.map(row => copy row[..]) } }
  var lower = copy whole
  upper = lower.remove_above(cut)

  for y in -1..=rows.size {
    for x in 0..16 {
      expect upper.is_black(x, y) == (whole.is_black(x, y) and cut.is_above(x, y))
      expect lower.is_black(x, y) == (whole.is_black(x, y) and not cut.is_above(x, y))
    }
  }
}

test "pixels touch by a side or a corner, even across bytes" {
  (x, y) = (each(5..10), each(1..6))
  dot = sketch(y, [".".repeat(x) + "#"])
  is_touching = (x - 7).abs() <= 1 and (y - 3).abs() <= 1
  expected: List<Pixel> = if is_touching { [Pixel { x, y }] } else { [] }
  expect dot.pixels_touching(sketch(3, [".......#.."])) == expected
}

test "the black columns of a row are those in the range" (row: [u8; 3], start: u8, end: u8) {
  (picture, first, last) = (Band { top: 2, rows: [copy row[..]] }, start % 30, end % 30)
  expected = List.filled_by(30, x => x).filter(x => first <= x < last and picture.is_black(x, 2))
  expect picture.black_columns(2, first, last) == expected
  expect picture.black_columns(each(1, 3), first, last).is_empty()
}
