import ./sketch { sketch }

fn all_specks(lines: [Str]) -> List<Speck> {
  List
    .filled_by(lines.size, y => specks_from(sketch(0, lines), y, lines[0].size))
    .flat_map(row => row)
}

fn sizes(lines: [Str]) -> List<Int> { all_specks(lines).map(speck => speck.pixels.size) }

test "a speck fits in 3 by 3 pixels, whatever its shape" {
  expect sizes(["#.###.#.#", "..###.#.#", "..###..#."]) == [1, 9, 5]
  expect sizes(["..#.#..", ".#.....", "#...#.#"]) == [3, 1, 1, 1]
  expect sizes(["####.#", ".....#", ".....#", ".....#"]) == []
}

test "ink that touches more ink by a corner isn't a speck" {
  expect sizes(["#...", ".###", ".###"]) == []
  expect sizes([".###", ".###", ".###", "#..."]) == []
}

fn dashes(lines: [Str]) -> List<Bool> {
  all_specks(lines).map(speck => speck.is_dash(sketch(0, lines)))
}

test "a dash has ink close to both its ends" {
  expect dashes(["####.##..####"]) == [true]
  expect dashes(["####.##...####"]) == [false]
  expect dashes(["####", "....", ".#..", "....", "####"]) == [true]
  expect dashes(["####", "....", ".#..", "....", "....", "####"]) == [false]
}
