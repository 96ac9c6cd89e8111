import ./sketch { sketch }

fn all_specks(lines: [Str]) -> List<Speck> { specks_reaching(sketch(0, lines), 0, lines.size) }

fn sizes(lines: [Str]) -> List<Int> { all_specks(lines).map(speck => speck.pixels.size) }

test "a speck fits in 3 by 3 pixels, whatever its shape" {
  expect sizes(["#.###.#.#", "..###.#.#", "..###..#."]) == [1, 9, 5]
  expect sizes(["..#.#..", ".#.....", "#...#.#"]) == [3, 1, 1, 1]
  expect sizes(["####.#", ".....#", ".....#", ".....#"]) == []
}

test "ink that touches more ink by a corner isn't a speck" {
  expect sizes(["#...", ".###", ".###"]) == []
  expect sizes([".###", ".###", ".###", "#..."]) == []
}

fn dashes(lines: [Str]) -> List<Bool> {
  all_specks(lines).map(speck => speck.is_dash(sketch(0, lines)))
}

test "a dash is part of a level line" {
  expect dashes(["######.##..######"]) == [true]
  expect dashes(["########.###......"]) == [false]
  expect not dashes(["#.#.#.#.#.#.#.#.#"]).has(true)
}

// Turns a picture that's one pixel tall on its end.
fn upright_dashes(line: Str) -> List<Bool> {
  dashes(List.filled_by(line.size, y => line[y..y + 1]))
}

test "a dash is part of an upright line, with a pixel's break at each end" {
  expect upright_dashes("##########.##.####") == [true]
  expect upright_dashes("##########.##..####") == [false]
  expect upright_dashes("##########..##.####") == [false]
  expect upright_dashes("......####.#.####") == [false]
}
