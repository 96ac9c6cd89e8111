import ./sketch { sketch }

// Follows a line down a sketch, with 4 pixels to a space. The result has a character for each row.
fn sights(lines: [Str], x: Size) -> Text {
  trail = follow_upright(sketch(0, lines), x, 0, :down, rows: lines.size, space: 4, lean: 0)
  trail.steps
    .map(step => match step.sight {
      :clear => "|"
      :hidden => "#"
      :missing => "."
    })
    .join("")
}

test "a trail crosses a break of up to a space, and ends at its last ink" {
  expect sights(["#", ".", ".", ".", ".", "#", "."], 0) == "|....|"
  expect sights(["#", ".", ".", ".", ".", ".", "#"], 0) == "|"
  expect sights([".", "."], 0) == ""
}

test "a line is hidden where something wide is on it" {
  expect sights([".#...", ".###.", ".####", ".#..."], 1) == "||#|"
}

test "a trail follows a slight lean, but not a slant" {
  leaning = List.filled_by(30, y => ".".repeat(y / 8) + "#" + ".".repeat(3 - y / 8))
  expect sights(leaning.map(line => line[..]), 0) == "|".repeat(30)
  expect sights(["#....", ".#...", "..#..", "...#.", "....#"], 0) == "||||"
}
