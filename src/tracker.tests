import ./sketch { sketch }

// Follows a line down a sketch from column x, with 2 pixels to a space.
fn tracked(lines: [Str], x: Size) -> Tracker {
  var line = Tracker.new(lines[0].size, x, 0, :down, space: 2)
  line.advance(sketch(0, lines), lines.size)
  line
}

// Follows a line that's given as a character for each row.
fn tracked_along(rows: Str) -> Tracker {
  tracked(List.filled_by(rows.size, y => rows[y..y + 1]), 0)
}

test "a tracker crosses a break of up to two spaces" {
  expect not tracked_along("#....#").has_ended()
  line = tracked_along("##.....#")
  expect line.has_ended() and line.tip.y == 1
}

test "a line stays sound if three quarters of it is there, and ends if less is" {
  expect tracked_along(".###".repeat(20)).last_sound_row == 79
  line = tracked_along("#" + ".##".repeat(20))
  expect line.has_ended() and line.last_sound_row == 0
}

test "a tracker stays on its line where another branches off" {
  lines = List.filled_by(60, y => {
    List
      .filled_by(20, x => if x == 10 or (y < 40 and x == 10 - y / 6) { "#" } else { "." })
      .join("")
  })

  line = tracked(lines.map(row => row[..]), 10)
  expect line.last_sound_row == 59 and line.is_near(10, 0) and not line.is_near(4, 0)
}

test "a tracker follows a line that leans, up or down, whether its rows come at once or singly" {
  lines = List.filled_by(112, y => ".".repeat(y / 7) + "#" + ".".repeat(15 - y / 7))
  ink = sketch(0, lines.map(line => line[..]))
  var down = Tracker.new(16, 0, 0, :down, space: 2)
  for y in 0..=112 { down.advance(ink, y) }
  expect down == tracked(lines.map(line => line[..]), 0) and down.is_near(15, 0)

  var up = Tracker.new(16, 15, 111, :up, space: 2)
  up.advance(ink, -1)
  expect up.last_sound_row == 0 and up.is_near(0, 0)
}
