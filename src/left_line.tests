import random
import ./sketch { sketch }
import ./staff { Section, trace }
import /examples/engraver
import /examples/page { Page, Scanner }

fn is_line(lines: [Str]) -> Bool {
  has_line(sketch(0, lines), Area { left: 0, right: lines[0].size, top: 0, bottom: lines.size })
}

test "a line may bend, and have a quarter missing" {
  expect is_line(["..#", ".#.", "#..", ".#."])
  expect is_line(["#", "#", ".", "#"])
  expect not is_line(["#", ".", "#"])
  expect not is_line(["#", ".", ".", "#", "#", "#", "#"])
}

test "marks that are far apart don't add up to a line" {
  expect not is_line(["#.....", "#.....", "#.....", ".....#", ".....#", ".....#"])
}

test "a tilted staff's line is looked for where it has leaned to" {
  var page = Page.new(40.0, 80.0, Scanner { tilt_degrees: each(-4.0, 4.0) })
  engraver.lines(edit page, 10.0, 35.0, 5.0)
  engraver.left_line(edit page, 10.0, 5.0, 70.0)

  (x, y) = page.pixel_at(20.0, 7.0)
  traced = trace(page.scan(), page.width, x, Section { middle: F64(y), space: 8.0, thickness: 1 })
  staff = Outline.of(traced, page.scan(), page.width)
  expect has_line(page.scan(), area_beside(staff, staff.left, 500, 560))
  expect not has_line(page.scan(), area_beside(staff, staff.left, 570, 630))
}

test "a line that stops short is measured from either edge" {
  ink = sketch(0, ["#.", ".#", "..", "#.", "..", "..", ".#"])
  area = Area { left: 0, right: 2, top: 0, bottom: 7 }
  expect [0, 1, 9].map(whites => line_length(ink, area, :down, whites)) == [2, 4, 7]
  expect line_length(ink, area, :up, 0) == 1
}

// The plain way: tries every line that starts at a pixel, and returns the fewest white pixels.
fn fewest_whites(ink: Band, width: Int, x: Int, y: Int) -> Int {
  if y == ink.bottom() { return 0 }
  var fewest = ink.bottom()
  for next in max(x - 1, 0)..min(x + 2, width) {
    fewest = min(fewest, fewest_whites(ink, width, next, y + 1))
  }

  fewest + Int(not ink.is_black(x, y))
}

test "a line is only found where there is one" {
  var rng = random.new(1), found = 0
  for _ in 0..500 {
    (width, height) = (rng.between(1, 5), rng.between(1, 8))
    lines = List.filled_by(height, _ => {
      List.filled_by(width, _ => if rng.chance(0.4) { "#" } else { "." }).join("")
    })

    picture = lines.map(line => line[..])
    whites = List.filled_by(width, x => fewest_whites(sketch(0, picture), width, x, 0))
    expect is_line(picture) == whites.any(count => 4 * count <= height)
    found += Int(is_line(picture))
  }

  expect 100 < found < 400
}
