import random
import ./sketch { sketch }

fn level_gap(width: Size, top: Int, bottom: Int) -> Gap {
  Gap { tops: List.filled(width, top), bottoms: List.filled(width, bottom) }
}

// Cuts between a sketch's first and last rows. The result has ^ for the ink above, and v for the
// rest.
fn parted(lines: [Str], cell_size: Int = 1) -> List<Text> {
  (ink, width) = (sketch(0, lines), lines[0].size)
  cut = find_cut(ink, level_gap(width, 1, lines.size - 1), cell_size) else panic("no cut")
  List.filled_by(lines.size, y => {
    List
      .filled_by(width, x => {
        if not ink.is_black(x, y) { "." } else if cut.is_above(x, y) { "^" } else { "v" }
      })
      .join("")
  })
}

// Checks that the ink is parted as the picture shows.
fn expect_parted(picture: [Str], cell_size: Int = 1) {
  lines = picture.map(line => line.replace("^", "#").replace("v", "#"))
  expect parted(lines.map(line => line[..]), cell_size).join("\n") == picture.join("\n")
}

test "a cut doubles back between hooks" {
  expect_parted(
    picture: [
      "^^^^^^^^^^^",
      "..^........",
      "..^.vvvvv..",
      "..^.....v..",
      "..^^^^^.v..",
      "........v..",
      "vvvvvvvvvvv",
    ],
    cell_size: each(1, 2, 4),
  )
}

test "a loose mark stays with the side that it's closer to" {
  expect_parted([
    "^^^^^^^^^^^^^^^^^^^^^^^^",
    "........................",
    "........................",
    "...^^^..................",
    "........................",
    "........................",
    "................vvv.....",
    "........................",
    "........................",
    "vvvvvvvvvvvvvvvvvvvvvvvv",
  ])
}

test "ink that can't be avoided is cut at its thinnest" {
  result = parted(["#######", "..###..", "..###..", "..###..", "...#...", "..###..", "#######"])
  expect result[3] == "..^^^.." and result[5] == "..vvv.."
}

test "ink that's to be spared isn't torn, even if it's thinner" {
  ink = sketch(0, ["#######", "...#...", "..###..", "..###..", "...#...", "#######"])
  cut = find_cut(ink, Gap { ..level_gap(7, 1, 5), spared_above: 1, spared_below: 1 }, 1)
    else panic("no cut")
  expect cut.is_above(3, 1) and not cut.is_above(3, 3)
}

test "a closed gap has no cut" {
  expect find_cut(Band {}, Gap { tops: [0, 3, 0], bottoms: [5, 3, 5] }, each(1, 2)) is none
  expect find_cut(Band {}, Gap { tops: [0, 5], bottoms: [2, 7] }, each(1, 2)) is none
}

test "a white route is found even if it's so long and narrow that its cost passes any Int" {
  height = 900_000
  var ink = Band { rows: List.filled(height, [u8(0b1010_0000)]) }
  ink.rows[1] = [0b0010_0000]
  ink.rows[height - 2] = [0b1000_0000]
  cut = find_cut(ink, level_gap(3, 1, height - 1), 1) else panic("no cut")
  expect not cut.is_above(0, 2) and cut.is_above(2, height - 3)
}

// The plain way to tell that a cut has to tear something: ink leads from the top row to the bottom.
fn has_bridge(ink: Band, width: Int) -> Bool {
  var reached = Set<(Int, Int)>(), to_visit = List.filled_by(width, x => (x, 0))
  while to_visit.pop() is some((x, y)) {
    if not ink.is_black(x, y) or reached.has((x, y)) { continue }
    if y == ink.bottom() - 1 { return true }
    reached.add((x, y))
    for near in 0..9 { to_visit.push((x + near % 3 - 1, y + near / 3 - 1)) }
  }

  false
}

test "a cut stays in the gap, and only tears ink that bridges it" {
  is_past_specks = each(false, true)
  var rng = random.new(1), bridges = 0
  for _ in 0..3000 {
    (width, height, density) = (rng.between(1, 30), rng.between(3, 20), rng.float() / 2.0)
    lines = List.filled_by(height, y => {
      is_solid = y == 0 or y == height - 1
      List.filled_by(width, _ => if is_solid or rng.chance(density) { "#" } else { "." }).join("")
    })

    var lower = sketch(0, lines.map(line => line[..]))
    is_bridged = has_bridge(lower, width)
    (gap, cell_size) = (level_gap(width, 1, height - 1), rng.between(1, 4))
    found = if is_past_specks {
      find_cut_past_specks(lower, lower, gap, cell_size)
    } else {
      find_cut(lower, gap, cell_size)
    }

    cut = found else panic("no cut")
    for x in 0..width {
      expect cut.is_above(x, 0) and not cut.is_above(x, height - 1)
    }

    upper = lower.remove_above(cut)
    expect lower.pixels_touching(upper).is_empty() == not is_bridged
    bridges += Int(is_bridged)
  }

  expect 500 < bridges < 2500
}
