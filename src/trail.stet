// Follows an upright line up or down the page, a row at a time.

import ./band { Band, Position, Row }
import ./staff { Measure }

// A lean is the number of columns that an upright line moves to the right in this many rows.
pub const lean_rows = 1024

// No line is followed that leans by more than 45 degrees.
pub type Lean = Int where -lean_rows <= it <= lean_rows

// A line is hidden in a row where something wider is there, such as a note head.
pub type UprightSight = missing | hidden | clear

// Where a line is in one row, or where it would be if it's missing there.
pub data Step { x: Int, y: Row, sight: UprightSight }

// It has a step for each row, and ends in ink.
pub data Trail { steps: List<Step> }

pub type Direction = up | down

// An upright line is followed sideways by a pixel at most once in this many rows, so that a slur
// can't lead it astray. For a trail, that's on top of its lean.
pub const rows_per_turn = 6

// Returns how many columns an upright line may be from where it's expected.
pub fn column_leeway(space: Measure) -> Size {
  claim 1 <= result <= 1 << 48

  max(2, space / 6)
}

// Follows a line from a pixel, for at most `rows` rows. It carries on across a break of up to a
// space.
pub fn follow_upright(
  layer: Band,
  start_x: Size,
  start_y: Position,
  direction: Direction,
  rows: Size,
  space: Measure,
  lean: Lean,
) -> Trail {
  require rows <= 1 << 52

  thickest = space + column_leeway(space)
  var runs = List<Run>(), length = 0, detour = 0, next_turn = 0
  for at in 0..rows {
    descent = if direction is :down { at } else { -at }
    (x, y) = (start_x + lean * descent / lean_rows + detour, start_y + descent)
    if nearest_black_column(layer, x, y, column_leeway(space)) is some(black) {
      width = run_width(layer, black, y, limit: thickest)
      runs.push(Run { x, y, width })
      length = at + 1
      if width <= thickest and black != x and at >= next_turn {
        detour += if black < x { -1 } else { 1 }
        next_turn = at + rows_per_turn
      }
    } else {
      if at - length >= space { break }
      runs.push(Run { x, y, width: 0 })
    }
  }

  runs.truncate(length)

  // On a fine line, anything over three quarters of a space wide is a note. But a broad pen's line,
  // which is over half a space wide in most of its rows, can be a whole space wide by itself.
  is_broad = 2 * runs.count(run => run.width > space / 2) > runs.size
  widest_clear = if is_broad { thickest } else { 3 * space / 4 }
  Trail { steps: runs.map(run => run.as_step(widest_clear)) }
}

// How wide the ink is where a trail crosses one row.
data Run { x: Int, y: Row, width: Int }

fn Run.as_step(self, widest_clear: Int) -> Step {
  sight = if @width == 0 {
    UprightSight.missing
  } else if @width <= widest_clear {
    :clear
  } else {
    :hidden
  }

  Step { x: @x, y: @y, sight }
}

fn nearest_black_column(layer: Band, x: Int, y: Int, reach: Size) -> Int? {
  require -(1 << 58) <= x <= 1 << 58

  claim if result is some(column) { x - reach <= column <= x + reach }

  for distance in 0..=reach {
    if layer.is_black(x - distance, y) { return x - distance }
    if layer.is_black(x + distance, y) { return x + distance }
  }

  none
}

// Returns the width of the run of black at a pixel, or one more than `limit` if it's wider than
// that.
fn run_width(layer: Band, x: Int, y: Int, limit: Int) -> Int {
  require -(1 << 60) <= x <= 1 << 60 and limit <= 1 << 60

  var first = x, last = x
  while last - first < limit and layer.is_black(first - 1, y) { first -= 1 }
  while last - first < limit and layer.is_black(last + 1, y) { last += 1 }
  last - first + 1
}

// Says whether it has ink in three quarters of the rows from `top` up to `bottom`.
pub fn Trail.fills(self, top: Row, bottom: Row) -> Bool {
  4 * @steps.count(step => top <= step.y < bottom and step.sight is not :missing)
    >= 3 * (bottom - top)
}

// Says whether it's clear in seven eighths of those rows, as a stem with its notes isn't.
pub fn Trail.is_bare(self, top: Row, bottom: Row) -> Bool {
  8 * @steps.count(step => top <= step.y < bottom and step.sight is :clear) >= 7 * (bottom - top)
}
