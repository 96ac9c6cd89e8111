// Follows an upright line to its end, however far that is, as the rows arrive.
//
// A trail takes one course, so a note that touches the line can lead it astray. A tracker keeps
// every course open, and only says where the line has got to.

import ./band { Band, Pixel, Position, Row }
import ./scan { Scan }
import ./staff { Measure }
import ./trail { Direction, column_leeway, rows_per_turn }

// A course gains 1 in a row with ink, and loses this much in a row without. So it keeps its
// strength as long as three quarters of the line is there.
const break_cost = 3

// At full strength, it carries on across a break of this many spaces.
const max_break = 2

type Strength = Int where 0 <= it <= 1 << 52

pub type Tracker {
  page_width: Size,
  space: Measure,
  direction: Direction,
  next_row: Row,

  // For each column from `left` on, the strength of the best course that has got there. It's empty
  // once the line has ended.
  left: Size,
  strengths: List<Strength>,

  // The last pixel at which it had ink. That's on the line, or within its leeway.
  pub readonly tip: Pixel,

  // The last row in which it had its full strength, which scattered marks don't give it.
  pub readonly last_sound_row: Row,
}
  where space > 0 and left + strengths.size <= page_width,
    0 <= tip.x < page_width and Row.of(tip.y) is not none

// The line may be anywhere within its leeway of column x.
pub fn Tracker.new(
  page_width: Size,
  x: Size,
  y: Position,
  direction: Direction,
  space: Measure,
) -> Tracker {
  require x < page_width and space > 0

  (left, right) = (max(x - column_leeway(space), 0), min(x + column_leeway(space) + 1, page_width))
  Tracker {
    page_width,
    space,
    direction,
    next_row: y,
    left,
    strengths: List.filled(right - left, full_strength(space)),
    tip: Pixel { x, y },
    last_sound_row: y,
  }
}

fn full_strength(space: Measure) -> Strength {
  require space > 0

  break_cost * max_break * space + 1
}

pub fn Tracker.has_ended(self) -> Bool { @strengths.is_empty() }

// Follows the line as far as row y, leaving that one out, unless it ends first.
pub fn Tracker.advance(edit self, print: Band, y: Row) {
  (start, is_down) = (@next_row, @direction is :down)
  for at in 0..if is_down { y - start } else { start - y } {
    if @has_ended() { return }
    @take_row(print, if is_down { start + at } else { start - at })
    @next_row = if is_down { start + at + 1 } else { start - at - 1 }
  }
}

fn Tracker.take_row(edit self, print: Band, y: Row) {
  if y % rows_per_turn == 0 { @turn() }

  // A course has ink if there's any within its leeway, so the search for that runs ahead.
  (left, reach, full) = (@left, column_leeway(@space), full_strength(@space))
  var inked_until = -1, best = 0
  for x in left - reach..left + reach {
    if print.is_black(x, y) { inked_until = x + reach }
  }

  for at, edit strength in @strengths {
    x = left + at
    if print.is_black(x + reach, y) { inked_until = x + 2 * reach }
    if strength > 0 and x <= inked_until {
      strength = min(strength + 1, full)
      if strength > best { @tip = Pixel { x, y } }
      best = max(best, strength)
    } else {
      strength = max(strength - break_cost, 0)
    }
  }

  if best == full { @last_sound_row = y }

  // A course that's a space's break behind the best is given up, or it could get across to a line
  // that runs beside this one.
  for edit strength in @strengths {
    if strength < best - break_cost * @space { strength = 0 }
  }

  if @strengths.all(strength => strength == 0) { @strengths.clear() }
}

// Lets each course move by a pixel, and drops the columns at the sides that none has got to.
fn Tracker.turn(edit self) {
  first = @strengths.find_where(strength => strength > 0) else return
  last = @strengths.find_last_where(strength => strength > 0) else return
  (left, right) = (max(@left + first - 1, 0), min(@left + last + 2, @page_width))
  strengths: List<Strength> = List.filled_by(right - left, at => {
    x = left + at
    max(@strength_at(x), max(@strength_at(x - 1), @strength_at(x + 1)))
  })

  self = Tracker { ..self, left, strengths }
}

fn Tracker.strength_at(self, x: Int) -> Strength {
  if @left <= x < @left + @strengths.size { @strengths[x - @left] } else { 0 }
}

// Says whether the line has got to within some distance of column x.
pub fn Tracker.is_near(self, x: Size, distance: Size) -> Bool {
  best = @strengths.max() else return false
  for near in x - distance..=x + distance {
    if @strength_at(near) == best { return true }
  }

  false
}

// Says whether its ink has come within a space of the border, or of the page's top or bottom.
pub fn Tracker.is_at_edge(self, scan: Scan) -> Bool {
  y = if @direction is :down { @tip.y + @space } else { @tip.y - @space }
  not (0 <= y < scan.print.bottom()) or scan.border.is_black(@tip.x, y)
}
