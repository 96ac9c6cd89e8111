// Tells dust and dither from print.
//
// A speck is a blob of ink that fits in 3 by 3 pixels, and touches no other ink by a side or a
// corner.

import ./band { Band, Pixel, Position }

const max_size = 3

// The specks that begin in a row can be judged once this many more rows have arrived.
const rows_to_judge = max_size + 1

// It fits in the columns from `left` to `right`, and the rows from `top` to `bottom`.
pub data Speck {
  pixels: List<Pixel>,
  left: Coordinate,
  right: Coordinate,
  top: Coordinate,
  bottom: Coordinate,
} where pixels.size > 0

// A row or a column that's in a band, or beside it.
type Coordinate = Int where -(1 << 60) <= it <= 1 << 60

// Returns the specks whose top is in row y.
pub fn specks_from(ink: Band, y: Int) -> List<Speck> {
  var specks = List<Speck>()
  if not (ink.top <= y < ink.bottom()) { return specks }

  for at, byte in ink.rows[y - ink.top] {
    if byte is 0 | 0xff { continue }
    for x in 8 * at..8 * at + 8 {
      is_first = ink.is_black(x, y) and not (ink.is_black(x - 1, y) or ink.is_black(x, y - 1))
      if is_first and speck_at(ink, x, y) is some(speck) { specks.push(speck) }
    }
  }

  specks
}

// Returns all the specks that have ink in the rows from `top` up to `bottom`, and perhaps some that
// end just above.
pub fn specks_reaching(ink: Band, top: Position, bottom: Int) -> List<Speck> {
  var specks = List<Speck>()
  for y in top - (max_size - 1)..bottom { specks.append(specks_from(ink, y)) }
  specks
}

// Returns none unless the pixel is the leftmost in a speck's top row.
fn speck_at(ink: Band, x: Coordinate, y: Coordinate) -> Speck? {
  var speck = Speck { pixels: [Pixel { x, y }], left: x, right: x, top: y, bottom: y }
  for at in 0..max_size * max_size {
    pixel = speck.pixels.get(at) else break
    for row in pixel.y - 1..=pixel.y + 1 {
      for column in pixel.x - 1..=pixel.x + 1 {
        if not ink.is_black(column, row) { continue }
        if row < y or (row == y and column < x) { return none }

        speck.left = min(speck.left, column)
        speck.right = max(speck.right, column)
        speck.bottom = max(speck.bottom, row)
        if max(speck.right - speck.left, speck.bottom - y) >= max_size { return none }
        speck.pixels.push_unique(Pixel { x: column, y: row })
      }
    }
  }

  speck
}

// Says whether it may be what's left of a worn line, which has ink in two thirds of the 15 columns
// or rows around it. Few rows below it have arrived, so an upright line also has to go on just a
// pixel beyond each end.
pub fn Speck.is_dash(self, ink: Band) -> Bool {
  var columns = 0, rows = 0
  for at in 0..15 { columns += Int(@has_ink_in(ink, column: @left - 7 + at)) }
  if @has_ink_along(ink, row: @top - 2) and @has_ink_along(ink, row: @bottom + 2) {
    for at in 0..15 { rows += Int(@has_ink_along(ink, row: @bottom + 2 - at)) }
  }

  max(columns, rows) >= 10
}

fn Speck.has_ink_in(self, ink: Band, column: Int) -> Bool {
  for y in @top - 1..=@bottom + 1 {
    if ink.is_black(column, y) { return true }
  }

  false
}

fn Speck.has_ink_along(self, ink: Band, row: Int) -> Bool {
  for x in @left - 1..=@right + 1 {
    if ink.is_black(x, row) { return true }
  }

  false
}

pub fn Speck.erase_from(self, edit ink: Band) {
  claim every size: Int {
    if (old ink).has_rows_of(size) { ink.has_rows_of(size) }
  }

  claim every width: Int {
    if (old ink).is_within(width) { ink.is_within(width) }
  }

  for pixel in @pixels { ink.whiten(pixel.x, pixel.y) }
}

// Returns the first and the end of the rows that can be judged, now that a row has been added. Once
// the page is over, that's all that are left.
pub fn newly_judged(ink: Band, is_page_over: Bool) -> (Int, Int) {
  first = ink.bottom() - 1 - rows_to_judge
  (first, if is_page_over { ink.bottom() } else { first + 1 })
}
