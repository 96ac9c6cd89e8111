// Black and white pictures, with eight pixels in each byte.
//
// The leftmost pixel of a byte is its highest bit, and 1 is black. x counts columns from the left
// of the page, and y counts rows from its top.

// A row or a column, which may be off the page. The range only leaves room for arithmetic: a
// million rows a second would take 35 years to reach its end.
pub type Position = Int where -(1 << 50) <= it <= 1 << 50

// A row that may be a few measurements beyond a Position.
pub type Row = Int where -(1 << 53) <= it <= 1 << 53

pub data Pixel { x: Int, y: Int }

// The rows from `top` up to `bottom`.
pub data Rows { top: Position, bottom: Position } where top <= bottom

pub spec fn Rows.has(self, y: Int) -> Bool { @top <= y < @bottom }

pub fn Rows.height(self) -> Int { @bottom - @top }

// Returns the number of bytes in a row of `width` pixels.
pub fn row_size(width: Size) -> Size { (width + 7) / 8 }

fn bit_for(x: Size) -> u8 { u8(0x80) >> (x % 8) }

// The claims' own statement of the pixel format.
pub spec fn has_bit(byte: u8, from_left: Int) -> Bool {
  0 <= from_left < 8 and ((byte >> (7 - from_left)) & 1) == 1
}

pub spec fn has_pixel(row: [u8], x: Int) -> Bool {
  0 <= x < 8 * row.size and has_bit(row[x / 8], x % 8)
}

// Everything beyond the ends of a row is white.
pub fn is_black_at(row: [u8], x: Int) -> Bool {
  claim result == has_pixel(row, x)

  0 <= x and x / 8 < row.size and (row[x / 8] & bit_for(x)) != 0
}

pub fn flip(edit row: [u8], x: Size) {
  require x < 8 * row.size

  claim every at: Int { has_pixel(row, at) == (has_pixel(old row, at) != (at == x)) }

  row[x / 8] ^= bit_for(x)
}

// Returns the row without any bits that are after its last pixel.
pub fn without_padding(row: [u8], width: Size) -> List<u8> {
  require row.size == row_size(width)

  claim result.size == row.size
  claim every x: Int { has_pixel(result, x) == (x < width and has_pixel(row, x)) }

  var pixels = copy row
  if width % 8 != 0 { pixels[row.size - 1] &= ~(u8(0xff) >> (width % 8)) }
  pixels
}

// Some consecutive rows of a page. Everything above and below them counts as white.
pub data Band { top: Position = 0, rows: List<List<u8>> = [] }

// Returns the white rows from `top` up to `bottom`.
pub fn Band.blank(width: Size, top: Position, bottom: Position) -> Band {
  require top <= bottom

  claim result.top == top
    and result.rows.size == bottom - top
    and result.has_rows_of(row_size(width))
  claim every x: Int, y: Int { not result.has(x, y) }

  Band { top, rows: List.filled(bottom - top, List.filled(row_size(width), u8(0))) }
}

// Returns the first row after the band.
pub fn Band.bottom(self) -> Int { @top + @rows.size }

pub spec fn Band.has_rows_of(self, size: Int) -> Bool {
  every row in @rows { row.size == size }
}

pub spec fn Band.is_within(self, width: Int) -> Bool {
  every x: Int, y: Int {
    if @has(x, y) { x < width }
  }
}

pub spec fn Band.has(self, x: Int, y: Int) -> Bool {
  @top <= y < @top + @rows.size and has_pixel(@rows[y - @top], x)
}

// Says whether the band has ink at a pixel, or at one of the eight around it.
pub spec fn Band.touches(self, x: Int, y: Int) -> Bool {
  @has(x - 1, y - 1)
    or @has(x, y - 1)
    or @has(x + 1, y - 1)
    or @has(x - 1, y)
    or @has(x, y)
    or @has(x + 1, y)
    or @has(x - 1, y + 1)
    or @has(x, y + 1)
    or @has(x + 1, y + 1)
}

pub fn Band.is_black(self, x: Int, y: Int) -> Bool {
  claim result == @has(x, y)

  @top <= y < @bottom() and is_black_at(@rows[y - @top], x)
}

// Returns the columns from `start` up to `end` that are black in row y.
pub fn Band.black_columns(self, y: Int, start: Size, end: Size) -> List<Int> {
  claim every x: Int { result.has(x) == (start <= x < end and @has(x, y)) }

  var columns = List<Int>()
  if not (@top <= y < @bottom()) { return columns }

  row = @rows[y - @top]
  for at in start / 8..min(row_size(end), row.size) {
    if row[at] == 0 { continue }
    for x in 8 * at..8 * at + 8 {
      invariant every done: Int {
        columns.has(done) == (start <= done < min(end, x) and has_pixel(row, done))
      }

      if start <= x < end and is_black_at(row, x) { columns.push(x) }
    }
  }

  columns
}

// A pixel that's outside the band stays white.
pub fn Band.blacken(edit self, x: Int, y: Int) {
  claim every other_x: Int, other_y: Int {
    if other_x != x or other_y != y { @has(other_x, other_y) == (old self).has(other_x, other_y) }
  }

  claim @top == old @top and @rows.size == old @rows.size
  claim every size: Int {
    if (old self).has_rows_of(size) {
      @has_rows_of(size) and if @top <= y < @bottom() and 0 <= x < 8 * size { @has(x, y) }
    }
  }

  if not (@top <= y < @bottom()) { return }
  edit row = @rows[y - @top]
  if 0 <= x < 8 * row.size and not is_black_at(row, x) { flip(edit row, x) }
}

pub fn Band.whiten(edit self, x: Int, y: Int) {
  claim every other_x: Int, other_y: Int {
    @has(other_x, other_y) == ((old self).has(other_x, other_y) and (other_x != x or other_y != y))
  }

  claim every size: Int {
    if (old self).has_rows_of(size) { @has_rows_of(size) }
  }

  if @is_black(x, y) { flip(edit @rows[y - @top], x) }
}

// Blackens each of its pixels that's black in `other`.
pub fn Band.add(edit self, other: Band) {
  claim @top == old @top and @rows.size == old @rows.size
  claim every x: Int, y: Int {
    is_inside = @top <= y < @top + @rows.size and x < 8 * (old @rows)[y - @top].size
    @has(x, y) == ((old self).has(x, y) or (is_inside and other.has(x, y)))
  }

  for y in max(@top, other.top)..min(@bottom(), other.bottom()) {
    add_pixels(edit @rows[y - @top], other.rows[y - other.top])
  }
}

fn add_pixels(edit row: [u8], other: [u8]) {
  claim every x: Int {
    has_pixel(row, x) == (has_pixel(old row, x) or (x < 8 * row.size and has_pixel(other, x)))
  }

  for at in 0..min(row.size, other.size) { row[at] |= other[at] }
}

// Discards any rows that are above row y.
pub fn Band.drop_above(edit self, y: Int) {
  require y <= 1 << 50

  claim @top == y.clamp(old @top, (old self).bottom()) and @bottom() == (old self).bottom()
  claim every size: Int {
    if (old self).has_rows_of(size) { @has_rows_of(size) }
  }

  claim every column: Int, row: Int {
    @has(column, row) == (row >= y and (old self).has(column, row))
  }

  count = y.clamp(@top, @bottom()) - @top
  @rows.remove_range(0, count)
  @top += count
}

// Divides a page in two. The upper side has all that's above `mask`, and the pixels that are black
// in it, so the boundary can have any shape.
pub data Cut { mask: Band }

pub fn Cut.straight(y: Position) -> Cut { Cut { mask: Band { top: y } } }

pub spec fn Cut.has_above(self, x: Int, y: Int) -> Bool { y < @mask.top or @mask.has(x, y) }

pub fn Cut.is_above(self, x: Int, y: Int) -> Bool { y < @mask.top or @mask.is_black(x, y) }

// Moves one pixel of a page to the other side of the cut.
pub fn Cut.move_across(edit self, x: Size, y: Position, width: Size) {
  proved require x < width and @mask.has_rows_of(row_size(width))

  claim @mask.has_rows_of(row_size(width)) and @mask.bottom() == max((old @mask).bottom(), y + 1)
  claim every column in 0..width, row: Int {
    @has_above(column, row) == ((old self).has_above(column, row) != (column == x and row == y))
  }

  if y < @mask.top {
    above = List.filled(@mask.top - y, List.filled(row_size(width), u8(0xff)))
    @mask = Band { top: y, rows: above + @mask.rows }
  }

  @mask.rows.grow_to(y + 1 - @mask.top, List.filled(row_size(width), u8(0)))
  flip(edit @mask.rows[y - @mask.top], x)
}

// Removes the ink that's above the cut, and returns it.
pub fn Band.remove_above(edit self, cut: Cut) -> Band {
  proved require @rows.is_empty()
    or (@has_rows_of(@rows[0].size) and cut.mask.has_rows_of(@rows[0].size))

  claim every size: Int {
    if (old self).has_rows_of(size) { @has_rows_of(size) and result.has_rows_of(size) }
  }

  claim every x: Int, y: Int {
    is_above = cut.has_above(x, y)
    result.has(x, y) == ((old self).has(x, y) and is_above)
      and @has(x, y) == ((old self).has(x, y) and not is_above)
  }

  claim @top + @rows.size == old @top + old @rows.size
  claim @top >= old @top and result.top == old @top

  whole_rows = (cut.mask.top - @top).clamp(0, @rows.size)
  lower_rows = @rows.split_off(whole_rows)
  var upper = replace(edit self, Band { top: @top + whole_rows, rows: lower_rows })

  for at in 0..min(cut.mask.bottom() - @top, @rows.size) {
    invariant upper.rows.size == whole_rows + at and upper.top == old @top

    upper.rows.push(remove_masked(edit @rows[at], cut.mask.rows[@top + at - cut.mask.top]))
  }

  upper
}

// The same for just some of its rows. They stay in the band, so that the rest don't have to move.
pub fn Band.remove_within(edit self, cut: Cut, rows: Rows) -> Band {
  require @top <= rows.top and rows.bottom <= min(@bottom(), cut.mask.bottom())
  proved require every row in @rows { cut.mask.has_rows_of(row.size) }

  claim every size: Int {
    if (old self).has_rows_of(size) { @has_rows_of(size) and result.has_rows_of(size) }
  }

  claim every x: Int, y: Int {
    is_taken = cut.has_above(x, y) and rows.has(y)
    result.has(x, y) == ((old self).has(x, y) and is_taken)
      and @has(x, y) == ((old self).has(x, y) and not is_taken)
  }

  claim @top == old @top and @rows.size == old @rows.size
  claim result.top == rows.top and result.rows.size == rows.height()

  var removed = Band { top: rows.top }
  for y in rows.top..rows.bottom {
    invariant removed.top == rows.top and removed.rows.size == y - rows.top
    invariant every x: Int, done: Int {
      is_taken = cut.has_above(x, done) and rows.top <= done < y
      removed.has(x, done) == ((old self).has(x, done) and is_taken)
        and @has(x, done) == ((old self).has(x, done) and not is_taken)
    }

    edit row = @rows[y - @top]
    if y < cut.mask.top {
      removed.rows.push(replace(edit row, List.filled(row.size, u8(0))))
    } else {
      removed.rows.push(remove_masked(edit row, cut.mask.rows[y - cut.mask.top]))
    }
  }

  removed
}

// Removes the pixels that are black in `mask` from `row`, and returns them.
pub fn remove_masked(edit row: [u8], mask: [u8]) -> List<u8> {
  require mask.size == row.size

  claim result.size == row.size
  claim every x: Int {
    has_pixel(result, x) == (has_pixel(old row, x) and has_pixel(mask, x))
  }

  claim every x: Int {
    has_pixel(row, x) == (has_pixel(old row, x) and not has_pixel(mask, x))
  }

  var removed = List.filled(row.size, u8(0))
  for at in 0..row.size {
    removed[at] = row[at] & mask[at]
    row[at] &= ~mask[at]
  }

  removed
}

// Returns this band's black pixels that touch one of `other`'s, by a side or by a corner.
pub fn Band.pixels_touching(self, other: Band) -> List<Pixel> {
  claim every pixel in result { @has(pixel.x, pixel.y) and other.touches(pixel.x, pixel.y) }
  claim every pixel: Pixel {
    if @has(pixel.x, pixel.y) and other.touches(pixel.x, pixel.y) { result.has(pixel) }
  }

  var touching = List<Pixel>()
  for y in max(@top, other.top - 1)..min(@bottom(), other.bottom() + 1) {
    row = @rows[y - @top]
    for at, byte in row {
      if byte == 0 or other.is_blank_around(at, y) { continue }
      for x in 8 * at..8 * at + 8 {
        invariant every pixel: Pixel {
          is_done = pixel.y < y or (pixel.y == y and pixel.x < x)
          if is_done and @has(pixel.x, pixel.y) and other.touches(pixel.x, pixel.y) {
            touching.has(pixel)
          }
        }

        if is_black_at(row, x) and other.has_ink_around(x, y) { touching.push(Pixel { x, y }) }
      }
    }
  }

  touching
}

// Says whether any of this band's ink touches `other`'s.
pub fn Band.is_touching(self, other: Band) -> Bool {
  claim result == any pixel: Pixel { @has(pixel.x, pixel.y) and other.touches(pixel.x, pixel.y) }

  not @pixels_touching(other).is_empty()
}

// Says whether one byte of row y is white, along with the eight bytes around it.
fn Band.is_blank_around(self, at: Size, y: Int) -> Bool {
  require Int.min_value() < y < Int.max_value()

  claim if result {
    every x in 8 * at..8 * at + 8 { not @touches(x, y) }
  }

  @is_blank_beside(at, y - 1) and @is_blank_beside(at, y) and @is_blank_beside(at, y + 1)
}

fn Band.is_blank_beside(self, at: Size, y: Int) -> Bool {
  claim if result {
    every x in 8 * at - 8..8 * at + 16 { not @has(x, y) }
  }

  if not (@top <= y < @bottom()) { return true }
  row = @rows[y - @top]
  [at - 1, at, at + 1].all(near => not (0 <= near < row.size) or row[near] == 0)
}

fn Band.has_ink_around(self, x: Int, y: Int) -> Bool {
  require 0 <= x < Int.max_value() and Int.min_value() < y < Int.max_value()

  claim result == @touches(x, y)

  @has_ink_beside(x, y - 1) or @has_ink_beside(x, y) or @has_ink_beside(x, y + 1)
}

fn Band.has_ink_beside(self, x: Int, y: Int) -> Bool {
  require 0 <= x < Int.max_value()

  @is_black(x - 1, y) or @is_black(x, y) or @is_black(x + 1, y)
}
