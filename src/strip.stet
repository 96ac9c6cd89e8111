// The pictures that the library hands out.

import ./band { Band, has_bit, has_pixel, is_black_at, row_size }

// A black and white picture that's `width` by `height` pixels, whose corner belongs at column
// `left` and row `top` of the page. `pixels` has its rows one after another, `row_size` bytes each.
// The leftmost pixel of a byte is its highest bit, and 1 is black. `left` is a multiple of 8.
pub data Picture { left: Int, top: Int, width: Int, height: Int, row_size: Int, pixels: List<u8> }
  where 0 <= left
      and left % 8 == 0
      and width > 0
      and height > 0
      and top <= Int.max_value() - height,
    row_size == width.ceil_div(8) and pixels.size == row_size * height

// One line of music, or a piece of one or of the page's border.
pub data Strip {
  // It's cropped to its ink, and may overlap a neighbor's picture where that one is white.
  picture: Picture,

  // This is 0 only for a border, a piece such as a title, or a page that has no staves at all.
  staff_count: Int,

  // The cut above it passed through ink, so part of a mark is in an earlier music strip.
  is_torn_above: Bool,

  // The cut below it passed through ink, so part of a mark is in a later music strip.
  is_torn_below: Bool,

  // It's border, and so has no staves and no flags.
  is_border: Bool,

  // Its ink touches border ink, by a side or a corner, so some of its music may be hidden.
  touches_border: Bool,
}

// The claims' own statement of where a picture's pixels belong on the page.
pub spec fn Picture.has(self, x: Int, y: Int) -> Bool {
  opaque

  (column, row) = (x - @left, y - @top)
  at = row * @row_size + column / 8
  0 <= column < @width
    and 0 <= row < @height
    and 0 <= at < @pixels.size
    and has_bit(@pixels[at], column % 8)
}

// Says whether the picture has ink at a pixel, or at one of the eight around it.
pub spec fn Picture.touches(self, x: Int, y: Int) -> Bool {
  @has(x - 1, y - 1)
    or @has(x, y - 1)
    or @has(x + 1, y - 1)
    or @has(x - 1, y)
    or @has(x, y)
    or @has(x + 1, y)
    or @has(x - 1, y + 1)
    or @has(x, y + 1)
    or @has(x + 1, y + 1)
}

// Says whether the picture has ink at column x and row y of the page.
pub fn Picture.is_black(self, x: Int, y: Int) -> Bool {
  if x < @left or not (@top <= y < @top + @height) { return false }
  start = (y - @top) * @row_size
  is_black_at(@pixels[start..start + @row_size], x - @left)
}

// Returns the smallest picture that has all of the ink and starts at a whole byte, or none if
// there's no ink.
pub fn crop(ink: Band, page_width: Size) -> Picture? {
  proved require ink.has_rows_of(row_size(page_width))
  proved require every x: Int, y: Int {
    if ink.has(x, y) { x < page_width }
  }

  claim every x: Int, y: Int {
    ink.has(x, y) == (result is some(picture) and picture.has(x, y))
  }

  first_row = try ink.rows.find_where(has_ink)
  last_row = try ink.rows.find_last_where(has_ink)
  rows = ink.rows[first_row..last_row + 1]
  (start, end) = inked_bytes(rows)

  picture_of(rows, ink.top + first_row, start, end, page_width)
}

// Returns the bytes from `start` up to `end` of some rows, the first of which is row `top` of the
// page.
fn picture_of(rows: [List<u8>], top: Int, start: Int, end: Int, page_width: Size) -> Picture {
  proved require 0 <= start < end <= row_size(page_width) and rows.size > 0
  proved require top + rows.size <= Int.max_value() and every row in rows { end <= row.size }

  claim every x: Int, y: Int {
    is_inside = top <= y < top + rows.size and start * 8 <= x < min(end * 8, page_width)
    result.has(x, y) == (is_inside and has_pixel(rows[y - top], x))
  }

  Picture {
    left: start * 8,
    top,
    width: min(end * 8, page_width) - start * 8,
    height: rows.size,
    row_size: end - start,
    pixels: joined(rows, start, end),
  }
}

// Returns the bytes from `start` up to `end` of each row, one row after another.
fn joined(rows: [List<u8>], start: Int, end: Int) -> List<u8> {
  proved require 0 <= start <= end and every row in rows { end <= row.size }

  claim result.size == rows.size * (end - start)
  claim every y in 0..rows.size, at in start..end {
    end <= rows[y].size and result[y * (end - start) + at - start] == rows[y][at]
  }

  var pixels = List<u8>()
  for row in rows { pixels.extend(row[start..end]) }
  pixels
}

pub fn has_ink(row: [u8]) -> Bool { row.any(byte => byte != 0) }

// Returns the start and the end of the range of bytes that has every row's ink.
fn inked_bytes(rows: [List<u8>]) -> (Int, Int) {
  require rows.size > 0

  claim result.0 >= 0
  claim result.1 == 0 or any row in rows { result.1 <= row.size }
  claim every row in rows {
    every at, byte in row {
      if byte != 0 { result.0 <= at < result.1 }
    }
  }

  var start = rows[0].size, end = 0
  for row in rows {
    if row.find_where(byte => byte != 0) is some(first) { start = min(start, first) }
    if row.find_last_where(byte => byte != 0) is some(last) { end = max(end, last + 1) }
  }

  (start, end)
}
