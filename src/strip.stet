// The pictures that the library hands out.

import ./band { Band, is_black_at }

// A black and white picture that's `width` by `height` pixels, whose corner belongs at column
// `left` and row `top` of the page. `pixels` has its rows one after another, `row_size` bytes each.
// The leftmost pixel of a byte is its highest bit, and 1 is black. `left` is a multiple of 8.
pub data Picture { left: Int, top: Int, width: Int, height: Int, row_size: Int, pixels: List<u8> }

// One line of music.
pub data Strip {
  // It's cropped to its ink, and may overlap a neighbor's picture where that one is white.
  picture: Picture,

  // This is 0 only if the page has no staves at all.
  staff_count: Int,

  // The cut above it passed through ink, so part of a mark is in an earlier strip.
  is_torn_above: Bool,

  // The cut below it passed through ink, so part of a mark is in a later strip.
  is_torn_below: Bool,
}

// Says whether the picture has ink at column x and row y of the page.
pub fn Picture.is_black(self, x: Int, y: Int) -> Bool {
  if not (@top <= y < @top + @height) { return false }
  start = (y - @top) * @row_size
  is_black_at(@pixels[start..start + @row_size], x - @left)
}

// Returns the smallest picture that has all of the ink and starts at a whole byte, or none if
// there's no ink.
pub fn crop(ink: Band, page_width: Size) -> Picture? {
  first_row = try ink.rows.find_where(has_ink)
  last_row = try ink.rows.find_last_where(has_ink)
  rows = ink.rows[first_row..last_row + 1]
  (start, end) = inked_bytes(rows)

  var pixels = List<u8>()
  for row in rows { pixels.extend(row[start..end]) }

  Picture {
    left: start * 8,
    top: ink.top + first_row,
    width: min(end * 8, page_width) - start * 8,
    height: rows.size,
    row_size: end - start,
    pixels,
  }
}

fn has_ink(row: [u8]) -> Bool { row.any(byte => byte != 0) }

// Returns the start and the end of the range of bytes that has every row's ink.
fn inked_bytes(rows: [List<u8>]) -> (Int, Int) {
  var start = rows[0].size, end = 0
  for row in rows {
    if row.find_where(byte => byte != 0) is some(first) { start = min(start, first) }
    if row.find_last_where(byte => byte != 0) is some(last) { end = max(end, last + 1) }
  }

  (start, end)
}
