// Decides which ink is border, a few rows at a time: the solid black along each edge, and its
// fringe.

import ./band { Band, Pixel, Position, Row, is_black_at, row_size }
import ./rim { Rim, black_depth, influence, max_pinhole }

// A blob is some ink that's all connected. One that's fringe is at most this many rows tall, so
// that a line beside a border isn't.
pub const max_fringe_length = 32

// A row's fringe depends on the black depths of this many rows above and below it.
const context = max_fringe_length + influence

pub type BorderFinder {
  pub readonly width: Size,
  pub readonly reach: Size,

  // How far the black comes in from the left and the right, in the rows from `first_row` on.
  first_row: Position = 0,
  lefts: List<Size> = [],
  rights: List<Size> = [],

  // The top edge is measured once, along with the page's first rows.
  top: Rim = Rim.empty(),
} where width > 0 and lefts.size == rights.size
  claim @top.reach <= @reach

pub fn BorderFinder.new(width: Size, reach: Size) -> BorderFinder {
  require width > 0

  claim result.width == width and result.reach == reach

  BorderFinder { width, reach }
}

// Returns how many more rows have to have arrived before a row can be judged. Until then it may yet
// be within reach of the page's bottom edge, or beside a border that's only just begun.
pub fn BorderFinder.rows_ahead(self) -> Int { @reach + context + max_pinhole }

// Says whether a pixel is within reach of an edge. The bottom one isn't known until the page is
// over.
pub spec fn BorderFinder.can_reach(self, x: Int, y: Int, height: Int, is_page_over: Bool) -> Bool {
  x < @reach or x >= @width - @reach or y < @reach or (is_page_over and y >= height - @reach)
}

// Returns the border ink in the rows from `start` up to `end`. Each call carries on from the last,
// and `scan` has to have the `max_fringe_length` rows above these too.
pub fn BorderFinder.find(
  edit self,
  scan: Band,
  start: Position,
  end: Position,
  is_page_over: Bool,
) -> Band {
  require scan.top <= start <= end <= scan.bottom()
  proved require scan.has_rows_of(row_size(@width))

  claim @width == old @width and @reach == old @reach
  claim result.top == start
    and result.rows.size == end - start
    and result.has_rows_of(row_size(@width))

  // Nothing beyond the reach is border.
  claim every x: Int, y: Int {
    if result.has(x, y) { @can_reach(x, y, scan.top + scan.rows.size, is_page_over) }
  }

  var border = Band.blank(@width, start, end)
  if @reach == 0 { return border }

  if start == 0 {
    @top =
      Rim.of(List.filled_by(@width, x => black_depth(scan, @width, x, 0, :top, @reach)), @reach)
  }

  @measure_sides(scan, start, end)
  last_row = scan.bottom() - 1
  bottom = if is_page_over {
    Rim.of(
      List.filled_by(@width, x => black_depth(scan, @width, x, last_row, :bottom, @reach)),
      @reach,
    )
  } else {
    Rim.empty()
  }

  frame = Frame {
    width: @width,
    first_row: @first_row,
    last_row,
    left: Rim.of(@lefts, @reach),
    right: Rim.of(@rights, @reach),
    top: @top,
    bottom,
  }

  frame.mark(edit border, scan)
  border
}

// Keeps the black depths of just the rows that those from `start` up to `end` depend on.
fn BorderFinder.measure_sides(edit self, scan: Band, start: Position, end: Position) {
  claim @width == old @width and @reach == old @reach

  for y in @first_row + @lefts.size..min(end + context, scan.bottom()) {
    @lefts.push(black_depth(scan, @width, 0, y, :left, @reach))
    @rights.push(black_depth(scan, @width, @width - 1, y, :right, @reach))
  }

  unneeded = (start - context - @first_row).clamp(0, @lefts.size)
  @lefts.remove_range(0, unneeded)
  @rights.remove_range(0, unneeded)
  @first_row += unneeded
}

// The borders of all four edges. Those at the sides begin in `first_row`, and the bottom one comes
// up from `last_row`.
data Frame {
  width: Size,
  first_row: Position,
  last_row: Row,
  left: Rim,
  right: Rim,
  top: read Rim,
  bottom: Rim,
}

spec fn Frame.can_reach(self, x: Int, y: Int) -> Bool {
  x < @left.reach
    or @width - 1 - x < @right.reach
    or y < @top.reach
    or @last_row - y < @bottom.reach
}

spec fn Frame.can_reach_all(self, ink: Band) -> Bool {
  every x: Int, y: Int {
    if ink.has(x, y) { @can_reach(x, y) }
  }
}

fn Frame.is_solid(self, x: Size, y: Row) -> Bool {
  claim if result { @can_reach(x, y) }

  @left.is_solid(y - @first_row, x)
    or @right.is_solid(y - @first_row, @width - 1 - x)
    or @top.is_solid(x, y)
    or @bottom.is_solid(x, @last_row - y)
}

fn Frame.is_near(self, x: Size, y: Row) -> Bool {
  claim if result { @can_reach(x, y) }

  @left.is_near(y - @first_row, x)
    or @right.is_near(y - @first_row, @width - 1 - x)
    or @top.is_near(x, y)
    or @bottom.is_near(x, @last_row - y)
}

// Blackens the pixels of `border` that are border in the scan.
fn Frame.mark(self, edit border: Band, scan: Band) {
  require scan.top <= border.top and border.bottom() <= scan.bottom()
  proved require scan.has_rows_of(row_size(@width))
    and border.has_rows_of(row_size(@width))
    and @can_reach_all(border)

  claim border.top == old border.top and border.rows.size == old border.rows.size
  claim border.has_rows_of(row_size(@width)) and @can_reach_all(border)

  (start, end) = (border.top, border.bottom())
  var seen = Seen {
    top: start - max_fringe_length,
    rows: List.filled(end - start + 2 * max_fringe_length, List.filled(@width, false)),
  }

  for y in start..end {
    row = scan.rows[y - scan.top]
    for at, byte in row {
      if byte == 0 { continue }
      for x in 8 * at..8 * at + 8 {
        if not is_black_at(row, x) { continue }
        if @is_solid(x, y) {
          border.blacken(x, y)
        } else if @is_near(x, y) and seen.visit(x, y) {
          for pixel in @fringe_at(scan, Pixel { x, y }, edit seen) {
            border.blacken(pixel.x, pixel.y)
          }
        }
      }
    }
  }
}

// Returns the blob of ink that a pixel is part of, leaving out what's solid, if that's fringe.
// Otherwise returns no pixels.
fn Frame.fringe_at(self, scan: Band, first: Pixel, edit seen: Seen) -> List<Pixel> {
  proved require scan.has_rows_of(row_size(@width))
    and is_on_page(first)
    and @can_reach(first.x, first.y)

  claim every pixel in result { @can_reach(pixel.x, pixel.y) }

  var blob: List<Pixel> = [first], done = 0, is_all_near = true, is_loose = true
  while done < blob.size {
    decreases seen.unmarked() + blob.size - done
    invariant blob.size > 0
      and every pixel in blob { is_on_page(pixel) and @can_reach(pixel.x, pixel.y) }

    spec work = seen.unmarked() + blob.size
    pixel = blob[done]
    done += 1
    for y in pixel.y - 1..=pixel.y + 1 {
      invariant seen.unmarked() + blob.size == work

      for x in pixel.x - 1..=pixel.x + 1 {
        invariant seen.unmarked() + blob.size == work

        if not scan.is_black(x, y) { continue }
        if @is_solid(x, y) {
          is_loose = false
        } else if not @is_near(x, y) {
          is_all_near = false
        } else if seen.visit(x, y) {
          blob.push(Pixel { x, y })
        }
      }
    }
  }

  // A loose blob that's wide is a line too, but an attached one may be a border's slanted end.
  is_line =
    is_long(blob.map(pixel => pixel.y)) or (is_loose and is_long(blob.map(pixel => pixel.x)))
  if is_all_near and not is_line { blob } else { [] }
}

spec fn is_on_page(pixel: Pixel) -> Bool {
  0 <= pixel.x < 1 << 56 and -(1 << 57) <= pixel.y <= 1 << 57
}

// Says whether some rows, or some columns, are spread too widely for a blob of fringe.
fn is_long(positions: [Int]) -> Bool {
  proved require positions.size > 0 and every at in positions { at <= 1 << 57 }

  (positions.max() else never) >= (positions.min() else never) + max_fringe_length
}

// The pixels that have been put in a blob. A blob that goes beyond these rows is too tall anyway.
data Seen { top: Row, rows: List<List<Bool>> }

spec fn Seen.unmarked(self) -> Int { @rows.sum(row => row.count(is_marked => not is_marked)) }

// Marks a pixel, and returns false if it was marked before or is beyond these rows.
fn Seen.visit(edit self, x: Int, y: Int) -> Bool {
  claim @unmarked() == (old self).unmarked() - Int(result)

  if not (@top <= y < @top + @rows.size) { return false }
  row = y - @top
  if not (0 <= x < @rows[row].size) or @rows[row][x] { return false }
  @rows[row][x] = true
  true
}
