// Divides the gap between two systems into cells, and turns a route through them into a cut.

import ./band { Band, Cut, flip, has_pixel, is_black_at, row_size }
import ./gap { Gap }

// A cell is a wall if any of it is outside the gap, or else ink if any of it is black.
pub type Cell = white | ink | spared_ink | wall

pub type CellSize = Int where 1 <= it <= 1 << 48

// The gap in square cells, row by row.
pub type Grid {
  pub readonly gap: read Gap,
  top: Int,
  cell_size: CellSize,
  pub readonly columns: Size,
  pub readonly cells: List<List<Cell>>,
} where -(1 << 52) <= top <= 1 << 52 and columns == gap.tops.size.ceil_div(cell_size)
  claim every row in @cells { row.size == @columns }

  // The first and last rows are all walls, so no step leads out of the grid.
  claim @cells.size > 0
  claim every column in 0..@columns {
    @cells[0][column] is :wall and @cells[@cells.size - 1][column] is :wall
  }

  claim every x in 0..@gap.tops.size, row in 0..@cells.size {
    @cells[row][x / @cell_size] is :wall or is_in_gap(@gap, x, @top + row * @cell_size, @cell_size)
  }

// Says whether `size` pixels of column x, from row `top` down, are all in the gap.
spec fn is_in_gap(gap: Gap, x: Int, top: Int, size: Int) -> Bool {
  0 <= x < gap.tops.size and gap.tops[x] <= top and top + size <= gap.bottoms[x]
}

// Where a cell is in the grid.
pub data Spot { row: Int, column: Int }

pub spec fn Grid.is_open(self, row: Int, column: Int) -> Bool {
  0 <= row < @cells.size and 0 <= column < @cells[row].size and @cells[row][column] is not :wall
}

// A route leads from the right edge to the left one, by steps that are never diagonal.
pub spec fn Grid.is_route(self, route: [Spot]) -> Bool {
  route.size > 0
    and route[0].column == @columns - 1
    and route[route.size - 1].column == 0
    and every spot in route { @is_open(spot.row, spot.column) }
    and every at in 1..route.size { is_step(route[at - 1], route[at]) }
}

spec fn is_step(from: Spot, to: Spot) -> Bool {
  from.column == to.column or (from.row == to.row and -1 <= to.column - from.column <= 1)
}

pub fn Grid.new(print: Band, gap: Gap, cell_size: CellSize) -> Grid {
  proved require gap.is_open() and print.is_within(gap.tops.size)

  claim result.gap == gap

  top = (gap.tops.min() else never) - cell_size
  bottom = gap.bottom()
  columns = gap.tops.size.ceil_div(cell_size)
  rows = (bottom - top) / cell_size + 1

  var cells = List.filled(rows, List.filled(columns, Cell.white))
  for y in max(top, print.top)..min(bottom, print.bottom()) {
    invariant cells.size == rows and every row in cells { row.size == columns }

    pixels = print.rows[y - print.top]
    mark_ink(edit cells[(y - top) / cell_size], pixels, y, gap, cell_size)
  }

  for x, first in gap.tops {
    invariant cells.size == rows and every row in cells { row.size == columns }
    invariant every done in 0..x, row in 0..rows {
      cells[row][done / cell_size] is :wall
        or is_in_gap(gap, done, top + row * cell_size, cell_size)
    }

    (start, end) = ((first - top).ceil_div(cell_size), (gap.bottoms[x] - top) / cell_size)
    prove every row in start..end { is_in_gap(gap, x, top + row * cell_size, cell_size) }

    build_walls(edit cells, x / cell_size, 0, start)
    build_walls(edit cells, x / cell_size, end, rows)
  }

  prove every column in 0..columns {
    cells[0][column] is :wall and cells[rows - 1][column] is :wall
  } by {
    x = column * cell_size
    prove x < gap.tops.size and x / cell_size == column
    prove not is_in_gap(gap, x, top, cell_size)
    prove not is_in_gap(gap, x, top + (rows - 1) * cell_size, cell_size)
  }

  Grid { gap, top, cell_size, columns, cells }
}

// Marks the cells that have the ink of the page's row y.
fn mark_ink(edit cells: [Cell], pixels: [u8], y: Int, gap: Gap, cell_size: CellSize) {
  proved require cells.size == gap.tops.size.ceil_div(cell_size)
  proved require every x: Int {
    if has_pixel(pixels, x) { x < gap.tops.size }
  }

  for at, byte in pixels {
    if byte == 0 { continue }
    for x in at * 8..at * 8 + 8 {
      if not is_black_at(pixels, x) { continue }
      is_spared = y < gap.tops[x] + gap.spared_above or y >= gap.bottoms[x] - gap.spared_below
      cells[x / cell_size] = if is_spared { :spared_ink } else { :ink }
    }
  }
}

// Makes walls of one column's cells, from row `start` up to row `end`.
fn build_walls(edit cells: [List<Cell>], column: Int, start: Int, end: Int) {
  proved require 0 <= start and end <= cells.size and every row in cells { 0 <= column < row.size }

  claim every row in 0..cells.size { cells[row].size == (old cells)[row].size }
  claim every row in 0..cells.size, at in 0..cells[row].size {
    cells[row][at]
      == if at == column and start <= row < end { Cell.wall } else { (old cells)[row][at] }
  }

  for row in start..end { cells[row][column] = :wall }
}

// Steps of 3 and 4 make a good whole-number approximation of true distance.
pub const straight_step = 3
const diagonal_step = 4

// A white cell starts out this far from anything.
const far: Size = 1 << 56

// Returns each cell's distance from the nearest ink or wall.
pub fn Grid.clearances(self) -> List<List<Size>> {
  claim @has_clearances(result)

  var distances: List<List<Size>> =
    @cells.map(row => row.map(cell => if cell is :white { far } else { 0 }))
  for row in 1..@cells.size { spread(edit distances[row], distances[row - 1]) }
  for row in reverse 1..@cells.size { spread(edit distances[row - 1], distances[row]) }
  distances
}

// There's a distance for each cell, and a white cell's isn't 0.
pub spec fn Grid.has_clearances(self, distances: [List<Size>]) -> Bool {
  distances.size == @cells.size and every y, row in distances {
    row.size == @columns and every x in 0..@columns { row[x] > 0 or @cells[y][x] is not :white }
  }
}

// Lowers a row's distances to what they'd be by way of the next row, and then along the row.
fn spread(edit row: [Size], next: [Size]) {
  require next.size == row.size

  claim every x in 0..row.size { row[x] > 0 or (old row)[x] == 0 }

  for x in 0..row.size {
    var best = min(row[x], next[x] + straight_step)
    if x > 0 {
      best = min(best, min(next[x - 1] + diagonal_step, row[x - 1] + straight_step))
    }

    if x + 1 < row.size { best = min(best, next[x + 1] + diagonal_step) }
    row[x] = best
  }

  for x in reverse 1..row.size { row[x - 1] = min(row[x - 1], row[x] + straight_step) }
}

// The boundary runs along the top and left edges of the route's cells. A pixel is above it if the
// way straight up from that pixel crosses it an even number of times.
pub fn Grid.cut_along(self, route: [Spot]) -> Cut {
  proved require @is_route(route)

  claim @gap.contains(result) and result.mask.has_rows_of(row_size(@gap.tops.size))
  claim @gap.reaches(result.mask.top + result.mask.rows.size)

  (first_row, crossings) = @crossings_of(route)
  prove every spot in route {
    @gap.reaches(@top + (spot.row + 1) * @cell_size)
      and any first in @gap.tops { first <= @top + spot.row * @cell_size }
  } by {
    x = spot.column * @cell_size
    prove x < @gap.tops.size and x / @cell_size == spot.column
    prove is_in_gap(@gap, x, @top + spot.row * @cell_size, @cell_size)
  }

  top = @top + first_row * @cell_size
  var is_above = List.filled(@columns, true), rows = List<List<u8>>()
  for at, crossed in crossings {
    invariant rows.size == at * @cell_size and is_above.size == @columns
    invariant every column in 0..@columns {
      is_above[column] == (times_crossed(crossings[..at], column) % 2 == 0)
    }

    invariant every y in 0..rows.size { parts_gap(@gap, rows[y], top + y) }

    is_above = List.filled_by(@columns, column => is_above[column] != crossed[column])
    pixels = @pixels_of(is_above)

    // No column is crossed above the gap, or below it.
    prove every x in 0..@gap.tops.size {
      if top + at * @cell_size < @gap.tops[x] {
        times_crossed(crossings[..at + 1], x / @cell_size) == 0
      }
    }

    prove every x in 0..@gap.tops.size {
      if top + (at + 1) * @cell_size > @gap.bottoms[x] {
        times_crossed(crossings[at + 1..], x / @cell_size) == 0
      }
    }

    // So this row of the mask is on the right side wherever it's outside the gap.
    prove every x in 0..@gap.tops.size {
      has_pixel(pixels, x) == (times_crossed(crossings[..at + 1], x / @cell_size) % 2 == 0)
    }

    prove every x in 0..@gap.tops.size {
      if top + (at + 1) * @cell_size > @gap.bottoms[x] { not has_pixel(pixels, x) }
    }

    prove every y in rows.size..rows.size + @cell_size { parts_gap(@gap, pixels, top + y) }
    rows.grow_by(@cell_size, pixels)
  }

  // Each column is crossed somewhere in the mask, so the gap doesn't lie wholly above or below it.
  prove every x in 0..@gap.tops.size {
    top < @gap.bottoms[x] and @gap.tops[x] < top + rows.size
  } by {
    column = x / @cell_size
    prove 0 <= column < @columns and times_crossed(crossings, column) > 0
    at = crossings.find_where(row => 0 <= column < row.size and row[column]) else 0
    prove 0 <= at < crossings.size and @is_open(first_row + at, column)
    prove is_in_gap(@gap, x, @top + (first_row + at) * @cell_size, @cell_size)
    prove 0 <= at * @cell_size and (at + 1) * @cell_size <= rows.size
  }

  Cut { mask: Band { top, rows } }
}

// Says whether row y of a mask is black wherever it's above the gap, and white wherever it's below.
spec fn parts_gap(gap: Gap, row: [u8], y: Int) -> Bool {
  every x in 0..gap.tops.size {
    if y < gap.tops[x] { has_pixel(row, x) } and if y >= gap.bottoms[x] { not has_pixel(row, x) }
  }
}

spec fn times_crossed(crossings: [List<Bool>], column: Int) -> Int {
  crossings.count(row => 0 <= column < row.size and row[column])
}

// Returns the route's first row, and for the rows from there to its last, which cells have the
// boundary along their top edge.
fn Grid.crossings_of(self, route: [Spot]) -> (Int, List<List<Bool>>) {
  proved require @is_route(route)

  claim any spot in route { spot.row == result.0 }
  claim any spot in route { spot.row == result.0 + result.1.size - 1 }
  claim every row in result.1 { row.size == @columns }
  claim every column in 0..@columns { times_crossed(result.1, column) % 2 == 1 }
  claim every at in 0..result.1.size, column in 0..@columns {
    if result.1[at][column] { @is_open(result.0 + at, column) }
  }

  rows = route.map(spot => spot.row)
  (first_row, last_row) = (rows.min() else never, rows.max() else never)
  var crossings = List.filled(last_row - first_row + 1, List.filled(@columns, false))
  var last_column = @columns
  for at, spot in route {
    invariant last_column == if at == 0 { @columns } else { route[at - 1].column }
    invariant every row in crossings { row.size == @columns }
    invariant every column in 0..@columns {
      times_crossed(crossings, column) % 2 == Int(column >= last_column)
    }

    invariant every row in 0..crossings.size, column in 0..@columns {
      if crossings[row][column] { @is_open(first_row + row, column) }
    }

    if spot.column != last_column {
      toggle(edit crossings, spot.row - first_row, min(spot.column, last_column))
    }

    last_column = spot.column
  }

  (first_row, crossings)
}

fn toggle(edit crossings: [List<Bool>], row: Int, column: Int) {
  require 0 <= row < crossings.size and 0 <= column < crossings[row].size

  claim every at in 0..crossings.size { crossings[at].size == (old crossings)[at].size }
  claim every y in 0..crossings.size, x in 0..crossings[y].size {
    crossings[y][x] == ((old crossings)[y][x] != (y == row and x == column))
  }

  claim every x: Int {
    times_crossed(crossings, x) % 2 == (times_crossed(old crossings, x) + Int(x == column)) % 2
  }

  crossings[row][column] = not crossings[row][column]
}

// Returns a row of pixels that's black in some of the grid's columns.
fn Grid.pixels_of(self, is_black: [Bool]) -> List<u8> {
  require is_black.size == @columns

  claim result.size == row_size(@gap.tops.size)
  claim every x in 0..@gap.tops.size { has_pixel(result, x) == is_black[x / @cell_size] }

  var row = List.filled(row_size(@gap.tops.size), u8(0))
  for x in 0..@gap.tops.size {
    invariant every at: Int {
      has_pixel(row, at) == (0 <= at < x and is_black[at / @cell_size])
    }

    if is_black[x / @cell_size] { flip(edit row, x) }
  }

  row
}
