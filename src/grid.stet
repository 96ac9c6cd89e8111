// Divides the gap between two systems into cells, and turns a route through them into a cut.

import ./band { Band, Cut, flip, row_size }

// In column x, a cut may use the rows from `tops[x]` up to `bottoms[x]`.
// Ink in the first `spared_above` and the last `spared_below` of those is only torn as a last
// resort.
pub data Gap { tops: List<Int>, bottoms: List<Int>, spared_above: Int = 0, spared_below: Int = 0 }
  where 0 < tops.size == bottoms.size

// Returns the first row that's below all of it.
pub fn Gap.bottom(self) -> Int { @bottoms.max() else panic("a gap has columns") }

// A cell is a wall if any of it is outside the gap, or else ink if any of it is black.
pub type Cell = white | ink | spared_ink | wall

// The gap in square cells, row by row. The first and last rows are all walls.
pub type Grid {
  page_width: Size,
  top: Int,
  cell_size: Int,
  pub readonly columns: Size,
  pub readonly cells: List<List<Cell>>,
}

// Where a cell is in the grid.
pub data Spot { row: Int, column: Int }

pub fn Grid.new(ink: Band, gap: Gap, cell_size: Int) -> Grid {
  top = (gap.tops.min() else panic("a gap has columns")) - cell_size
  bottom = gap.bottom()
  columns = gap.tops.size.ceil_div(cell_size)
  rows = (bottom - top) / cell_size + 1

  var cells = List.filled(rows, List.filled(columns, Cell.white))
  ink.each_black(top, bottom, (x, y) => {
    is_spared = y < gap.tops[x] + gap.spared_above or y >= gap.bottoms[x] - gap.spared_below
    cells[(y - top) / cell_size][x / cell_size] = if is_spared { :spared_ink } else { :ink }
  })

  for x, first in gap.tops {
    column = x / cell_size
    for row in 0..(first - top).ceil_div(cell_size) { cells[row][column] = :wall }
    for row in (gap.bottoms[x] - top) / cell_size..rows { cells[row][column] = :wall }
  }

  Grid { page_width: gap.tops.size, top, cell_size, columns, cells }
}

// Steps of 3 and 4 make a good whole-number approximation of true distance.
pub const straight_step = 3
const diagonal_step = 4

// Returns each cell's distance from the nearest ink or wall.
pub fn Grid.clearances(self) -> List<List<Int>> {
  far = @cells.size * straight_step
  var distances = @cells.map(row => row.map(cell => if cell is :white { far } else { 0 }))
  for row in 1..@cells.size { spread(edit distances[row], distances[row - 1]) }
  for row in reverse 1..@cells.size { spread(edit distances[row - 1], distances[row]) }
  distances
}

// Lowers a row's distances to what they'd be by way of the next row, and then along the row.
fn spread(edit row: [Int], next: [Int]) {
  for x in 0..row.size {
    var best = min(row[x], next[x] + straight_step)
    if x > 0 {
      best = min(best, min(next[x - 1] + diagonal_step, row[x - 1] + straight_step))
    }

    if x + 1 < row.size { best = min(best, next[x + 1] + diagonal_step) }
    row[x] = best
  }

  for x in reverse 1..row.size { row[x - 1] = min(row[x - 1], row[x] + straight_step) }
}

// The boundary runs along the top and left edges of the route's cells. A pixel is above it if the
// way straight up from that pixel crosses it an even number of times.
pub fn Grid.cut_along(self, route: [Spot]) -> Cut {
  var first_row = route[0].row, last_row = route[0].row
  for spot in route {
    (first_row, last_row) = (min(first_row, spot.row), max(last_row, spot.row))
  }

  // These say which cells have the boundary along their top edge.
  var crossings = List.filled(last_row - first_row + 1, List.filled(@columns, false))
  for at, spot in route {
    if at > 0 and spot.column == route[at - 1].column { continue }
    column = if at == 0 { spot.column } else { min(spot.column, route[at - 1].column) }
    crossings[spot.row - first_row][column] = not crossings[spot.row - first_row][column]
  }

  var is_above = List.filled(@columns, true), rows = List<List<u8>>()
  for crossed in crossings {
    is_above = List.filled_by(@columns, column => is_above[column] != crossed[column])
    rows.grow_by(@cell_size, @pixels_of(is_above))
  }

  Cut { mask: Band { top: @top + first_row * @cell_size, rows } }
}

// Returns a row of pixels that's black in some of the grid's columns.
fn Grid.pixels_of(self, is_black: [Bool]) -> List<u8> {
  var row = List.filled(row_size(@page_width), u8(0))
  for x in 0..@page_width {
    if is_black[x / @cell_size] { flip(edit row, x) }
  }

  row
}
