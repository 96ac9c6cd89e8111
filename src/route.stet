// Finds a winding cut through the gap between two systems.
//
// The cut is the cheapest route across the page by steps up, down, left and right. Any amount of
// detour is cheaper than one pixel of ink. Among white routes, the cheapest is the one that stays
// farthest from ink, which leaves each loose marking on the side that it's closer to.

import ./band { Band, Cut, flip, row_size }

// In column x, a cut may use the rows from `tops[x]` up to `bottoms[x]`.
// Ink in the first `spared_above` and the last `spared_below` of those is only torn as a last
// resort.
pub data Gap { tops: List<Int>, bottoms: List<Int>, spared_above: Int = 0, spared_below: Int = 0 }
  where 0 < tops.size == bottoms.size

// Returns the first row that's below all of it.
pub fn Gap.bottom(self) -> Int { @bottoms.max() else panic("a gap has columns") }

// Returns none if the gap is closed somewhere.
//
// Most gaps have a white route that's `cell_size` pixels wide, which is far quicker to find. So it
// only searches pixel by pixel if there's none.
pub fn find_cut(ink: Band, gap: Gap, cell_size: Int) -> Cut? {
  require cell_size >= 1

  for x, top in gap.tops {
    if top >= gap.bottoms[x] { return none }
  }

  if cell_size > 1 {
    coarse = Grid.new(ink, gap, cell_size)
    if coarse.cheapest_route(may_cross_ink: false) is some(route) { return coarse.cut_along(route) }
  }

  fine = Grid.new(ink, gap, 1)
  fine.cut_along(try fine.cheapest_route(may_cross_ink: true))
}

// A cell is a wall if any of it is outside the gap, or else ink if any of it is black.
type Cell = white | ink | spared_ink | wall

// The gap in square cells, row by row. The first and last rows are all walls.
type Grid { page_width: Size, top: Int, cell_size: Int, columns: Int, cells: List<Cell> }

fn Grid.new(ink: Band, gap: Gap, cell_size: Int) -> Grid {
  top = (gap.tops.min() else panic("a gap has columns")) - cell_size
  bottom = gap.bottom()
  columns = gap.tops.size.ceil_div(cell_size)
  rows = (bottom - top) / cell_size + 1

  var cells = List.filled(columns * rows, Cell.white)
  ink.each_black(top, bottom, (x, y) => {
    is_spared = y < gap.tops[x] + gap.spared_above or y >= gap.bottoms[x] - gap.spared_below
    cells[(y - top) / cell_size * columns + x / cell_size] = if is_spared {
      :spared_ink
    } else {
      :ink
    }
  })

  for x, first in gap.tops {
    for row in 0..(first - top).ceil_div(cell_size) { cells[row * columns + x / cell_size] = :wall }
    for row in (gap.bottoms[x] - top) / cell_size..rows {
      cells[row * columns + x / cell_size] = :wall
    }
  }

  Grid { page_width: gap.tops.size, top, cell_size, columns, cells }
}

// Steps of 3 and 4 make a good whole-number approximation of true distance.
const straight_step = 3
const diagonal_step = 4

// Returns each cell's distance from the nearest ink or wall.
fn Grid.clearances(self) -> List<Int> {
  var distances = @cells.map(cell => if cell is :white { @cells.size * straight_step } else { 0 })
  rows = @cells.size / @columns
  for row in 1..rows { spread(edit distances, @columns, row, from_row: row - 1) }
  for row in reverse 0..rows - 1 { spread(edit distances, @columns, row, from_row: row + 1) }
  distances
}

// Lowers a row's distances to what they'd be by way of the next row, and then along the row.
fn spread(edit distances: [Int], columns: Int, row: Int, from_row: Int) {
  (here, there) = (row * columns, from_row * columns)
  for x in 0..columns {
    var best = min(distances[here + x], distances[there + x] + straight_step)
    if x > 0 {
      best = min(best, distances[there + x - 1] + diagonal_step)
      best = min(best, distances[here + x - 1] + straight_step)
    }

    if x + 1 < columns { best = min(best, distances[there + x + 1] + diagonal_step) }
    distances[here + x] = best
  }

  for x in reverse 1..columns {
    distances[here + x - 1] = min(distances[here + x - 1], distances[here + x] + straight_step)
  }
}

// Passing ink at half the distance costs four times as much. The scale only has to keep the cost
// well above 0 in the middle of a gap of any size.
fn crowding_cost(clearance: Int, grid_rows: Int) -> Int {
  closeness = 4 * straight_step * grid_rows / clearance
  closeness * closeness
}

// The end of a route from the left edge, and what the route costs.
data Tip { cell: Int, ink: Int, crowding: Int }

fn is_cheaper(a: Tip, b: Tip) -> Bool {
  a.ink < b.ink or (a.ink == b.ink and a.crowding < b.crowding)
}

// Which way a route was going when it entered a cell.
type Heading = unreached | right | left | down | up

fn Grid.offset(self, heading: Heading) -> Int {
  match heading {
    :right => 1
    :left => -1
    :down => @columns
    :up => -@columns
    :unreached => panic("a route only has cells that were reached")
  }
}

// Returns the cells of the route, from the right edge back to the left one.
//
// This is Dijkstra's algorithm. A cell costs the same from every side, so the first route to reach
// it is the cheapest, and it's only queued once.
fn Grid.cheapest_route(self, may_cross_ink: Bool) -> List<Int>? {
  rows = @cells.size / @columns
  var search = Search {
    grid: self,
    may_cross_ink,
    rows,
    clearances: @clearances(),
    headings: List.filled(@cells.size, Heading.unreached),
    tips: Heap(),
  }

  for row in 0..rows {
    search.extend(Tip { cell: row * @columns - 1, ink: 0, crowding: 0 }, :right)
  }

  loop {
    tip = try search.tips.pop(is_cheaper)
    column = tip.cell % @columns
    if column == @columns - 1 { return search.route_back_from(tip.cell) }

    search.extend(tip, :right)
    search.extend(tip, :down)
    search.extend(tip, :up)
    if column > 0 { search.extend(tip, :left) }
  }
}

type Search {
  grid: read Grid,
  may_cross_ink: Bool,
  rows: Int,
  clearances: List<Int>,
  headings: List<Heading>,
  tips: Heap<Tip>,
}

inline fn Search.extend(edit self, from: Tip, heading: Heading) {
  cell = from.cell + @grid.offset(heading)
  if @headings[cell] is not :unreached { return }

  tip = match @grid.cells[cell] {
    :white => Tip {
      ..from,
      cell,
      crowding: from.crowding + crowding_cost(@clearances[cell], @rows),
    }
    :ink if @may_cross_ink => Tip { ..from, cell, ink: from.ink + 1 }
    :spared_ink if @may_cross_ink => Tip { ..from, cell, ink: from.ink + @grid.columns }
    :ink | :spared_ink | :wall => return
  }

  @headings[cell] = heading
  @tips.push(tip, is_cheaper)
}

fn Search.route_back_from(self, end: Int) -> List<Int> {
  var route: List<Int> = [end], cell = end
  while cell % @grid.columns > 0 {
    cell -= @grid.offset(@headings[cell])
    route.push(cell)
  }

  route
}

// The boundary runs along the top and left edges of the route's cells. A pixel is above it if the
// way straight up from that pixel crosses it an even number of times.
fn Grid.cut_along(self, route: [Int]) -> Cut {
  first_row = (route.min() else panic("a route has cells")) / @columns
  last_row = (route.max() else panic("a route has cells")) / @columns
  white_row = List.filled(row_size(@page_width), u8(0))
  var rows = List.filled((last_row - first_row) * @cell_size + 1, white_row)

  for at, cell in route {
    if at > 0 and (cell - route[at - 1]).abs() != 1 { continue }
    crossed = if at == 0 { cell } else { min(cell, route[at - 1]) }
    left = crossed % @columns * @cell_size
    edit row = rows[(crossed / @columns - first_row) * @cell_size]
    for x in left..min(left + @cell_size, @page_width) { flip(edit row, x) }
  }

  var sides = List.filled(white_row.size, u8(0xff))
  for edit row in rows {
    for at in 0..row.size { sides[at] ^= row[at] }
    row.copy_from(sides)
  }

  Cut { mask: Band { top: @top + first_row * @cell_size, rows } }
}
