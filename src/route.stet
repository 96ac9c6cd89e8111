// Finds a winding cut through the gap between two systems.
//
// The cut is the cheapest route across the page by steps up, down, left and right. Any amount of
// detour is cheaper than one pixel of ink. Among white routes, the cheapest is the one that stays
// farthest from ink, which leaves each loose marking on the side that it's closer to.

import ./band { Band, Cut, row_size }
import ./gap { Gap }
import ./grid { CellSize, Grid, Spot, straight_step }
import ./speck { Speck, specks_reaching }

// Returns the cut that `print` would have with no specks, except that it passes to one side of each
// of the specks in `ink`. So they neither steer it nor get torn.
pub fn find_cut_past_specks(take print: Band, ink: Band, gap: Gap, cell_size: CellSize) -> Cut? {
  proved require print.is_within(gap.tops.size)

  claim if result is some(cut) { is_cut_of(gap, cut) }

  // The print still has the dashes of worn lines, and the specks of its newest rows. Dashes help to
  // trace a line, but they mustn't steer a cut.
  for speck in specks_reaching(print, gap.tops.min() else never, gap.bottom()) {
    speck.erase_from(edit print)
  }

  var cut = try find_cut(print, gap, cell_size)
  for speck in specks_reaching(ink, cut.mask.top, cut.mask.bottom()) {
    pass_by(edit cut, speck, gap)
  }

  cut
}

// Puts all of a speck on one side of the cut, if the gap has room.
fn pass_by(edit cut: Cut, speck: Speck, gap: Gap) {
  proved require is_cut_of(gap, cut)

  claim is_cut_of(gap, cut)

  // If some of it is outside the gap, that part can't move, and so decides the side.
  decider = speck.pixels.first_where(pixel => not gap.has(pixel)) else speck.pixels[0]
  is_above = cut.is_above(decider.x, decider.y)
  for pixel in speck.pixels {
    if gap.has(pixel) and cut.is_above(pixel.x, pixel.y) != is_above {
      cut.move_across(pixel.x, pixel.y, gap.tops.size)
    }
  }
}

pub spec fn is_cut_of(gap: Gap, cut: Cut) -> Bool {
  gap.contains(cut)
    and cut.mask.has_rows_of(row_size(gap.tops.size))
    and gap.reaches(cut.mask.top + cut.mask.rows.size)
}

// Returns none if the gap is closed somewhere.
//
// Most gaps have a white route that's `cell_size` pixels wide, which is far quicker to find. So it
// only searches pixel by pixel if there's none.
fn find_cut(print: Band, gap: Gap, cell_size: CellSize) -> Cut? {
  proved require print.is_within(gap.tops.size)

  claim if result is some(cut) { is_cut_of(gap, cut) }

  for x, top in gap.tops {
    if top >= gap.bottoms[x] { return none }
  }

  if cell_size > 1 {
    coarse = Grid.new(print, gap, cell_size)
    if cheapest_route(coarse, may_cross_ink: false) is some(route) {
      return coarse.cut_along(route)
    }
  }

  fine = Grid.new(print, gap, 1)
  fine.cut_along(try cheapest_route(fine, may_cross_ink: true))
}

// Passing ink at half the distance costs four times as much. The scale only has to keep the cost
// well above 0 in the middle of a gap of any size.
fn crowding_cost(clearance: Size, grid_rows: Size) -> F64 {
  require clearance > 0

  closeness = F64(4 * straight_step * grid_rows / clearance)
  closeness * closeness
}

// The end of a route from the left edge, and what the route costs. The costs are whole numbers, but
// in a very long gap they can be too large for an Int.
data Tip { spot: Spot, ink: F64, crowding: F64 }

fn is_cheaper(a: Tip, b: Tip) -> Bool {
  if a.ink == b.ink { a.crowding < b.crowding } else { a.ink < b.ink }
}

// Which way a route was going when it entered a cell.
table Heading | rows: Int | columns: Int {
  unreached   | 0         | 0
  right       | 0         | 1
  left        | 0         | -1
  down        | 1         | 0
  up          | -1        | 0
}

// Returns the cells of the route, from the right edge back to the left one.
//
// This is Dijkstra's algorithm. A cell costs the same from every side, so the first route to reach
// it is the cheapest, and it's only queued once.
fn cheapest_route(grid: Grid, may_cross_ink: Bool) -> List<Spot>? {
  claim if result is some(route) { grid.is_route(route) }

  var search = Search.new(grid, may_cross_ink)
  for row in 0..grid.cells.size {
    search.extend(Tip { spot: Spot { row, column: -1 }, ink: 0.0, crowding: 0.0 }, :right)
  }

  loop {
    decreases search.work_left()

    tip = try search.tips.pop(is_cheaper)
    if tip.spot.column == grid.columns - 1 { return search.route_back_from(tip.spot) }

    search.extend(tip, :right)
    search.extend(tip, :down)
    search.extend(tip, :up)
    if tip.spot.column > 0 { search.extend(tip, :left) }
  }
}

type Search {
  grid: read Grid,
  may_cross_ink: Bool,
  clearances: List<List<Size>>,
  headings: List<List<Heading>>,
  tips: Heap<Tip>,

  // The cells in the order that they were reached. Only the proofs have this.
  order: ProofOnly<List<Spot>> = proof_only([]),
}
  claim @headings.size == @grid.cells.size and every row in @headings { row.size == @grid.columns }
  claim @grid.has_clearances(@clearances)
  claim every tip in @tips.items() { is_reached(@headings, tip.spot) }

  // A cell that's been reached is open, and was entered from the left edge or from another such
  // cell.
  claim every spot: Spot {
    if is_reached(@headings, spot) {
      @grid.is_open(spot.row, spot.column)
        and (spot.column == 0 or is_reached(@headings, previous(@headings, spot)))
    }
  }

  // That one was reached earlier, so the way back never goes in a circle.
  claim every spot: Spot { is_reached(@headings, spot) == @order.has(spot) }
  claim every spot in @order {
    spot.column == 0 or turn_of(@order, previous(@headings, spot)) < turn_of(@order, spot)
  }

spec fn turn_of(order: [Spot], spot: Spot) -> Int { order.find(spot) else order.size }

// Each step of the search makes this smaller.
spec fn Search.work_left(self) -> Int {
  @tips.size + @headings.sum(row => row.count(heading => heading is :unreached))
}

spec fn is_reached(headings: [List<Heading>], spot: Spot) -> Bool {
  0 <= spot.row < headings.size
    and 0 <= spot.column < headings[spot.row].size
    and headings[spot.row][spot.column] is not :unreached
}

// Returns the cell that the search came from.
fn previous(headings: [List<Heading>], spot: Spot) -> Spot {
  require 0 <= spot.row < headings.size and 0 <= spot.column < headings[spot.row].size

  heading = headings[spot.row][spot.column]
  Spot { row: spot.row - heading.rows, column: spot.column - heading.columns }
}

fn Search.new(grid: Grid, may_cross_ink: Bool) -> Search {
  claim identical(result.grid, grid)

  Search {
    grid,
    may_cross_ink,
    clearances: grid.clearances(),
    headings: List.filled(grid.cells.size, List.filled(grid.columns, Heading.unreached)),
    tips: Heap(),
  }
}

inline fn Search.extend(edit self, from: Tip, heading: Heading) {
  proved require heading is not :unreached
  proved require 0 <= from.spot.row + heading.rows < @grid.cells.size
  proved require 0 <= from.spot.column + heading.columns < @grid.columns
  proved require from.spot.column + heading.columns == 0 or is_reached(@headings, from.spot)

  claim identical(@grid, old @grid) and @work_left() == (old self).work_left()
  claim every spot: Spot {
    if is_reached(old @headings, spot) { is_reached(@headings, spot) }
  }

  (row, column) = (from.spot.row + heading.rows, from.spot.column + heading.columns)
  if @headings[row][column] is not :unreached { return }

  var tip = Tip { ..from, spot: Spot { row, column } }
  match @grid.cells[row][column] {
    :white => tip.crowding += crowding_cost(@clearances[row][column], @grid.cells.size)
    :ink if @may_cross_ink => tip.ink += 1.0
    :spared_ink if @may_cross_ink => tip.ink += F64(@grid.columns)
    :ink | :spared_ink | :wall => return
  }

  @headings[row][column] = heading
  @tips.push(tip, is_cheaper)
  @order = proof_only(@order + [tip.spot])
}

fn Search.route_back_from(self, end: Spot) -> List<Spot> {
  proved require is_reached(@headings, end) and end.column == @grid.columns - 1

  claim @grid.is_route(result)

  var route: List<Spot> = [end], spot = end
  while spot.column > 0 {
    decreases turn_of(@order, spot)
    invariant route.size > 0 and route[0] == end and route[route.size - 1] == spot
    invariant is_reached(@headings, spot)
      and every each in route { @grid.is_open(each.row, each.column) }

    spot = previous(@headings, spot)
    route.push(spot)
  }

  route
}
