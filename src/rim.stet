// Measures how far a border comes in from one edge of the page.
//
// A *depth* is a number of pixels in from the edge. Each row has one for the left and right edges,
// and each column for the top and bottom.

import ./band { Band, Position }

// A border's fringe lies within this many pixels of its solid part.
pub const fringe_size = 8

// A border runs for at least this many pixels along its edge.
const min_length = 100

// A pinhole is at most this many pixels wide and tall, which allows for a few that run together.
pub const max_pinhole = 8

// A pinhole can break a border that's no thicker than itself, for up to this many pixels.
const max_break = 2

// A note head's tip is this many pixels from the border on either side of it, at up to 600 dpi.
const note_radius = 17

// What a rim says of one place depends on the depths this far along the edge, either way.
pub const influence = min_length + max_break + fringe_size

// The columns give the step that leads into the page.
pub table Side | columns: i8 | rows: i8 {
  left         | 1           | 0
  right        | -1          | 0
  top          | 0           | 1
  bottom       | 0           | -1
}

// Returns how far the black comes in from a pixel on one side of the page, despite any pinholes.
pub fn black_depth(scan: Band, width: Size, x: Size, y: Int, side: Side, reach: Size) -> Size {
  require -(1 << 58) <= y <= 1 << 58

  for depth in 0..reach {
    (column, row) = (x + depth * side.columns, y + depth * side.rows)
    if not scan.is_black(column, row) and not is_pinhole(scan, width, column, row) { return depth }
  }

  reach
}

fn is_pinhole(scan: Band, width: Size, x: Int, y: Int) -> Bool {
  if not (0 <= x < width and scan.top <= y < scan.bottom()) { return false }
  is_short_run(x, 0, width, column => scan.is_black(column, y))
    and is_short_run(y, scan.top, scan.bottom(), row => scan.is_black(x, row))
}

// Says whether the run of white at `at` is no longer than a pinhole. The page's edges end it too.
fn is_short_run(at: Int, start: Position, end: Int, is_black: fn(Int) -> Bool) -> Bool {
  require start <= at < end <= 1 << 58

  var first = at, last = at
  while last - first < max_pinhole and first > start and not is_black(first - 1) { first -= 1 }
  while last - first < max_pinhole and last + 1 < end and not is_black(last + 1) { last += 1 }
  last - first < max_pinhole
}

// The border along one edge: the depth of its solid part at each place, and the greatest depth
// within a fringe's size of each place.
pub type Rim { pub readonly reach: Size = 0, solid: List<Size> = [], near: List<Size> = [] }

pub fn Rim.empty() -> Rim {
  claim result.reach == 0

  Rim {}
}

pub fn Rim.of(black_depths: [Size], reach: Size) -> Rim {
  claim result.reach == reach

  if black_depths.size < min_length or black_depths.all(depth => depth == 0) {
    return Rim { reach }
  }

  depths = bridged(black_depths)
  core = long_parts(depths)
  (forward, backward) = (grown(core, depths), grown(core.reversed(), depths.reversed()).reversed())
  var solid: List<Size> = List.filled_by(depths.size, at => max(forward[at], backward[at]))
  spare_notes(edit solid, depths)
  near: List<Size> =
    List.filled_by(solid.size, at => deepest(solid, at - fringe_size, at + fringe_size + 1))
  Rim { reach, solid, near }
}

pub fn Rim.is_solid(self, at: Int, depth: Int) -> Bool {
  claim if result { depth < @reach }

  depth < @reach and @solid.get(at) is some(end) and depth < end
}

pub fn Rim.is_near(self, at: Int, depth: Int) -> Bool {
  claim if result { depth < @reach }

  depth < @reach and @near.get(at) is some(end) and end > 0 and depth < end + fringe_size
}

// Returns the greatest of the depths from `start` up to `end`. There's no black beyond the list.
fn deepest(depths: [Size], start: Int, end: Int) -> Size {
  var greatest: Size = 0
  for at in max(start, 0)..min(end, depths.size) { greatest = max(greatest, depths[at]) }
  greatest
}

// Fills in any dip that's as narrow as a pinhole's break.
fn bridged(depths: [Size]) -> List<Size> {
  List.filled_by(depths.size, at => {
    min(deepest(depths, at - max_break, at + 1), deepest(depths, at, at + max_break + 1))
  })
}

// Returns at each place the greatest depth that's kept up for a border's length around it. That
// leaves out the marks that run into a border, but the crests of its waves too.
fn long_parts(depths: [Size]) -> List<Size> {
  require depths.size >= min_length

  // A border may be deepest in the page's corner, so a stretch can run off either end.
  var kept_up = List<Size>()
  for start in 1 - min_length..depths.size {
    inside = start.clamp(0, depths.size - min_length)
    is_border = shallowest(depths[inside..inside + min_length]) > 0
    stretch = depths[max(start, 0)..min(start + min_length, depths.size)]
    kept_up.push(if is_border { shallowest(stretch) } else { 0 })
  }

  List.filled_by(depths.size, at => deepest(kept_up, at, at + min_length))
}

fn shallowest(depths: [Size]) -> Size {
  require depths.size > 0

  depths.min() else never
}

// Gives a border its crests back, from one end to the other. It may deepen by half a pixel at each
// step, but not where the black goes on beyond any fringe, since that's a mark running into it.
fn grown(core: [Size], depths: [Size]) -> List<Size> {
  require core.size == depths.size

  claim result.size == depths.size

  var halves = 0, solid = List<Size>()
  for at, depth in depths {
    if depth <= halves / 2 + fringe_size { halves += 1 }
    halves = if core[at] == 0 { 0 } else { max(min(halves, 2 * depth + 1), 2 * core[at]) }
    solid.push(halves / 2)
  }

  solid
}

// A note head that only just sticks out rises as gently as a crest does, but it's narrower. This
// takes any such bump out of the solid part, if it's higher than a fringe.
fn spare_notes(edit solid: [Size], depths: [Size]) {
  require solid.size == depths.size

  for middle in note_radius..depths.size - note_radius {
    (start, end) = (middle - note_radius, middle + note_radius + 1)
    (before, after) = (shallowest(depths[start..middle]), shallowest(depths[middle + 1..end]))
    (base, tip) = (max(before, after), shallowest(depths[middle - 2..middle + 3]))

    // A speck has too narrow a tip, and where a taper begins, one side falls right away.
    if tip > base + fringe_size and (before - after).abs() <= fringe_size {
      for at in start..end { solid[at] = min(solid[at], base) }
    }
  }
}
