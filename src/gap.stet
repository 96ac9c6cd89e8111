// Measures the gap between two groups of staves, which is where a cut may run.

import ./band { Cut, Pixel, Position }
import ./outline { Outline, have_width }

// In column x, a cut may use the rows from `tops[x]` up to `bottoms[x]`.
// Ink in the first `spared_above` and the last `spared_below` of those is only torn as a last
// resort.
pub data Gap {
  tops: List<Position>,
  bottoms: List<Position>,
  spared_above: Size = 0,
  spared_below: Size = 0,
} where 0 < tops.size == bottoms.size

pub spec fn Gap.is_open(self) -> Bool {
  every x in 0..@tops.size { @tops[x] < @bottoms[x] }
}

// Says whether it goes down as far as row y, in some column.
pub spec fn Gap.reaches(self, y: Int) -> Bool {
  any bottom in @bottoms { y <= bottom }
}

// Returns the first row that's below all of it.
pub fn Gap.bottom(self) -> Position {
  claim @bottoms.has(result) and every bottom in @bottoms { bottom <= result }

  @bottoms.max() else never
}

pub fn Gap.has(self, pixel: Pixel) -> Bool {
  0 <= pixel.x < @tops.size and @tops[pixel.x] <= pixel.y < @bottoms[pixel.x]
}

// Everything above the gap is above the cut, and nothing below the gap is.
pub spec fn Gap.contains(self, cut: Cut) -> Bool {
  every x in 0..@tops.size, y: Int {
    if y < @tops[x] { cut.has_above(x, y) } and if y >= @bottoms[x] { not cut.has_above(x, y) }
  }
}

// In each column, the gap has all the rows from the lowest of `upper` to the highest of `lower`.
// Beyond their ends, those run parallel to one of them.
pub spec fn is_gap_between(gap: Gap, upper: [Outline], lower: [Outline]) -> Bool {
  have_width(upper + lower, gap.tops.size) and any guide in upper + lower {
    every x in 0..gap.tops.size {
      is_space_between(gap.tops[x], gap.bottoms[x], upper, lower, x, guide)
    }
  }
}

spec fn is_space_between(
  top: Int,
  bottom: Int,
  upper: [Outline],
  lower: [Outline],
  x: Int,
  guide: Outline,
) -> Bool {
  every staff in upper { staff.reach(x, guide).1 <= top }
    and any staff in upper { staff.reach(x, guide).1 == top }
    and every staff in lower { staff.reach(x, guide).0 >= bottom }
    and any staff in lower { staff.reach(x, guide).0 == bottom }
}

// Returns none if some column has no row that's below all of `upper` and above all of `lower`.
pub fn gap_between(upper: [Outline], lower: [Outline]) -> Gap? {
  proved require upper.size > 0 and lower.size > 0 and have_width(upper + lower, upper[0].tops.size)

  claim if result is some(gap) { gap.is_open() and is_gap_between(gap, upper, lower) }

  // A short staff's own slope may be that of a curl, so it follows the longest one.
  (above, below) = (longest(upper), longest(lower))
  guide = if above.length() >= below.length() { above } else { below }
  var tops = List<Position>(), bottoms = List<Position>()
  for x in 0..guide.tops.size {
    invariant tops.size == x and bottoms.size == x

    (top, bottom) = space_between(upper, lower, x, guide)
    if top >= bottom { return none }
    tops.push(top)
    bottoms.push(bottom)
  }

  Gap { tops, bottoms }
}

fn space_between(
  upper: [Outline],
  lower: [Outline],
  x: Size,
  guide: Outline,
) -> (Position, Position) {
  proved require upper.size > 0
    and lower.size > 0
    and x < guide.tops.size
    and have_width(upper + lower, guide.tops.size)

  claim is_space_between(result.0, result.1, upper, lower, x, guide)

  var top = upper[0].rows_at(x, guide).1, bottom = lower[0].rows_at(x, guide).0
  for staff in upper[1..] { top = max(top, staff.rows_at(x, guide).1) }
  for staff in lower[1..] { bottom = min(bottom, staff.rows_at(x, guide).0) }
  (top, bottom)
}

fn longest(staves: [Outline]) -> read Outline {
  require staves.size > 0

  staves.max_by(staff => staff.length()) else never
}

pub proof fn spares_staves(cut: Cut, gap: Gap, upper: [Outline], lower: [Outline]) {
  require is_gap_between(gap, upper, lower) and gap.contains(cut)

  claim every staff in upper { staff.is_above(cut) }
  claim every staff in lower { staff.is_below(cut) }
}
