// Tells a left-hand line that's outside the margin from a streak or a crease.
//
// A streak runs on past the staves, above and below, and a left-hand line doesn't. An outline
// already knows a streak that runs on unbroken above it. But one that has a break there looks just
// like a line with a mark above it. So each streak is followed down the page, and is known when it
// gets to later staves.

import ./band { Band, Pixel }
import ./grid { Gap }
import ./left_line { arrival }
import ./outline { Outline }
import ./tracker { Tracker }
import ./trail { leeway }

// What's known of a line that starts at a staff's top, and has been seen to cross a gap.
type Standing = left_line | streak

pub type Streaks {
  // The streaks that have crossed a staff, each followed as far as the last gap that was judged.
  known: List<Tracker> = [],

  // The current system's lines, each by its column and its staff's top row.
  standings: Map<Pixel, Standing> = Map(),
}

pub fn Streaks.new() -> Streaks { Streaks {} }

// Begins a system with its first staves.
pub fn Streaks.begin_system(edit self, staves: [Outline]) {
  @standings = Map()

  // Its later staves can't tell a streak from the system's own line, which runs on above them too.
  for staff in staves {
    for x in staff.streaks {
      if @known.any(streak => streak.is_near(x, staff.space())) { continue }
      @known.push(Tracker.new(staff.tops.size, x, staff.tops[x], :down, staff.space()))
    }
  }
}

// Says whether a left-hand line leads from the system to the first of the staves below the gap.
pub fn Streaks.has_line_across(
  edit self,
  gap: Gap,
  system: [Outline],
  below: [Outline],
  ink: Band,
  print: Band,
) -> Bool {
  proved require gap.is_open() and below.size > 0 and below[0].tops.size == gap.tops.size
  proved require every staff in system { staff.tops.size == gap.tops.size }

  for edit streak in @known {
    if gap.bottoms.get(streak.tip.x) is some(y) { streak.advance(print, y) }
  }

  @known.retain(streak => not streak.has_ended())

  for staff in system {
    for x in staff.line_starts {
      // Specks can lead a trail astray, but they may also be what's left of a worn line.
      column = (arrival(staff, x, below[0], gap, print) else arrival(staff, x, below[0], gap, ink))
        else continue

      start = Pixel { x, y: staff.tops[x] }
      if not @standings.has(start) { @standings[start] = @first_standing(staff, column) }
      if @is_left_line(start) { return true }
    }
  }

  false
}

// Judges a line from the staff by what's above column x of the gap's bottom. It goes by where the
// line arrives, and not where it starts, since a trail can step across to a streak from a stem.
fn Streaks.first_standing(self, staff: Outline, x: Size) -> Standing {
  if @known.any(streak => streak.is_near(x, leeway(staff.space()))) { :streak } else { :left_line }
}

fn Streaks.is_left_line(self, start: Pixel) -> Bool { @standings.get(start) is some(:left_line) }
