// Tells a left-hand line that's outside the margin from a streak or a crease.
//
// A streak runs on past the staves, above and below, and a left-hand line doesn't. An outline
// already knows a streak that runs on unbroken above it. But one that has a break there looks just
// like a line with a mark above it. So each streak is followed down the page, and is known when it
// gets to later staves. Any other such line is followed to its lower end.

import ./band { Band, Pixel, Position }
import ./extent { staff_line_at }
import ./finder { Finder }
import ./grid { Gap }
import ./left_line { arrival }
import ./outline { Outline, streak_near }
import ./tracker { Tracker }
import ./trail { Row, leeway }

// Across a break, a line runs on past a staff if it gets this many spaces beyond it.
const run_on = 5

// But a marking can be that tall too, so below the staves it has to go on to the page's edge, or
// else get this far.
const long_run_on = 10

// What has been scanned so far. `print` is `ink` without its specks.
pub data Scan {
  ink: read Band,
  print: read Band,
  border: read Band,
  finder: read Finder,
  is_page_over: Bool,
}

// What's known of a line that starts at a staff's top, and has been seen to cross a gap.
type Standing = left_line | streak | followed(Tracker)

pub type Streaks {
  // The streaks that have crossed a staff, each followed as far as the last gap that was judged.
  known: List<Tracker> = [],

  // The print of the rows that the last cut took ink from, as it was before.
  above: Band = Band {},

  // The current system's lines, each by its column and its staff's top row.
  standings: Map<Pixel, Standing> = Map(),
}

pub fn Streaks.new() -> Streaks { Streaks {} }

// Begins a system with its first staves. `removed` is what the cut above them took from `print`.
pub fn Streaks.begin_system(edit self, staves: [Outline], take removed: Band, print: Band) {
  @standings = Map()
  @above = removed
  @above.add(print)

  // Its later staves can't tell a streak from the system's own line, which runs on above them too.
  for staff in staves {
    for x in staff.streaks {
      if @known.any(streak => streak.is_near(x, staff.space())) { continue }
      @known.push(Tracker.new(staff.tops.size, x, staff.tops[x], :down, staff.space()))
    }
  }
}

// Says whether a left-hand line leads from the system to the first of the staves below the gap.
// Returns none if that depends on a line whose end hasn't been scanned yet.
pub fn Streaks.has_line_across(
  edit self,
  gap: Gap,
  system: [Outline],
  below: [Outline],
  scan: Scan,
) -> Bool? {
  proved require gap.is_open() and below.size > 0 and below[0].tops.size == gap.tops.size
  proved require every staff in system { staff.tops.size == gap.tops.size }

  claim result is not none or not scan.is_page_over

  for edit streak in @known {
    if gap.bottoms.get(streak.tip.x) is some(y) { streak.advance(scan.print, y) }
  }

  @known.retain(streak => not streak.has_ended())

  var crossing = List<Pixel>()
  for staff in system {
    for x in staff.line_starts {
      // Specks can lead a trail astray, but they may also be what's left of a worn line.
      column = (arrival(staff, x, below[0], gap, scan.print)
          else arrival(staff, x, below[0], gap, scan.ink))
        else continue

      start = Pixel { x, y: staff.tops[x] }
      if not @standings.has(start) {
        @standings[start] = @first_standing(staff, column, gap, scan)
      }

      if @is_left_line(start) { return true }
      crossing.push(start)
    }
  }

  if not @settle(below, scan) { return none }
  crossing.any(start => @is_left_line(start))
}

// Judges a line from the staff by what's above column x of the gap's bottom. It goes by where the
// line arrives, and not where it starts, since a trail can step across to a streak from a stem.
fn Streaks.first_standing(self, staff: Outline, x: Size, gap: Gap, scan: Scan) -> Standing {
  require x < staff.tops.size == gap.tops.size

  (width, space) = (gap.tops.size, staff.space())
  if @known.any(streak => streak.is_near(x, leeway(space))) { return :streak }

  var line = Tracker.new(width, x, gap.bottoms[x], :up, space)
  goal = staff.tops[x] - run_on * space
  line.advance(scan.print, max(goal, @above.bottom() - 1))
  line.advance(@above, goal)
  if line.has_ended() and not line.is_at_edge(scan.print.bottom(), scan.border) {
    return :left_line
  }

  :followed(Tracker.new(width, x, gap.bottoms[x], :down, space))
}

fn Streaks.is_left_line(self, start: Pixel) -> Bool { @standings.get(start) is some(:left_line) }

// Follows lines through the rows that have arrived, and judges those that have ended. `below` has
// the staves that were found below the system. Says whether no line is still being followed.
pub fn Streaks.settle(edit self, below: [Outline], scan: Scan) -> Bool {
  claim result or not scan.is_page_over

  var is_settled = true
  for _, edit standing in @standings {
    if edit standing is :followed(line) {
      line.advance(scan.print, scan.print.bottom())
      has_all_staves = line.has_ended() and not scan.finder.may_find_more_above(line.tip.y)
      if has_all_staves or scan.is_page_over {
        standing = if runs_on_below(line, below, scan) { :streak } else { :left_line }
      } else {
        is_settled = false
      }
    }
  }

  is_settled
}

// Says whether a line that has ended ran on past the last of the staves that it got to.
fn runs_on_below(line: Tracker, staves: [Outline], scan: Scan) -> Bool {
  (x, end) = (line.tip.x, line.last_sound_row)
  last = staves.last_where(staff => staff.tops.get(x) is some(top) and top <= line.tip.y)
    else return false
  (top, bottom, space) = (last.tops[x], last.bottoms[x], last.space())

  if end <= bottom + 3 * space / 2 or has_staff_line_near(last, x, end, scan) { return false }
  is_long =
    line.tip.y >= bottom + long_run_on * space or line.is_at_edge(scan.print.bottom(), scan.border)
  (is_long and end >= bottom + run_on * space)
    or streak_near(scan.print, x, top, bottom, :down, space, last.lean) is not none
}

// Says whether a line of a staff that wasn't found, such as a drum's, lies just above row `end`. It
// runs parallel to `guide`, and isn't part of a black area.
fn has_staff_line_near(guide: Outline, x: Size, end: Row, scan: Scan) -> Bool {
  require x < guide.tops.size

  space = guide.space()
  for y in end - 3 * space / 2..=end + leeway(space) {
    rows = [y - space / 2, y, y + space / 2]
    if rows.map(row => has_level_ink(guide, x, row, scan)) == [false, true, false] { return true }
  }

  false
}

fn has_level_ink(guide: Outline, x: Size, y: Int, scan: Scan) -> Bool {
  require x < guide.tops.size

  Position.of(y) is some(row)
    and staff_line_at(guide, max(x, guide.left), row, scan.print, scan.border) is not none
}
