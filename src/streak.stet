// Tells a left-hand line that's outside the margin from a streak or a crease.
//
// A streak runs on past the staves, above and below, and a left-hand line doesn't. That's judged in
// up to three stages:
//
// 1. When a staff is found, `upright_lines` lists the lines that cross it. One that runs on
//    unbroken above it is a streak. It's followed down the page, and so is known at later staves.
// 2. When a gap has been scanned, `arrival` tries each of the other lines, to see if it leads to
//    the next staff. One that does is a left-hand line if it doesn't run on above, even across a
//    break.
// 3. A streak with a break looks just like a left-hand line under a mark. So any line that's still
//    in doubt is followed to its lower end by `Streaks.settle`, and the cut waits for that.

import ./band { Band, Pixel, Position, Row }
import ./extent { staff_line_at }
import ./gap { Gap }
import ./outline { Outline, have_width }
import ./scan { Scan }
import ./staff { Measure, Staff, nearest }
import ./tracker { Tracker }
import ./trail { Direction, Lean, Trail, follow_upright, column_leeway }

// These distances are in spaces.

// A line runs on unbroken if it fills three quarters of this distance beyond a staff. That's what
// README.md calls about 4 spaces.
const unbroken_run_on = 5

// Across a break, a line runs on past a staff if it gets this far beyond it.
const run_on = 5

// But a marking can be that tall too, so below the staves it has to go on to the page's edge, or
// else get this far.
const long_run_on = 10

// This takes in any staff, even one of six lines.
const across_staff = 6

// To see where a line ends, it's followed up this far from its staff's bottom, or down this far
// beyond the next staff's. Either takes it past its overshoot.
const look_up = across_staff + 2
const look_down = 4

// Returns how many rows from a staff's top or bottom a line may end, and still count as ending
// there. That's a space and a half. The search for an end and the wait for its rows both go by
// this, or a line could seem to end at the last row that has arrived.
fn overshoot(space: Measure) -> Int { 3 * space / 2 }

// Returns how many rows from a staff's top or bottom even the finest break may be a line's end.
fn end_zone(space: Measure) -> Int { space / 4 }

// Returns how many rows the scan has to have beyond a staff for a streak to show there. Any closer
// to the edge, a line or a bracket would look just the same.
fn min_room(space: Measure) -> Int { 2 * space / 3 }

// Returns the column that's a third of the way along a staff. On ruled paper, its left-hand line
// may be anywhere before that.
pub fn first_third_end(left: Size, right: Size) -> Size { (2 * left + right) / 3 }

// Returns a staff's line starts and its streaks, as an outline has them. This can't wait until the
// gap below is judged, since by then a cut may have ended a border just above the staff.
pub fn upright_lines(
  staff: Staff,
  top_line: Int,
  print: Band,
  lean: Lean,
) -> (List<Size>, List<Size>) {
  require staff.right() < 1 << 56

  claim every x in result.0 + result.1 { x <= staff.right() }

  space: Measure = max(1, nearest(staff.space()))
  var starts = List<Size>(), streaks = List<Size>()
  for x in 0..first_third_end(staff.left, staff.right()) by column_leeway(space) {
    (top, bottom) = (staff.top(x, top_line), staff.bottom(x))
    line = follow_upright(print, x, bottom, :up, rows: look_up * space, space, lean)
    if not line.fills(top, bottom) { continue }

    if streak_near(print, x, top, bottom, :up, space, lean) is some(streak) {
      if streak <= staff.right() { streaks.push(streak) }
      continue
    }

    // Outside the staff a line has to fit more closely, since the shadow of the paper's edge comes
    // and goes.
    if x >= staff.left or stops_near(line, top, space) { starts.push(x) }
  }

  (starts, streaks)
}

// Returns the column of a streak or a border that crosses a staff's rows, and runs on unbroken
// beyond them, by `unbroken_run_on` or as far as the scan does. It may be a space away from column
// x, since a trail could step across to it from a stem.
fn streak_near(
  print: Band,
  x: Size,
  top: Measure,
  bottom: Measure,
  direction: Direction,
  space: Measure,
  lean: Lean,
) -> Size? {
  require space > 0

  // The trail starts a little inside the staff, so that it sees a break at the staff's very edge.
  (inset, length) = (end_zone(space), unbroken_run_on * space)
  (edge, start, back, beyond_top, beyond_bottom) = match direction {
    :up => (top, top + inset, Direction.down, max(top - length, print.top), top)
    :down => (bottom, bottom - inset, Direction.up, bottom, min(bottom + length, print.bottom()))
  }

  if beyond_bottom - beyond_top < min_room(space) { return none }

  for near in max(x - space, 0)..=min(x + space, 1 << 56) by column_leeway(space) {
    beyond = follow_upright(print, near, start, direction, rows: length + space, space, lean)
    if beyond.fills(beyond_top, beyond_bottom) and not breaks_off_near(beyond, edge, space) {
      across = follow_upright(print, near, edge, back, rows: across_staff * space, space, lean)
      if across.fills(top, bottom) { return near }
    }
  }

  none
}

// Says whether the line stops within its overshoot of row y. The trail itself may have gone on
// across a break, to a mark that stands clear of the line.
fn stops_near(line: Trail, y: Row, space: Measure) -> Bool {
  end = line.steps.last() else return false
  (end.y - y).abs() <= overshoot(space) or breaks_off_near(line, y, space)
}

// Says whether it has a break that may be the end of the line. That's any break in the end zone
// around row y, or one that's too long for wear and begins in the overshoot beyond.
fn breaks_off_near(line: Trail, y: Row, space: Measure) -> Bool {
  start = line.steps.first() else return false
  at_y = (y - start.y).abs()
  var break_size = 0
  for at, step in line.steps {
    break_size = if step.sight is :missing { break_size + 1 } else { 0 }
    is_at_y = break_size > 0 and (at - at_y).abs() <= end_zone(space)
    is_beyond = break_size > column_leeway(space)
      and 0 <= at - column_leeway(space) - at_y <= overshoot(space)
    if is_at_y or is_beyond { return true }
  }

  false
}

// Follows the line that begins at the staff's top in column x. If it runs down across the gap and
// then across `next`, returns its column at the bottom of the gap. Ruled paper, an incipit or
// damage can leave such a line far outside the margin.
fn arrival(staff: Outline, x: Size, next: Outline, gap: Gap, layer: Band) -> Size? {
  proved require gap.is_open() and gap.tops.size == staff.tops.size == next.tops.size
  proved require x < gap.tops.size

  claim if result is some(column) { column < gap.tops.size }

  space = staff.space()
  (top, next_top, next_bottom) = (gap.tops[x], gap.bottoms[x], gap.bottoms[x] + next.span)
  rows = max(next_bottom + look_down * space - staff.bottoms[x], 0)
  line = follow_upright(layer, x, staff.bottoms[x], :down, rows, space, staff.lean)
  if not (line.fills(top, next_top) and line.fills(next_top, next_bottom)) { return none }

  // Outside the staff, the blots that hid its end may reach into the gap. But the line has to end
  // where `next` does, or it may be the shadow of the paper's edge.
  is_line = if x >= staff.left {
    line.is_bare(top, next_top)
  } else {
    line.is_bare(top + space, next_top - space) and stops_near(line, end_row(next, gap, x), space)
  }

  if not is_line { return none }

  // A trail may run beside its line, and so off the page.
  line.steps.first_where(step => step.y == next_top).map(step => step.x.clamp(0, gap.tops.size - 1))
}

// Says whether `arrival` can tell yet if the lines outside a system's staves stop where `next`
// does. That takes the rows beyond the overshoot that `stops_near` allows. Until then, a shadow
// that runs on would seem to stop too.
pub fn has_line_ends(system: [Outline], next: Outline, gap: Gap, scan: Scan) -> Bool {
  proved require next.tops.size == gap.tops.size
  proved require have_width(system, gap.tops.size)

  claim result or not scan.is_page_over

  scan.is_page_over or system.all(staff => staff.line_starts.all(x => {
    x >= staff.left or end_row(next, gap, x) + overshoot(staff.space()) + 1 < scan.ink.bottom()
  }))
}

// Returns the first row of column x that's below `next`, the staff under the gap.
fn end_row(next: Outline, gap: Gap, x: Size) -> Int {
  require x < next.tops.size == gap.tops.size

  gap.bottoms[x] + next.bottoms[x] - next.tops[x]
}

// What's known of a line that starts at a staff's top, and has been seen to cross a gap.
type Standing = left_line | streak | followed(Tracker)

pub type Streaks {
  // The streaks that have crossed a staff, each followed as far as the last gap that was judged.
  known: List<Tracker> = [],

  // The print of the rows that the last cut took ink from, as it was before.
  above: Band = Band {},

  // The current system's lines, each by its column and its staff's top row.
  standings: Map<Pixel, Standing> = Map(),
}

pub fn Streaks.new() -> Streaks { Streaks {} }

// Begins a system with its first staves. `removed` is what the cut above them took from `print`.
pub fn Streaks.begin_system(edit self, staves: [Outline], take removed: Band, print: Band) {
  @standings = Map()
  @above = removed
  @above.add(print)

  // Its later staves can't tell a streak from the system's own line, which runs on above them too.
  for staff in staves {
    for x in staff.streaks {
      if @known.any(streak => streak.is_near(x, staff.space())) { continue }
      @known.push(Tracker.new(staff.tops.size, x, staff.tops[x], :down, staff.space()))
    }
  }
}

// Whether a left-hand line crosses a gap. It's undecided while that depends on a line whose end
// hasn't been scanned yet.
pub type Verdict = joined | loose | undecided

// Brings the streaks and the lines up to date with a gap, and then judges whether a left-hand line
// leads from the system to the first of the staves below it.
pub fn Streaks.judge_gap(
  edit self,
  gap: Gap,
  system: [Outline],
  below: [Outline],
  scan: Scan,
) -> Verdict {
  proved require gap.is_open() and below.size > 0 and below[0].tops.size == gap.tops.size
  proved require have_width(system, gap.tops.size)

  claim result is not :undecided or not scan.is_page_over

  @advance_known(gap, scan)
  starts = @record_lines_across(gap, system, below[0], scan)

  // One left-hand line is enough, so the others needn't be waited for.
  if starts.any(start => @is_left_line(start)) { return :joined }
  if not @settle(below, scan) { return :undecided }
  if starts.any(start => @is_left_line(start)) { :joined } else { :loose }
}

// Follows the known streaks to the bottom of a gap, and drops those that have ended.
fn Streaks.advance_known(edit self, gap: Gap, scan: Scan) {
  for edit streak in @known {
    if gap.bottoms.get(streak.tip.x) is some(y) { streak.advance(scan.print, y) }
  }

  @known.retain(streak => not streak.has_ended())
}

// Gives a standing to each line that leads from the system to `next`, if it has none yet, and
// returns where they start. It stops at the first that's known to be a left-hand line.
fn Streaks.record_lines_across(
  edit self,
  gap: Gap,
  system: [Outline],
  next: Outline,
  scan: Scan,
) -> List<Pixel> {
  proved require gap.is_open() and next.tops.size == gap.tops.size
  proved require have_width(system, gap.tops.size)

  var starts = List<Pixel>()
  for staff in system {
    for x in staff.line_starts {
      // Specks can lead a trail astray, but they may also be what's left of a worn line.
      column = (arrival(staff, x, next, gap, scan.print)
          else arrival(staff, x, next, gap, scan.ink))
        else continue

      start = Pixel { x, y: staff.tops[x] }
      if not @standings.has(start) {
        @standings[start] = @first_standing(staff, column, gap, scan)
      }

      starts.push(start)
      if @is_left_line(start) { return starts }
    }
  }

  starts
}

// Judges a line from the staff by what's above column x of the gap's bottom. It goes by where the
// line arrives, and not where it starts, since a trail can step across to a streak from a stem.
fn Streaks.first_standing(self, staff: Outline, x: Size, gap: Gap, scan: Scan) -> Standing {
  require x < staff.tops.size == gap.tops.size

  (width, space) = (gap.tops.size, staff.space())
  if @known.any(streak => streak.is_near(x, column_leeway(space))) { return :streak }

  var line = Tracker.new(width, x, gap.bottoms[x], :up, space)
  goal = staff.tops[x] - run_on * space
  line.advance(scan.print, max(goal, @above.bottom() - 1))
  line.advance(@above, goal)
  if line.has_ended() and not line.is_at_edge(scan) { return :left_line }

  :followed(Tracker.new(width, x, gap.bottoms[x], :down, space))
}

fn Streaks.is_left_line(self, start: Pixel) -> Bool { @standings.get(start) is some(:left_line) }

// Follows lines through the rows that have arrived, and judges those that have ended. `below` has
// the staves that were found below the system. Says whether no line is still being followed.
pub fn Streaks.settle(edit self, below: [Outline], scan: Scan) -> Bool {
  claim result or not scan.is_page_over

  var is_settled = true
  for _, edit standing in @standings {
    if edit standing is :followed(line) {
      line.advance(scan.print, scan.print.bottom())
      has_all_staves = line.has_ended() and not scan.finder.may_find_more_above(line.tip.y)
      if has_all_staves or scan.is_page_over {
        standing = if runs_on_below(line, below, scan) { :streak } else { :left_line }
      } else {
        is_settled = false
      }
    }
  }

  is_settled
}

// Says whether a line that has ended ran on past the last of the staves that it got to.
fn runs_on_below(line: Tracker, staves: [Outline], scan: Scan) -> Bool {
  (x, end) = (line.tip.x, line.last_sound_row)
  last = staves.last_where(staff => staff.tops.get(x) is some(top) and top <= line.tip.y)
    else return false
  (top, bottom, space) = (last.tops[x], last.bottoms[x], last.space())

  if end <= bottom + overshoot(space) or has_staff_line_near(last, x, end, scan) { return false }
  is_long = line.tip.y >= bottom + long_run_on * space or line.is_at_edge(scan)
  (is_long and end >= bottom + run_on * space)
    or streak_near(scan.print, x, top, bottom, :down, space, last.lean) is not none
}

// Says whether a line of a staff that wasn't found, such as a drum's, lies just above row `end`. It
// runs parallel to `guide`, and isn't part of a black area.
fn has_staff_line_near(guide: Outline, x: Size, end: Row, scan: Scan) -> Bool {
  require x < guide.tops.size

  space = guide.space()
  for y in end - overshoot(space)..=end + column_leeway(space) {
    rows = [y - space / 2, y, y + space / 2]
    if rows.map(row => has_level_ink(guide, x, row, scan)) == [false, true, false] { return true }
  }

  false
}

fn has_level_ink(guide: Outline, x: Size, y: Int, scan: Scan) -> Bool {
  require x < guide.tops.size

  Position.of(y) is some(row)
    and staff_line_at(guide, max(x, guide.left), row, scan.print, scan.border) is not none
}
