// Groups staves into systems, and decides when to cut between them.

import ./band { Band, Cut, row_size }
import ./finder { Finder }
import ./gap { Gap, gap_between, is_gap_between, spares_staves }
import ./hidden_line { is_joined_under, is_loose_under }
import ./left_line { is_joined_across, is_loose_across }
import ./outline { Outline, have_width }
import ./parting { Parting, cut_between }
import ./print { Print }
import ./route { is_cut_of }
import ./scan { Scan }
import ./streak { Streaks, has_line_ends }

pub type Layout {
  pub readonly page_width: Size,
  finder: Finder,

  // The print of the ink that isn't yet in a strip.
  print: Print,

  // Which of the upright lines that cross the current system are streaks.
  streaks: Streaks = Streaks.new(),

  // The staves of the system that the next strip will have.
  pub readonly system: List<Outline>,

  // How many staves that system has, counting those that stand side by side as one.
  pub readonly staff_count: Size,

  // Staves that may belong to that system or to a later one, from top to bottom.
  pub readonly waiting: List<Outline>,

  // Once this is true, whatever was waiting for rows is decided as if the paper went on, blank.
  pub readonly is_page_over: Bool = false,
}
  claim @page_width > 0 and @finder.page_width == @page_width
  claim @print.width == @page_width
  claim have_width(@system, @page_width) and have_width(@waiting, @page_width)

// The staves that have been found, and aren't yet in a strip.
pub spec fn Layout.staves(self) -> [Outline] { @system + @waiting }

// Says whether some of those are bound to share a strip: one alone, or any of the current system's.
pub spec fn Layout.holds_together(self, staves: [Outline]) -> Bool {
  every staff in staves { @system.has(staff) } or (staves.size == 1 and @waiting.has(staves[0]))
}

pub fn Layout.new(page_width: Size) -> Layout {
  require page_width > 0

  Layout {
    page_width,
    finder: Finder.new(page_width),
    print: Print.new(page_width),
    system: [],
    staff_count: 0,
    waiting: [],
  }
}

// Looks at the newest row of `ink`. It has to be called once for each row.
pub fn Layout.look_at_row(edit self, ink: Band, is_page_over: Bool) {
  require ink.rows.size > 0
  proved require ink.has_rows_of(row_size(@page_width)) and ink.is_within(@page_width)

  claim @system == old @system and @is_page_over == is_page_over and @page_width == old @page_width
  claim every staff in old @waiting { @waiting.has(staff) }

  // Each staff that the finder reports gets an outline.
  claim every Finder.look_at_rows returned staves {
    @waiting.size == old @waiting.size + staves.size
  }

  @is_page_over = is_page_over
  cleared_rows = @print.add_row(ink, is_page_over)
  found = @finder.look_at_rows(@print.band, cleared_rows, is_page_over)
  if found.is_empty() { return }

  // On a tilted page, staves aren't always found in order.
  center = @page_width / 2
  for staff in found { @waiting.push(Outline.of(staff, @print.band, @page_width)) }
  @waiting.sort_by(staff => staff.tops[center])
}

// Returns the next cut, if the rows so far decide it. It has to be made before this is called
// again. `border` has what was set aside from the same rows as `ink`.
pub fn Layout.next_parting(edit self, ink: Band, border: Band) -> Parting? {
  proved require ink.is_within(@page_width)

  claim @is_page_over == old @is_page_over and @page_width == old @page_width
  claim if result is some(parting) {
    parting.cut.mask.has_rows_of(row_size(@page_width))
      and have_width(parting.system, @page_width)
      and (@is_page_over
        or parting.cut.mask.top + parting.cut.mask.rows.size < ink.top + ink.rows.size)
  }

  claim result is none or @waiting.size < old @waiting.size

  // No staff is forgotten or leaves its system, and none is left waiting at the end of the page.
  claim if result is some(parting) {
    parting.system + @staves() == (old self).staves() and (old @system).is_prefix_of(parting.system)
  } else {
    @staves() == (old self).staves()
      and (old @system).is_prefix_of(@system)
      and (@waiting.is_empty() or not @is_page_over)
  }

  // The cut passes through no staff.
  claim if result is some(parting) {
    every staff in parting.system { staff.is_above(parting.cut) }
      and every staff in @staves() { staff.is_below(parting.cut) }
  }

  // No left-hand line crosses the gap, from any staff above it or from those just below it.
  claim if result is some(parting) {
    is_gap_between(parting.gap, parting.system, @staves())
      and not @system.is_empty()
      and every staff in parting.system + @system { is_loose_across(parting.gap, staff, ink) }
  }

  // Nor does one that the border hides, in whole or in part.
  claim if result is some(parting) {
    every staff in parting.system + @system { is_loose_under(border, parting.gap, staff, ink) }
  }

  // That's only judged once the whole gap has been scanned, since a row to come would look white.
  claim if result is some(parting) and not @is_page_over {
    every bottom in parting.gap.bottoms { bottom <= ink.top + ink.rows.size }
  }

  while not @waiting.is_empty() {
    invariant @staves() == (old self).staves() and (old @system).is_prefix_of(@system)

    scan = Scan { ink, print: @print.band, border, finder: @finder, is_page_over: @is_page_over }
    next = try ready_level(@system, @waiting, edit @streaks, scan)
    placement = try place(next, @system, @waiting, edit @streaks, scan)

    rest = @waiting.split_off(next.size)
    level = replace(edit @waiting, rest)
    match take placement {
      :first => _ = @begin_system(level, removed: Band {})
      :beside => @system.append(level)
      :joined => {
        @system.append(level)
        @staff_count += 1
      }
      :parted(cut, gap) => {
        proof spares_staves(cut, gap, @system, level + @waiting)
        (staff_count, removed) = (@staff_count, @print.remove_above(cut))
        return Parting { cut, system: @begin_system(level, removed), staff_count, gap }
      }
    }
  }

  none
}

// Begins a system with its first staves, and returns the one before. `removed` is what the cut
// between them took from the print.
fn Layout.begin_system(edit self, take level: List<Outline>, take removed: Band) -> List<Outline> {
  proved require have_width(level, @page_width)

  claim @system == level and result == old @system

  @streaks.begin_system(level, removed, @print.band)
  @staff_count = 1
  replace(edit @system, level)
}

// The first `size` of the waiting staves, which stand side by side, and the gap above them. There's
// no gap if they're the page's first, or if they stand beside the system.
data Level { size: Size, gap: Gap? }

// Returns the next level, or none while it has to wait for more rows.
fn ready_level(system: [Outline], waiting: [Outline], edit streaks: Streaks, scan: Scan) -> Level? {
  proved require waiting.size > 0 and have_width(system + waiting, waiting[0].tops.size)

  claim result is not none or not scan.is_page_over
  claim if result is some(level) { is_ready(level, system, waiting, scan) }

  // Another staff may yet turn up before this one, or a line may still be followed to its end.
  if not scan.has_all_beside(waiting[0]) { return none }
  if not streaks.settle(waiting, scan) { return none }

  // The whole gap has to have been scanned, and so have the ends of the lines that may cross it.
  gap = if system.is_empty() { none } else { gap_between(system, waiting) }
  if gap is some(open) {
    if not scan.has_all_above(open.bottom()) { return none }
    if not has_line_ends(system, waiting[0], open, scan) { return none }
  }

  Level { size: level_size(waiting), gap }
}

spec fn is_ready(level: Level, system: [Outline], waiting: [Outline], scan: Scan) -> Bool {
  1 <= level.size <= waiting.size
    and if level.gap is some(gap) {
      gap.is_open()
        and is_gap_between(gap, system, waiting)
        and (scan.is_page_over or every bottom in gap.bottoms { bottom < scan.ink.bottom() })
    }
}

// Where a level belongs. It's the page's first, or it's in the current system, beside its last
// staves or joined below them, or else a cut through the gap parts it from that system.
type Placement = first | beside | joined | parted(Cut, ProofOnly<Gap>)

// Returns none if the gap has a line that has to be followed to its end first.
fn place(
  level: Level,
  system: [Outline],
  waiting: [Outline],
  edit streaks: Streaks,
  scan: Scan,
) -> Placement? {
  proved require is_ready(level, system, waiting, scan)
  proved require scan.print.is_within(waiting[0].tops.size)

  claim result is not none or not scan.is_page_over
  claim (result is some(:first)) == system.is_empty()
  claim if result is some(:parted(cut, gap)) {
    level.gap == some(gap)
      and is_cut_of(gap, cut)
      and every staff in system + waiting[..level.size] {
        is_loose_across(gap, staff, scan.ink) and is_loose_under(scan.border, gap, staff, scan.ink)
      }
  }

  if system.is_empty() { return :first }
  gap = level.gap else return :beside
  staves = waiting[..level.size]
  if is_joined_in_margin(system, staves, gap, scan) { return :joined }
  match streaks.judge_gap(gap, system, waiting, scan) {
    :undecided => none
    :joined => :joined
    :loose => {
      // If the gap leaves no way for a cut, the staves stay together.
      cut = cut_between(system, staves, gap, scan) else return :joined
      :parted(cut, proof_only(gap))
    }
  }
}

// Counts the first staff and any that stand beside it, as a coda does.
fn level_size(staves: [Outline]) -> Size {
  proved require staves.size > 0 and have_width(staves, staves[0].tops.size)

  claim 1 <= result <= staves.size

  var size = 1
  while size < staves.size and gap_between(staves[..size], staves[size..size + 1]) is none {
    size += 1
  }

  size
}

// Says whether a line at their left ends joins a system to the staves below it, or could if it ran
// on under the border.
fn is_joined_in_margin(system: [Outline], level: [Outline], gap: Gap, scan: Scan) -> Bool {
  proved require gap.is_open() and have_width(system + level, gap.tops.size)

  claim result or every staff in system + level { is_loose_across(gap, staff, scan.ink) }
  claim result
    or every staff in system + level { is_loose_under(scan.border, gap, staff, scan.ink) }

  if level.any(staff => is_joined_under(scan.border, gap, staff, scan.ink)) { return true }
  if system.any(staff => is_joined_under(scan.border, gap, staff, scan.ink)) { return true }

  // Any staff's line counts, since it may pass a short staff on its way to one that's farther down.
  system.any(staff => is_joined_across(gap, staff, scan.ink))
    or level.any(staff => is_joined_across(gap, staff, scan.ink))
}
