// Groups staves into systems, and decides when and where to cut between them.

import ./band { Band, Cut, row_size }
import ./finder { Finder }
import ./gap { Gap, gap_between, is_gap_between, spares_staves }
import ./hidden_line { is_joined_under, is_loose_under, restore_lines }
import ./left_line { Edge, is_joined_across, is_loose_across, line_length, margin, mend_lines }
import ./outline { Outline, have_width }
import ./print { Print }
import ./route { find_cut_past_specks }
import ./streak { Scan, Streaks, has_line_ends }

pub type Layout {
  pub readonly page_width: Size,
  finder: Finder,

  // The print of the ink that isn't yet in a strip.
  print: Print,

  // Which of the upright lines that cross the current system are streaks.
  streaks: Streaks = Streaks.new(),

  // The staves of the system that the next strip will have.
  pub readonly system: List<Outline>,

  // How many staves that system has, counting those that stand side by side as one.
  pub readonly staff_count: Size,

  // Staves that may belong to that system or to a later one, from top to bottom.
  pub readonly waiting: List<Outline>,

  // Once this is true, whatever was waiting for rows is decided as if the paper went on, blank.
  pub readonly is_page_over: Bool = false,
}
  claim @page_width > 0 and @finder.page_width == @page_width
  claim @print.width == @page_width
  claim have_width(@system, @page_width) and have_width(@waiting, @page_width)

// The staves that have been found, and aren't yet in a strip.
pub spec fn Layout.staves(self) -> [Outline] { @system + @waiting }

// Says whether some of those are bound to share a strip: one alone, or any of the current system's.
pub spec fn Layout.holds_together(self, staves: [Outline]) -> Bool {
  every staff in staves { @system.has(staff) } or (staves.size == 1 and @waiting.has(staves[0]))
}

// A system that's complete, and the cut below it.
pub data Parting {
  cut: Cut,
  system: List<Outline>,
  staff_count: Size,

  // The gap that the cut runs through. Only the proofs have this.
  gap: ProofOnly<Gap>,
}

pub fn Layout.new(page_width: Size) -> Layout {
  require page_width > 0

  Layout {
    page_width,
    finder: Finder.new(page_width),
    print: Print.new(page_width),
    system: [],
    staff_count: 0,
    waiting: [],
  }
}

// Looks at the newest row of `ink`. It has to be called once for each row.
pub fn Layout.look_at_row(edit self, ink: Band, is_page_over: Bool) {
  require ink.rows.size > 0
  proved require ink.has_rows_of(row_size(@page_width)) and ink.is_within(@page_width)

  claim @system == old @system and @is_page_over == is_page_over and @page_width == old @page_width
  claim every staff in old @waiting { @waiting.has(staff) }

  // Each staff that the finder reports gets an outline.
  claim every Finder.look_at_rows returned staves {
    @waiting.size == old @waiting.size + staves.size
  }

  @is_page_over = is_page_over
  cleared_rows = @print.add_row(ink, is_page_over)
  found = @finder.look_at_rows(@print.band, cleared_rows, is_page_over)
  if found.is_empty() { return }

  // On a tilted page, staves aren't always found in order.
  center = @page_width / 2
  @waiting.append(found.map(staff => Outline.of(staff, @print.band, @page_width)))
  @waiting.sort_by(staff => staff.tops[center])
}

// Returns the next cut, if the rows so far decide it. It has to be made before this is called
// again. `border` has what was set aside from the same rows as `ink`.
pub fn Layout.next_parting(edit self, ink: Band, border: Band) -> Parting? {
  proved require ink.is_within(@page_width)

  claim @is_page_over == old @is_page_over and @page_width == old @page_width
  claim if result is some(parting) {
    parting.cut.mask.has_rows_of(row_size(@page_width))
      and have_width(parting.system, @page_width)
      and (@is_page_over
        or parting.cut.mask.top + parting.cut.mask.rows.size < ink.top + ink.rows.size)
  }

  claim result is none or @waiting.size < old @waiting.size

  // No staff is forgotten or leaves its system, and none is left waiting at the end of the page.
  claim if result is some(parting) {
    parting.system + @staves() == (old self).staves() and (old @system).is_prefix_of(parting.system)
  } else {
    @staves() == (old self).staves()
      and (old @system).is_prefix_of(@system)
      and (@waiting.is_empty() or not @is_page_over)
  }

  // The cut passes through no staff.
  claim if result is some(parting) {
    every staff in parting.system { staff.is_above(parting.cut) }
      and every staff in @staves() { staff.is_below(parting.cut) }
  }

  // No left-hand line crosses the gap, from any staff above it or from those just below it.
  claim if result is some(parting) {
    is_gap_between(parting.gap, parting.system, @staves())
      and not @system.is_empty()
      and every staff in parting.system + @system { is_loose_across(parting.gap, staff, ink) }
  }

  // Nor does one that the border hides, in whole or in part.
  claim if result is some(parting) {
    every staff in parting.system + @system { is_loose_under(border, parting.gap, staff, ink) }
  }

  // That's only judged once the whole gap has been scanned, since a row to come would look white.
  claim if result is some(parting) and not @is_page_over {
    every bottom in parting.gap.bottoms { bottom <= ink.top + ink.rows.size }
  }

  while @waiting.first() is some(first) and @is_settled(first, ink) {
    invariant @staves() == (old self).staves() and (old @system).is_prefix_of(@system)

    scan = Scan { ink, print: @print.band, border, finder: @finder, is_page_over: @is_page_over }
    if not @streaks.settle(@waiting, scan) { return none }

    gap = if @system.is_empty() { none } else { gap_between(@system, @waiting) }
    if gap is some(open) and not @has_all_above(open.bottom(), ink) { return none }
    if gap is some(open) and not has_line_ends(@system, first, open, scan) { return none }

    size = level_size(@waiting)
    var proposed: Cut? = none
    if gap is some(open) and not is_joined_in_margin(@system, @waiting[..size], open, ink, border) {
      match @streaks.judge_gap(open, @system, @waiting, scan) {
        :undecided => return none
        :joined => {}
        :loose => proposed = cut_between(@system, @waiting[..size], open, ink, @print.band, border)
      }
    }

    rest = @waiting.split_off(size)
    level = replace(edit @waiting, rest)
    if gap is some(open) and proposed is some(cut) {
      proof spares_staves(cut, open, @system, level + @waiting)
      removed = @print.remove_above(cut)
      @streaks.begin_system(level, removed, @print.band)
      parting = Parting {
        cut,
        system: replace(edit @system, level),
        staff_count: @staff_count,
        gap: proof_only(open),
      }

      @staff_count = 1
      return parting
    }

    if @system.is_empty() { @streaks.begin_system(level, removed: Band {}, @print.band) }
    if @system.is_empty() or gap is not none { @staff_count += 1 }
    @system.append(level)
  }

  none
}

// Says whether every staff that's above or beside this one has been found.
fn Layout.is_settled(self, staff: Outline, ink: Band) -> Bool {
  @has_all_above(max(staff.bottoms[0], staff.bottoms[staff.bottoms.size - 1]), ink)
}

// Says whether row y has arrived, and no staff that reaches above it is still being traced.
fn Layout.has_all_above(self, y: Int, ink: Band) -> Bool {
  @is_page_over or (y < ink.bottom() and not @finder.may_find_more_above(y))
}

// Counts the first staff and any that stand beside it, as a coda does.
fn level_size(staves: [Outline]) -> Size {
  proved require staves.size > 0 and have_width(staves, staves[0].tops.size)

  claim 1 <= result <= staves.size

  var size = 1
  while size < staves.size and gap_between(staves[..size], staves[size..size + 1]) is none {
    size += 1
  }

  size
}

// Says whether a line at their left ends joins a system to the staves below it, or could if it ran
// on under the border.
fn is_joined_in_margin(
  system: [Outline],
  level: [Outline],
  gap: Gap,
  ink: Band,
  border: Band,
) -> Bool {
  proved require gap.is_open() and have_width(system + level, gap.tops.size)

  claim result or every staff in system + level { is_loose_across(gap, staff, ink) }
  claim result or every staff in system + level { is_loose_under(border, gap, staff, ink) }

  if level.any(staff => is_joined_under(border, gap, staff, ink)) { return true }
  if system.any(staff => is_joined_under(border, gap, staff, ink)) { return true }

  // Any staff's line counts, since it may pass a short staff on its way to one that's farther down.
  system.any(staff => is_joined_across(gap, staff, ink))
    or level.any(staff => is_joined_across(gap, staff, ink))
}

// Returns the cut between a system and the staves below it, or none if the gap is closed.
fn cut_between(
  system: [Outline],
  level: [Outline],
  gap: Gap,
  ink: Band,
  print: Band,
  border: Band,
) -> Cut? {
  proved require gap.is_open() and have_width(system + level, gap.tops.size)
  proved require level.size > 0 and ink.is_within(gap.tops.size) and print.is_within(gap.tops.size)

  claim if result is some(cut) {
    gap.contains(cut)
      and cut.mask.has_rows_of(row_size(gap.tops.size))
      and gap.reaches(cut.mask.top + cut.mask.rows.size)
  }

  // A line that stops short may lead to a staff that wasn't recognized, such as a drum's one line.
  // So the cut may neither slip through a break in that line, nor tear it for being thin.
  var mended = copy print
  for staff in system { restore_lines(edit mended, border, gap, staff) }
  for staff in level { restore_lines(edit mended, border, gap, staff) }
  for staff in system { mend_lines(edit mended, staff, gap, :down) }
  for staff in level { mend_lines(edit mended, staff, gap, :up) }
  spared_above = longest_line(system, gap, mended, from: :top)
  spared_below = longest_line(level, gap, mended, from: :bottom)
  cell_size = max(1, (level[0].span + 8) / 16)  // This is a quarter of a space.
  find_cut_past_specks(mended, ink, Gap { ..gap, spared_above, spared_below }, cell_size)
}

// Returns how many rows the staves' left-hand lines reach into a gap.
fn longest_line(staves: [Outline], gap: Gap, print: Band, from: Edge) -> Size {
  proved require gap.is_open() and have_width(staves, gap.tops.size)

  var rows = 0
  for staff in staves {
    for end in staff.left_ends {
      rows = max(rows, line_length(print, margin(staff, end, gap), from, max_whites: staff.space()))
    }
  }

  rows
}
