// Prepares the cut between two systems, by working out what in their gap it has to spare.

import ./band { Band, Cut, row_size }
import ./gap { Gap }
import ./hidden_line { restore_lines }
import ./left_line { line_length, margin, mend_lines }
import ./outline { Outline, have_width }
import ./route { find_cut_past_specks }
import ./scan { Scan }
import ./trail { Direction }

// A system that's complete, and the cut below it.
pub data Parting {
  cut: Cut,
  system: List<Outline>,
  staff_count: Size,

  // The gap that the cut runs through. Only the proofs have this.
  gap: ProofOnly<Gap>,
}

// Returns the cut between a system and the staves below it, or none if the gap is closed.
pub fn cut_between(system: [Outline], level: [Outline], gap: Gap, scan: Scan) -> Cut? {
  proved require gap.is_open() and have_width(system + level, gap.tops.size)
  proved require level.size > 0 and scan.print.is_within(gap.tops.size)

  claim if result is some(cut) {
    gap.contains(cut)
      and cut.mask.has_rows_of(row_size(gap.tops.size))
      and gap.reaches(cut.mask.top + cut.mask.rows.size)
  }

  // A line that stops short may lead to a staff that wasn't recognized, such as a drum's one line.
  // So the cut may neither slip through a break in that line, nor tear it for being thin.
  var mended = copy scan.print
  for staff in system { restore_lines(edit mended, scan.border, gap, staff) }
  for staff in level { restore_lines(edit mended, scan.border, gap, staff) }
  for staff in system { mend_lines(edit mended, staff, gap, :down) }
  for staff in level { mend_lines(edit mended, staff, gap, :up) }
  spared_above = longest_line(system, gap, mended, :down)
  spared_below = longest_line(level, gap, mended, :up)
  cell_size = max(1, (level[0].span + 8) / 16)  // This is a quarter of a space.
  find_cut_past_specks(mended, scan.ink, Gap { ..gap, spared_above, spared_below }, cell_size)
}

// Returns how many rows the staves' left-hand lines reach into a gap, going down or up.
fn longest_line(staves: [Outline], gap: Gap, print: Band, direction: Direction) -> Size {
  proved require gap.is_open() and have_width(staves, gap.tops.size)

  var rows = 0
  for staff in staves {
    for end in staff.left_ends {
      rows =
        max(rows, line_length(print, margin(staff, end, gap), direction, max_whites: staff.space()))
    }
  }

  rows
}
