// Finds staves as the rows arrive.
//
// It watches every eighth column for five thin, evenly spaced marks. Tilt makes no difference to
// those. Each such clue is then traced, to see whether it's part of a staff.

import ./band { Band }
import ./staff { Section, Staff, nearest, row_leeway, trace }

const column_step = 8

// With fewer pixels to a space than this, lines can't be told from noise.
const min_space = 4.5

// Even in heavy print, a line is no thicker than this many spaces.
const max_thickness = 0.45

pub type Finder {
  pub readonly page_width: Size,
  columns: List<Column>,

  // The clues that are still to be traced, oldest first.
  clues: Deque<Clue>,

  // The oldest clue can't be judged until this many rows have arrived.
  rows_needed: Int,
} where columns.size == page_width.ceil_div(column_step)
  claim every clue in @clues { clue.x < @page_width }

data Clue { x: Size, section: Section }

pub fn Finder.new(page_width: Size) -> Finder {
  columns = List.filled(page_width.ceil_div(column_step), Column {})
  Finder { page_width, columns, clues: Deque(), rows_needed: 0 }
}

// Looks at some more rows of the print, given by their first and their end, and returns the staves
// that can now be told. It has to be given each row once. If the page is over, nothing waits for
// more rows.
pub fn Finder.look_at_rows(
  edit self,
  print: Band,
  rows: (Int, Int),
  is_page_over: Bool,
) -> List<Staff> {
  claim @page_width == old @page_width and every staff in result { staff.right() < @page_width }

  for y in rows.0..rows.1 {
    for at in 0..@columns.size {
      x = at * column_step
      if @columns[at].add_pixel(y, print.is_black(x, y)) is some(section) {
        @clues.push_back(Clue { x, section })
      }
    }
  }

  @follow_clues(print, is_page_over)
}

// Says whether there's still a clue to a staff whose top line is above row y.
pub fn Finder.may_find_more_above(self, y: Int) -> Bool {
  @clues.any(clue => clue.section.middle - 2.0 * clue.section.space <= F64(y))
}

fn Finder.follow_clues(edit self, print: Band, is_page_over: Bool) -> List<Staff> {
  claim @page_width == old @page_width and every staff in result { staff.right() < @page_width }

  var staves = List<Staff>()
  while is_page_over or @rows_needed <= print.bottom() {
    clue = @clues.first() else break
    candidate = trace(print, @page_width, clue.x, clue.section)

    // A tilted staff's low end may not have arrived yet.
    if not is_page_over
        and candidate.is_long_enough()
        and candidate.rows_needed() > print.bottom() {
      @rows_needed = candidate.rows_needed()
      break
    }

    _ = @clues.pop_front()
    if candidate.is_real(print) {
      @clues.retain(other => not other.is_within(candidate, spaces: 4.5))
      staves.push(candidate)
    } else if candidate.is_long_enough() {
      @clues.retain(other => not other.would_retrace(candidate))
    }
  }

  staves
}

// Says whether the clue's middle line is within some spaces of the staff's.
fn Clue.is_within(self, staff: Staff, spaces: F64) -> Bool {
  if not (staff.left <= @x <= staff.right()) { return false }
  section = staff.section(@x)
  (@section.middle - section.middle).abs() < spaces * section.space
}

// Says whether the clue would only lead to the same lines again. One with other measurements gets
// its own try, since the first may have failed because it was measured badly.
fn Clue.would_retrace(self, staff: Staff) -> Bool {
  if not @is_within(staff, spaces: 0.5) { return false }
  traced = staff.section(@x)
  (@section.space - traced.space).abs() <= 0.25 + traced.space / 50.0
    and @section.thickness <= traced.thickness
}

// A run of black pixels down a column.
data Mark { middle: F64, thickness: F64 }

// `marks` has the last five that were finished, and `black_since` is the top of an unfinished one.
data Column { marks: List<Mark> = [], black_since: Int? = none }

// Returns a section if this pixel ends the last of five marks that look like a staff's lines.
fn Column.add_pixel(edit self, y: Int, is_black: Bool) -> Section? {
  if is_black {
    if @black_since is none { @black_since = y }
    return none
  }

  top = try @black_since.take()
  if @marks.size == 5 { _ = @marks.remove(0) }
  @marks.push(Mark { middle: (F64(top) + F64(y) - 1.0) / 2.0, thickness: F64(y) - F64(top) })
  if @marks.size == 5 { as_section(@marks) } else { none }
}

fn as_section(marks: [Mark]) -> Section? {
  require marks.size == 5

  space = (marks[4].middle - marks[0].middle) / 4.0
  if space < min_space { return none }
  for line, mark in marks {
    error = mark.middle - marks[0].middle - F64(line) * space
    if mark.thickness > max_thickness * space or error.abs() > F64(row_leeway(space)) {
      return none
    }
  }

  thickness = marks.map(mark => nearest(mark.thickness)).sorted()[2]
  Section { middle: marks[0].middle + 2.0 * space, space, thickness }
}
