// Groups staves into systems, and decides when and where to cut between them.

import ./band { Band, Cut }
import ./finder { Finder }
import ./grid { Gap }
import ./left_line { Edge, is_joined_across, line_length, margin }
import ./outline { Outline }
import ./route { find_cut }

pub type Layout {
  page_width: Size,
  finder: Finder,

  // The staves of the system that the next strip will have.
  system: List<Outline>,

  // How many staves that system has, counting those that stand side by side as one.
  pub readonly staff_count: Size,

  // Staves that may belong to that system or to a later one, from top to bottom.
  waiting: List<Outline>,

  // Once this is true, whatever was waiting for rows is decided as if the paper went on, blank.
  pub readonly is_page_over: Bool = false,
}

// A system that's complete, and the cut below it.
pub data Parting { cut: Cut, staff_count: Size }

pub fn Layout.new(page_width: Size) -> Layout {
  Layout { page_width, finder: Finder.new(page_width), system: [], staff_count: 0, waiting: [] }
}

// Looks at the newest row of `ink`. It has to be called once for each row.
pub fn Layout.look_at_row(edit self, ink: Band, is_page_over: Bool) {
  @is_page_over = is_page_over
  found = @finder.look_at_row(ink, is_page_over)
  if found.is_empty() { return }

  // On a tilted page, staves aren't always found in order.
  center = @page_width / 2
  @waiting.append(found.map(staff => Outline.of(staff, ink, @page_width)))
  @waiting.sort_by(staff => staff.tops[center])
}

// Returns the next cut, if the rows so far decide it. It has to be made before this is called
// again.
pub fn Layout.next_parting(edit self, ink: Band) -> Parting? {
  while @waiting.first() is some(first) and @is_settled(first, ink) {
    size = level_size(@waiting)
    gap = if @system.is_empty() { none } else { gap_between(@system, @waiting[..size]) }
    if gap is some(open) and not @has_all_above(open.bottom(), ink) { return none }

    rest = @waiting.split_off(size)
    level = replace(edit @waiting, rest)
    if gap is some(open) and @cut_above(level, open, ink) is some(cut) {
      parting = Parting { cut, staff_count: @staff_count }
      @system = level
      @staff_count = 1
      return parting
    }

    if @system.is_empty() or gap is not none { @staff_count += 1 }
    @system.append(level)
  }

  none
}

// Says whether every staff that's above or beside this one has been found.
fn Layout.is_settled(self, staff: Outline, ink: Band) -> Bool {
  @has_all_above(max(staff.bottoms[0], staff.bottoms[@page_width - 1]), ink)
}

// Says whether row y has arrived, and every staff that ends above it has been found.
fn Layout.has_all_above(self, y: Int, ink: Band) -> Bool {
  @is_page_over or (y < ink.bottom() and not @finder.may_find_more_above(y))
}

// Counts the first staff and any that stand beside it, as a coda does.
fn level_size(staves: [Outline]) -> Size {
  var size = 1
  while size < staves.size and gap_between(staves[..size], staves[size..size + 1]) is none {
    size += 1
  }

  size
}

// Returns the cut between the system and the staves below it, or none if they belong together.
fn Layout.cut_above(self, level: [Outline], gap: Gap, ink: Band) -> Cut? {
  // Any staff's line counts, since it may pass a short staff on its way to one that's farther down.
  if @system.any(staff => is_joined_across(gap, staff, ink)) { return none }
  if level.any(staff => is_joined_across(gap, staff, ink)) { return none }

  // A line that stops short may lead to a staff that wasn't recognized, such as a drum's one line.
  spared_above = longest_line(@system, gap, ink, from: :top)
  spared_below = longest_line(level, gap, ink, from: :bottom)
  cell_size = max(1, (level[0].span + 8) / 16)  // This is a quarter of a space.
  find_cut(ink, Gap { ..gap, spared_above, spared_below }, cell_size)
}

// Returns how many rows the staves' left-hand lines reach into a gap.
fn longest_line(staves: [Outline], gap: Gap, ink: Band, from: Edge) -> Int {
  var rows = 0
  for staff in staves {
    space = (staff.span + 2) / 4
    for end in staff.left_ends {
      rows = max(rows, line_length(ink, margin(staff, end, gap), from, max_whites: space))
    }
  }

  rows
}

// Returns the rows that are below all of `upper` and above all of `lower`, as if each staff ran the
// whole width of the page. It's none if some column has no such row.
fn gap_between(upper: [Outline], lower: [Outline]) -> Gap? {
  // A short staff's own slope may be that of a curl, so it follows the longest one.
  (above, below) = (longest(upper), longest(lower))
  guide = if above.length() >= below.length() { above } else { below }
  var tops = List<Int>(), bottoms = List<Int>()
  for x in 0..guide.tops.size {
    var top = upper[0].rows_at(x, guide).1, bottom = lower[0].rows_at(x, guide).0
    for staff in upper[1..] { top = max(top, staff.rows_at(x, guide).1) }
    for staff in lower[1..] { bottom = min(bottom, staff.rows_at(x, guide).0) }
    if top >= bottom { return none }
    tops.push(top)
    bottoms.push(bottom)
  }

  Gap { tops, bottoms }
}

fn longest(staves: [Outline]) -> read Outline {
  staves.max_by(staff => staff.length()) else panic("there's a staff on each side of a gap")
}
