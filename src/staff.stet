// Follows a staff's five lines across the page, and judges whether they really are a staff.
//
// A "space" is the distance from one line to the next. Every size here is a number of spaces, so
// nothing depends on the scanner's resolution or the size of the print.

import ./band { Band }

// A staff is at least this many spaces long.
pub const min_length = 10.0

// On average, its lines have ink along at least this share of their length.
const min_inked = 0.75

// A staff carries on across a break of up to this many spaces.
const max_break = 3.0

// The fewest strings that a chord diagram has, as for a ukulele.
const min_strings = 4

// A staff's real start is looked for within this many spaces of where its trace ends.
const left_end_reach = 15.0

// Where five lines cross one column of pixels: the row of the middle one, the size of a space, and
// how many pixels thick a line is.
pub data Section { middle: F64, space: F64, thickness: Measure }

// Line 0 is the top one, and 4 is the bottom one.
fn Section.row_of(self, line: F64) -> F64 { @middle + (line - 2.0) * @space }

// Returns how many rows a staff line may be from where it's expected.
pub fn row_leeway(space: F64) -> Size { max(1, nearest(space / 6.0)) }

// A measurement in pixels. A sum of three of them is still a Position.
pub type Measure = Int where -(1 << 48) <= it <= 1 << 48

pub fn nearest(position: F64) -> Measure {
  position.round().to_int(-(1 << 48), 1 << 48) else panic("a measurement is beyond any page")
}

// It has a section for each column, starting at `left`.
pub type Staff { pub readonly left: Size, sections: List<Section> } where sections.size > 0

// Returns its last column.
pub fn Staff.right(self) -> Int { @left + @sections.size - 1 }

pub fn Staff.space(self) -> F64 { @sections[@sections.size / 2].space }

// Returns how many rows it descends in each column.
pub fn Staff.slope(self) -> F64 {
  (@sections[@sections.size - 1].middle - @sections[0].middle) / F64(@sections.size)
}

// Beyond the staff's ends, this is where it would be if it carried straight on.
pub fn Staff.section(self, x: Size) -> Section {
  if @left <= x <= @right() { return @sections[x - @left] }
  end = x.clamp(@left, @right())
  section = @sections[end - @left]
  Section { ..section, middle: section.middle + @slope() * F64(x - end) }
}

// Returns the first row of column x that's part of a line, allowing for its thickness.
pub fn Staff.top(self, x: Size, line: Int = 0) -> Measure {
  nearest(@section(x).row_of(F64(line) - 0.2))
}

// Returns the first row of column x that's below a line.
pub fn Staff.bottom(self, x: Size, line: Int = 4) -> Measure {
  nearest(@section(x).row_of(F64(line) + 0.2) + 1.0)
}

// Follows five lines in both directions from column x. They may turn out not to be a staff.
pub fn trace(print: Band, page_width: Size, x: Size, start: Section) -> Staff {
  require x < page_width

  claim result.right() < page_width

  leftward = follow_staff_lines(print, x, start, step: -1, columns: x)
  rightward = follow_staff_lines(print, x, start, step: 1, columns: page_width - 1 - x)
  Staff { left: x - leftward.size, sections: leftward.reversed() + [start] + rightward }
}

// Returns the sections in one direction from `start_x`, as far as the lines go.
fn follow_staff_lines(
  print: Band,
  start_x: Size,
  start: Section,
  step: i8,
  columns: Size,
) -> List<Section> {
  require step is -1 | 1

  claim result.size <= columns

  var sections = List<Section>(), section = start, length = 0, last_seen = 0
  for distance in 1..=columns {
    // The slope so far carries it through chords and breaks. It counts for little at first.
    section.middle += (section.middle - start.middle) / (F64(distance) + min_length * start.space)
    column = look_at_column(print, start_x + step * distance, section)
    section = copy column.corrected
    if (section.space - start.space).abs() > start.space / 4.0 { break }
    sections.push(section)

    // A brace or a name beyond the end can cover the lines' rows too, so after a break only clear
    // lines make the staff longer.
    if column.clear >= 4 or (column.inked >= 4 and length == distance - 1) { length = distance }
    if column.inked >= 4 { last_seen = distance }
    if F64(distance - last_seen) > max_break * start.space { break }
  }

  sections.truncate(length)
  sections
}

// How many of the five lines have ink in a column, and how many of those are clear of symbols.
data Column { inked: Int, clear: Int, corrected: Section }

fn look_at_column(print: Band, x: Int, section: Section) -> Column {
  var inked = 0, clear = 0, shift = 0.0, spread = 0.0
  for line in 0..5 {
    sight = look_at_line(print, x, section, line)
    if sight is not :missing { inked += 1 }
    if sight is :clear(offset) {
      clear += 1
      shift += offset
      spread += offset * F64(line - 2)
    }
  }

  // It only moves part of the way to what it sees, so that a slur can't lead it astray.
  var corrected = section
  if clear >= 2 { corrected.middle += shift / F64(clear) / 4.0 }
  if clear == 5 { corrected.space += spread / 100.0 }
  Column { inked, clear, corrected }
}

// A line is hidden if something thicker is there. A clear one says how far below its expected place
// it is.
type StaffLineSight = missing | hidden | clear(F64)

fn look_at_line(print: Band, x: Int, section: Section, line: Int) -> StaffLineSight {
  expected = section.row_of(F64(line))
  row = nearest_black_row(print, x, nearest(expected), row_leeway(section.space))
    else return :missing

  limit = section.thickness + row_leeway(section.space)
  var first = row, last = row
  while last - first < limit and print.is_black(x, first - 1) { first -= 1 }
  while last - first < limit and print.is_black(x, last + 1) { last += 1 }
  if last - first >= limit { :hidden } else { :clear(F64(first + last) / 2.0 - expected) }
}

pub fn nearest_black_row(layer: Band, x: Int, y: Int, reach: Size) -> Int? {
  require -(1 << 52) <= y <= 1 << 52

  claim if result is some(row) { y - reach <= row <= y + reach }

  for distance in 0..=reach {
    if layer.is_black(x, y - distance) { return y - distance }
    if layer.is_black(x, y + distance) { return y + distance }
  }

  none
}

pub fn Staff.is_long_enough(self) -> Bool { F64(@sections.size) >= min_length * @space() }

// Returns how many of the page's rows have to have arrived before it can be judged.
pub fn Staff.rows_needed(self) -> Int {
  var lowest = @sections[0].row_of(7.0)
  for section in @sections { lowest = max(lowest, section.row_of(7.0)) }
  nearest(lowest)
}

// Says whether the lines that were traced are a staff's, and not text, shading, ledger lines or
// chord diagrams.
pub fn Staff.is_real(self, print: Band) -> Bool {
  if not @is_long_enough() { return false }

  // Rows of text are too broken, and noise never leaves the spaces white.
  own = List.filled_by(5, line => @inked_share(print, line))
  bare = @bare_share(print)
  if own.sum() / 5.0 < min_inked or bare < 0.03 { return false }

  // Ledger lines, a slur and a hairpin can line up by chance, but only briefly.
  if bare * F64(@sections.size) < 2.0 * @space() { return false }

  // If there's a better line just outside, the trace has some ledger lines in place of real ones.
  (above, below) = (@inked_share(print, -1), @inked_share(print, 5))
  if above > own[4] + 0.05 or below > own[0] + 0.05 { return false }

  // Seven or more equally good lines are shading.
  if [-2, -1, 5, 6].count(line => @has_extra_line(print, line)) >= 2 { return false }

  // Chord diagrams only make up a staff's length by standing side by side.
  F64(@length_without_diagrams(print)) >= min_inked * min_length * @space()
}

// Counts its columns, leaving out breaks and chord diagrams. A diagram is a stretch between breaks
// that's too short for a staff, and has four or more strings across it.
fn Staff.length_without_diagrams(self, print: Band) -> Int {
  var length = 0, start = 0
  for at in 0..=@sections.size {
    if at < @sections.size and look_at_column(print, @left + at, @sections[at]).inked > 1 {
      continue
    }

    is_short = F64(at - start) < min_length * @space()
    if not (is_short and @string_count(print, start, at) >= min_strings) { length += at - start }
    start = at + 1
  }

  length
}

// Counts the upright lines that cross it, in the sections from `start` up to `end`.
fn Staff.string_count(self, print: Band, start: Size, end: Size) -> Int {
  require end <= @sections.size

  var count = 0, was_crossed = false
  for at in start..end {
    is_crossed = @is_crossed_at(print, at)
    if is_crossed and not was_crossed { count += 1 }
    was_crossed = is_crossed
  }

  count
}

// Says whether three quarters of an upright line is there, within a pixel of one of its sections.
fn Staff.is_crossed_at(self, print: Band, at: Size) -> Bool {
  require at < @sections.size

  section = @sections[at]
  (top, bottom) = (nearest(section.row_of(0.0)), nearest(section.row_of(4.0)))
  var inked = 0
  for y in top..bottom {
    x = @left + at + nearest(@slope() * (section.middle - F64(y)))
    inked += Int(print.is_black(x - 1, y) or print.is_black(x, y) or print.is_black(x + 1, y))
  }

  4 * inked >= 3 * (bottom - top)
}

// Returns its top line and its bottom one. Tablature has a sixth, beside the five that were traced.
pub fn Staff.outer_lines(self, print: Band) -> (Int, Int) {
  (if @has_extra_line(print, -1) { -1 } else { 0 }, if @has_extra_line(print, 5) { 5 } else { 4 })
}

// Says whether a line outside the five is as good as they are. A black area isn't a line.
fn Staff.has_extra_line(self, print: Band, line: Int) -> Bool {
  inked = @inked_share(print, line)
  inked >= 0.95 * min_inked
    and inked >= 0.95 * [0, 1, 2, 3, 4].sum(own => @inked_share(print, own)) / 5.0
    and @clear_share(print, line)
      >= 0.8 * [0, 1, 2, 3, 4].sum(own => @clear_share(print, own)) / 5.0
}

fn Staff.clear_share(self, print: Band, line: Int) -> F64 {
  @share_of_columns((x, section) => look_at_line(print, x, section, line) is :clear(_))
}

// Returns the share of the staff's columns in which a line has ink.
fn Staff.inked_share(self, print: Band, line: Int) -> F64 {
  @share_of_columns((x, section) => look_at_line(print, x, section, line) is not :missing)
}

fn Staff.bare_share(self, print: Band) -> F64 {
  @share_of_columns((x, section) => is_bare(print, x, section))
}

// Says whether a column has five clear lines and nothing between them.
fn is_bare(print: Band, x: Int, section: Section) -> Bool {
  [0, 1, 2, 3, 4].all(line => look_at_line(print, x, section, line) is :clear(_))
    and mark_count(print, x, section) == 5
}

// Returns how many runs of black a column has between just above the staff and just below it.
fn mark_count(print: Band, x: Int, section: Section) -> Int {
  var count = 0, was_black = false
  for y in nearest(section.row_of(-0.3))..=nearest(section.row_of(4.3)) {
    is_black = print.is_black(x, y)
    if is_black and not was_black { count += 1 }
    was_black = is_black
  }

  count
}

fn Staff.share_of_columns(self, is_counted: fn(Int, Section) -> Bool) -> F64 {
  var count = 0
  for at, section in @sections { count += Int(is_counted(@left + at, section)) }
  F64(count) / F64(@sections.size)
}

// Returns the columns at which a left-hand line could meet it. Damage can make its real start
// uncertain, and then there are several.
pub fn Staff.left_ends(self, print: Band) -> List<Size> {
  require @right() < 1 << 56

  claim result.has(@left) and every end in result { end <= @right() }

  (space, reach) = (max(1, nearest(@space())), nearest(left_end_reach * @space()))
  var ends: List<Size> = [@left], has_been_clear = false, break_size = 0
  for x in @left + 1..min(@left + reach, @right()) {
    column = look_at_column(print, x, @section(x))

    // A blot over its start carries the trace too far, so it could start anywhere under that.
    if column.clear >= 3 { has_been_clear = true }
    is_under_blot = not has_been_clear and (x - @left) % space == 0

    // What's before a break may be an incipit, which stands outside the line.
    is_after_break = column.inked > 1 and 2 * break_size >= space
    break_size = if column.inked > 1 { 0 } else { break_size + 1 }
    if is_under_blot or is_after_break { ends.push(x) }
  }

  // A tear or a sticker can leave its start too far away to be traced.
  for x in max(@left - reach, 0)..@left {
    if @has_loose_end_at(print, x) {
      ends.push(x)
      break
    }
  }

  ends
}

// Says whether there are five lines like its own at column x and the next. The paper may have
// curled since they were lost, so they can be up to a space and a half out of line.
fn Staff.has_loose_end_at(self, print: Band, x: Size) -> Bool {
  expected = @section(x)
  for sixths in -9..=9 {
    section = Section { ..expected, middle: expected.middle + F64(sixths) * expected.space / 6.0 }
    if is_bare(print, x, section) and is_bare(print, x + 1, section) { return true }
  }

  false
}
