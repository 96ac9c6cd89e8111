// Cuts scanned sheet music into whole lines of music as its rows of pixels arrive.

import ./src/band
import ./src/layout { Layout }
import ./src/sheet { Sheet }
import ./src/strip { Strip }

pub type Problem = width_out_of_range | wrong_row_size

// Cuts one page after another, all of the same width.
pub type Cutter { sheet: Sheet, layout: Layout }

// Fails if the width, in pixels, isn't positive or is more than any memory could hold.
export fn Cutter.new(width: Int) -> Cutter fails Problem {
  if width < 1 { fail :width_out_of_range }
  size = Size.of(width) else fail :width_out_of_range
  Cutter { sheet: Sheet.new(size), layout: Layout.new(size) }
}

// Returns the number of bytes in a row.
export fn Cutter.row_size(self) -> Int { band.row_size(@sheet.width) }

// Takes the page's next row, and returns the strips that it completes, from top to bottom. For most
// rows there are none.
//
// The leftmost pixel of a byte is its highest bit, 1 is black, and any bits after the last pixel
// are ignored. A row of the wrong size fails, and changes nothing.
export fn Cutter.push_row(edit self, row: [u8]) -> List<Strip> fails Problem {
  if row.size != @row_size() { fail :wrong_row_size }
  @sheet.add_row(row)
  @cut_finished_systems()
}

// Returns the page's remaining strips, from top to bottom. The next row starts a new page.
export fn Cutter.end_page(edit self) -> List<Strip> {
  // Whatever is waiting for more rows is decided as if the paper went on, and were blank.
  var strips = List<Strip>()
  loop {
    @sheet.add_white_row()
    strips.append(@cut_finished_systems())
    if not @layout.needs_more_rows() { break }
  }

  if @sheet.cut_off_rest(@layout.staff_count) is some(strip) { strips.push(strip) }
  @sheet = Sheet.new(@sheet.width)
  @layout = Layout.new(@sheet.width)
  strips
}

// This has to be called once after each row is added.
fn Cutter.cut_finished_systems(edit self) -> List<Strip> {
  var strips = List<Strip>()
  @layout.look_at_row(@sheet.ink)
  while @layout.next_parting(@sheet.ink) is some(parting) {
    if @sheet.cut_off(parting.cut, parting.staff_count) is some(strip) { strips.push(strip) }
  }

  strips
}
