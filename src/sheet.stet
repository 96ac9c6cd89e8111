// Holds a page's ink from when it's scanned until it's handed out in a strip.
//
// This is the only module that moves ink. The others just look at it and propose cuts, so no
// mistake of theirs can lose a pixel or hide a tear.

import ./band { Band, Cut, Pixel, row_size }
import ./strip { Strip, crop }

pub type Sheet {
  pub readonly width: Size,

  // The ink that's been scanned and isn't yet in a strip.
  pub readonly ink: Band,

  // The pixels of that ink that touched what was cut off.
  torn_edge: List<Pixel>,
}

pub fn Sheet.new(width: Size) -> Sheet { Sheet { width, ink: Band {}, torn_edge: [] } }

// Adds a row at the bottom. Any bits after the last pixel are ignored.
pub fn Sheet.add_row(edit self, row: [u8]) {
  require row.size == row_size(@width)

  var pixels = copy row
  if @width % 8 != 0 { pixels[row.size - 1] &= ~(u8(0xff) >> (@width % 8)) }
  @ink.rows.push(pixels)
}

pub fn Sheet.add_white_row(edit self) { @add_row(List.filled(row_size(@width), u8(0))) }

// Removes the ink that's above the cut, and returns it as a strip, or none if there's no ink there.
pub fn Sheet.cut_off(edit self, cut: Cut, staff_count: Int) -> Strip? {
  // A tear can only be seen once the row below the cut has arrived.
  require cut.mask.bottom() < @ink.bottom()

  upper = @ink.remove_above(cut)
  picture = try crop(upper, @width)
  is_torn_above = @torn_edge.any(pixel => upper.is_black(pixel.x, pixel.y))
  new_edge = @ink.pixels_touching(upper)
  is_torn_below = not new_edge.is_empty()

  @torn_edge.retain(pixel => not upper.is_black(pixel.x, pixel.y))
  @torn_edge.append(new_edge)
  Strip { picture, staff_count, is_torn_above, is_torn_below }
}

// Ends the page, and returns all the ink that's left as a strip, or none if there's no ink left.
pub fn Sheet.cut_off_rest(edit self, staff_count: Int) -> Strip? {
  end = @ink.bottom()
  @add_white_row()
  @cut_off(Cut.straight(end), staff_count)
}
