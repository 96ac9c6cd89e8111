// Keeps a copy of the ink without its specks, so that dust and dither can't lead a trace astray.
//
// That copy is called the *print*. It keeps the specks that are dashes of a worn line, since those
// count when staves and lines are traced. Throughout the layout, a band that's named `print` has
// lost its specks, one that's named `ink` has them all, and a `layer` may be either.

import ./band { Band, Cut, row_size }
import ./speck { newly_judged, specks_from }

pub type Print { pub readonly width: Size, pub readonly band: Band = Band {} }
  claim @band.has_rows_of(row_size(@width)) and @band.is_within(@width)

pub fn Print.new(width: Size) -> Print {
  claim result.width == width

  Print { width }
}

// Copies the newest row of `ink`, and erases the specks that can now be told. Returns the first and
// the end of the rows that this has cleared. Those below them still have their specks.
pub fn Print.add_row(edit self, ink: Band, is_page_over: Bool) -> (Int, Int) {
  proved require ink.rows.size > 0 and ink.has_rows_of(row_size(@width)) and ink.is_within(@width)

  claim @width == old @width

  @band.rows.push(ink.rows[ink.rows.size - 1])
  (first, end) = newly_judged(ink, is_page_over)
  for y in first..end {
    for speck in specks_from(ink, y) {
      if not speck.is_dash(ink) { speck.erase_from(edit @band) }
    }
  }

  (first, end)
}

// Removes what's above the cut, and returns it.
pub fn Print.remove_above(edit self, cut: Cut) -> Band {
  proved require cut.mask.has_rows_of(row_size(@width))

  claim @width == old @width

  @band.remove_above(cut)
}
