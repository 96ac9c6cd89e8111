// Cuts a strip off the sheet, in pieces if it's taller than the height limit.

import ./band { Band, Cut, Rows, row_size }
import ./division { Profile }
import ./extent { system_rows }
import ./outline { Outline }
import ./sheet { Sheet }
import ./strip { Strip }

// The most rows that a music strip should have, or 0 for no limit.
pub type HeightLimit = Int where it >= 0

// Removes the ink that's above the cut, and returns its pieces from top to bottom. `system` has the
// staves that are there, and `border` has the border ink that's beside the sheet's.
pub fn cut_off_pieces(
  edit sheet: Sheet,
  cut: Cut,
  system: [Outline],
  staff_count: Int,
  border: Band,
  height_limit: HeightLimit,
) -> List<Strip> {
  require cut.mask.bottom() < sheet.ink.bottom()
  proved require cut.mask.has_rows_of(row_size(sheet.width))

  var pieces = List<Strip>(), uncounted = staff_count
  if height_limit > 0
      and Profile.of(sheet.ink, cut) is some(profile)
      and profile.rows.height() > height_limit {
    whole = system_rows(system, profile.rows, sheet.ink, border)
    var top = profile.rows.top
    for band in profile.divisions(height_limit, whole) {
      count = if band.top > whole.top { replace(edit uncounted, 0) } else { 0 }
      rows = Rows { top, bottom: band.top }
      if sheet.cut_off(cut, count, border, only: rows) is some(piece) { pieces.push(piece) }
      top = band.bottom
    }
  }

  if sheet.cut_off(cut, uncounted, border) is some(piece) { pieces.push(piece) }
  pieces
}
