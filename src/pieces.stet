// Cuts a strip off the sheet, in pieces if it's taller than the height limit.

import ./band { Band, Cut, Pixel, Rows, row_size }
import ./division { Profile, is_inked }
import ./extent { system_rows }
import ./outline { Outline }
import ./rules { copies, is_music_beside, strips_sharing }
import ./sheet { Sheet }
import ./strip { Strip }

// The most rows that a music strip should have, or 0 for no limit.
pub type HeightLimit = Int where it >= 0

// Says whether the strip that a cut would take is within the limit.
spec fn fits(ink: Band, cut: Cut, height_limit: Int) -> Bool {
  opaque

  height_limit == 0 or every first: Int, last: Int {
    if is_inked(ink, cut, first) and is_inked(ink, cut, last) { last - first + 1 <= height_limit }
  }
}

// Says whether all of one piece's ink is above all of another's, with 40 rows or more between them.
spec fn is_well_above(upper: Strip, lower: Strip) -> Bool {
  every high: Pixel, low: Pixel {
    if upper.picture.has(high.x, high.y) and lower.picture.has(low.x, low.y) { low.y - high.y > 40 }
  }
}

spec fn are_apart(pieces: [Strip]) -> Bool {
  every later in 0..pieces.size, earlier in 0..later {
    is_well_above(pieces[earlier], pieces[later])
  }
}

// Removes the ink that's above the cut, and returns its pieces from top to bottom. `system` has the
// staves that are there, and `border` has the border ink that's beside the sheet's.
pub fn cut_off_pieces(
  edit sheet: Sheet,
  cut: Cut,
  system: [Outline],
  staff_count: Int,
  border: Band,
  height_limit: HeightLimit,
) -> List<Strip> {
  require cut.mask.bottom() < sheet.ink.bottom()
  proved require cut.mask.has_rows_of(row_size(sheet.width))
  proved require every staff in system { staff.tops.size == sheet.width }

  claim sheet.strips == old sheet.strips + result
  claim sheet.rows == old sheet.rows and sheet.width == old sheet.width
  claim sheet.ink.top >= old sheet.ink.top
  claim every piece in result { is_music_beside(piece, border, old sheet.ink.top) }

  // The pieces together have just the strip's ink, and what's left doesn't depend on the limit.
  claim every x: Int, y: Int {
    copies(result, x, y) == Int((old sheet.ink).has(x, y) and cut.has_above(x, y))
      and sheet.ink.has(x, y) == ((old sheet.ink).has(x, y) and not cut.has_above(x, y))
  }

  // A strip that fits is left whole, and any other is only divided at blank bands.
  claim if fits(old sheet.ink, cut, height_limit) {
    result.size <= 1 and every piece in result { piece.staff_count == staff_count }
  }

  claim are_apart(result)

  // No division passes through a staff, or between two of them.
  claim every staves: List<Outline> {
    if every staff in staves { system.has(staff) } { strips_sharing(staves, result) <= 1 }
  }

  var pieces = List<Strip>(), uncounted = staff_count
  if height_limit > 0
      and Profile.of(sheet.ink, cut) is some(profile)
      and profile.rows.height() > height_limit {
    whole = system_rows(system, profile.rows, sheet.ink, border)
    var top = profile.rows.top
    bands = profile.divisions(height_limit, whole)
    for at, band in bands {
      invariant top == if at == 0 { profile.rows.top } else { bands[at - 1].bottom }
      invariant sheet.strips == old sheet.strips + pieces and sheet.ink.top == old sheet.ink.top
      invariant sheet.rows == old sheet.rows and sheet.width == old sheet.width
      invariant every piece in pieces { is_music_beside(piece, border, old sheet.ink.top) }
      invariant every x: Int, y: Int {
        is_taken = cut.has_above(x, y) and y < top
        copies(pieces, x, y) == Int((old sheet.ink).has(x, y) and is_taken)
          and sheet.ink.has(x, y) == ((old sheet.ink).has(x, y) and not is_taken)
      }

      invariant every piece in pieces, pixel: Pixel {
        if piece.picture.has(pixel.x, pixel.y) { pixel.y < top - 40 }
      }

      invariant are_apart(pieces)
      invariant strips_sharing(system, pieces) <= Int(top >= whole.bottom)

      count = if band.top > whole.top { replace(edit uncounted, 0) } else { 0 }
      rows = Rows { top, bottom: band.top }
      if sheet.cut_off(cut, count, border, only: rows) is some(piece) { pieces.push(piece) }
      top = band.bottom
    }
  }

  if sheet.cut_off(cut, uncounted, border) is some(piece) { pieces.push(piece) }
  prove strips_sharing(system, pieces) <= 1
  prove every staves: List<Outline> {
    if every staff in staves { system.has(staff) } { strips_sharing(staves, pieces) <= 1 }
  } by {
    fewer_share_a_part(staves, system, pieces)
  }

  pieces
}

proof fn fewer_share_a_part(some_staves: [Outline], system: [Outline], strips: [Strip]) {
  require every staff in some_staves { system.has(staff) }

  claim strips_sharing(some_staves, strips) <= strips_sharing(system, strips)

  if strips.size > 0 {
    fewer_share_a_part(some_staves, system, strips[..strips.size - 1])
  }
}
