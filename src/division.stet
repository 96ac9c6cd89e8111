// Chooses where to divide a strip that's taller than the height limit.

import ./band { Band, Cut, Position, Rows }
import ./strip { has_ink }

// A blank band has at least this many rows.
const min_band = 40

// A strip's rows, from its first ink to its last, and the blank bands among them, in order.
pub data Profile { rows: Rows, bands: List<Rows> }

// Says whether each band has 40 rows or more, and lies within `rows` and below the one before.
pub spec fn are_bands_of(bands: [Rows], rows: Rows) -> Bool {
  every band in bands {
    band.height() >= 40 and rows.top < band.top and band.bottom < rows.bottom
  }
    and every later in 0..bands.size, earlier in 0..later {
      bands[earlier].bottom < bands[later].top
    }
}

// Says whether the strip that a cut would take has ink in row y.
pub spec fn is_inked(ink: Band, cut: Cut, y: Int) -> Bool {
  any x: Int { ink.has(x, y) and cut.has_above(x, y) }
}

// Returns the profile of the strip that a cut would take, or none if it would have no ink.
pub fn Profile.of(ink: Band, cut: Cut) -> Profile? {
  proved require every row in ink.rows { cut.mask.has_rows_of(row.size) }

  claim if result is some(profile) {
    are_bands_of(profile.bands, profile.rows)
      and is_inked(ink, cut, profile.rows.top)
      and is_inked(ink, cut, profile.rows.bottom - 1)
      and every y: Int {
        if is_inked(ink, cut, y) {
          profile.rows.has(y) and every band in profile.bands { not band.has(y) }
        }
      }
  }

  end = Position.of(min(ink.bottom(), cut.mask.bottom()))
    else panic("a page has more than 2^50 rows")
  var rows: Rows? = none, bands = List<Rows>()
  for y in ink.top..end {
    invariant if rows is some(seen) {
      seen.top < seen.bottom <= y
        and are_bands_of(bands, seen)
        and is_inked(ink, cut, seen.top)
        and is_inked(ink, cut, seen.bottom - 1)
    } else {
      bands.is_empty()
    }

    invariant every done: Int {
      if done < y and is_inked(ink, cut, done) {
        rows is some(seen) and seen.has(done) and every band in bands { not band.has(done) }
      }
    }

    if not has_ink_above(ink, cut, y) { continue }
    earlier = rows else Rows { top: y, bottom: y }
    if y - earlier.bottom >= min_band { bands.push(Rows { top: earlier.bottom, bottom: y }) }
    rows = Rows { top: earlier.top, bottom: y + 1 }
  }

  Profile { rows: try rows, bands }
}

// Says whether any of row y's ink is above the cut.
fn has_ink_above(ink: Band, cut: Cut, y: Int) -> Bool {
  require ink.top <= y < min(ink.bottom(), cut.mask.bottom())
  proved require every row in ink.rows { cut.mask.has_rows_of(row.size) }

  claim result == is_inked(ink, cut, y)

  row = ink.rows[y - ink.top]
  if y < cut.mask.top { return has_ink(row) }
  mask = cut.mask.rows[y - cut.mask.top]
  for at, byte in row {
    if (byte & mask[at]) != 0 { return true }
  }

  false
}

// Returns the bands at which the strip is divided, in order. None of them is within `whole`.
pub fn Profile.divisions(self, height_limit: Int, whole: Rows) -> List<Rows> {
  proved require are_bands_of(@bands, @rows)

  claim are_bands_of(result, @rows)
  claim every band in result {
    @bands.has(band) and (band.top <= whole.top or band.bottom >= whole.bottom)
  }

  bands = @bands.filter(band => band.top <= whole.top or band.bottom >= whole.bottom)
  prove are_bands_of(bands, @rows)
  var chosen = List<Rows>()
  for at, band in bands {
    if is_needed(bands, at, @rows, height_limit) { chosen.push(band) }
  }

  chosen
}

// The tallest band is taken first, or the uppermost of equals. So by a band's turn, its piece runs
// between the nearest ones that come before it, and it's needed just if that piece is too tall.
fn is_needed(bands: [Rows], at: Size, strip: Rows, height_limit: Int) -> Bool {
  require at < bands.size

  // There's no need to look farther than the limit.
  band = bands[at]
  above = bands[..at].last_where(other => {
    other.height() >= band.height() or band.top - other.bottom > height_limit
  })

  below = bands[at + 1..].first_where(other => {
    other.height() > band.height() or other.top - band.bottom > height_limit
  })

  (below?.top else strip.bottom) - (above?.bottom else strip.top) > height_limit
}
