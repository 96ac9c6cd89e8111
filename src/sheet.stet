// Holds a page's ink from when it's scanned until it's handed out in a strip.
//
// Only this module and border.stet move ink. The others just look at it and propose cuts, so no
// mistake of theirs can lose a pixel or hide a tear.

import ./band { Band, Cut, Pixel, Position, Rows, row_size, without_padding }
import ./outline { Outline }
import ./rules {
  copies, flags_each_tear, has_right_tears_so_far, is_music_beside, is_rightly_flagged, was_scanned,
}
import ./strip { Picture, Strip, crop }

pub type Sheet {
  pub readonly width: Size,

  // The ink that's been scanned and isn't yet in a strip.
  pub readonly ink: Band,

  // The pixels of that ink that touched what was cut off.
  torn_edge: List<Pixel>,

  // Every row that was added, and every strip that was handed out. Only the proofs have these.
  pub readonly rows: ProofOnly<List<List<u8>>> = proof_only([]),
  pub readonly strips: ProofOnly<List<Strip>> = proof_only([]),
}
  claim @ink.top + @ink.rows.size == @rows.size
  claim @ink.has_rows_of(row_size(@width))

  // Each black pixel is either still here, or in one strip.
  claim every x: Int, y: Int {
    copies(@strips, x, y) + Int(@ink.has(x, y)) == Int(was_scanned(@rows, @width, x, y))
  }

  claim flags_each_tear(@strips)
  claim has_right_tears_so_far(@strips, @rows, @width)
  claim every pixel in @torn_edge {
    @strips.any(strip => strip.picture.touches(pixel.x, pixel.y))
  }

  // Ink that's still here and touches a strip is remembered, and no row to come can touch one.
  claim every strip in @strips, pixel: Pixel {
    if strip.picture.touches(pixel.x, pixel.y) {
      pixel.y < @rows.size
        and if @ink.has(pixel.x, pixel.y) { strip.is_torn_below and @torn_edge.has(pixel) }
    }
  }

// Says whether the staves have been scanned, and none of their ink is still here.
pub spec fn Sheet.is_done_with(self, staves: [Outline]) -> Bool {
  every staff in staves, pixel: Pixel {
    if staff.covers(pixel.x, pixel.y) { pixel.y < @rows.size and not @ink.has(pixel.x, pixel.y) }
  }
}

pub fn Sheet.new(width: Size) -> Sheet {
  claim result.width == width and result.rows.is_empty() and result.strips.is_empty()
  claim result.ink.top == 0

  Sheet { width, ink: Band {}, torn_edge: [] }
}

// Adds a row at the bottom. Any bits after the last pixel are ignored.
pub fn Sheet.add_row(edit self, row: [u8]) {
  require row.size == row_size(@width)

  claim @rows == old @rows + [row] and @strips == old @strips and @width == old @width
  claim @ink.top == old @ink.top

  @ink.rows.push(without_padding(row, @width))
  @rows = proof_only(@rows + [row])
}

pub fn Sheet.add_white_row(edit self) {
  claim every x: Int, y: Int {
    was_scanned(@rows, @width, x, y) == was_scanned(old @rows, @width, x, y)
  }

  claim @rows.size == old @rows.size + 1 and @strips == old @strips and @width == old @width
  claim @ink.top == old @ink.top

  @add_row(List.filled(row_size(@width), u8(0)))
}

// Removes the ink that's above the cut, and returns it as a strip, or none if there's no ink there.
// `border` has the border ink that's beside this sheet's. For a piece of a strip, it takes `only`
// some rows of that ink.
pub fn Sheet.cut_off(
  edit self,
  cut: Cut,
  staff_count: Int,
  border: Band,
  only: Rows? = none,
) -> Strip? {
  // A tear can only be seen once the row below the cut has arrived.
  require cut.mask.bottom() < @ink.bottom()
  proved require cut.mask.has_rows_of(row_size(@width))
  proved require if only is some(rows) { @ink.top <= rows.top and rows.bottom <= cut.mask.bottom() }

  claim @strips == if result is some(strip) { old @strips + [strip] } else { old @strips }
  claim @rows == old @rows and @width == old @width
  claim every x: Int, y: Int {
    is_taken = result is some(strip) and strip.picture.has(x, y)
    is_meant = cut.has_above(x, y) and if only is some(rows) { rows.has(y) }
    is_taken == ((old @ink).has(x, y) and is_meant)
      and @ink.has(x, y) == ((old @ink).has(x, y) and not is_meant)
  }

  claim every x: Int, y: Int {
    if only is none and @ink.has(x, y) { y >= cut.mask.top }
  }

  claim @ink.top >= old @ink.top and (only is none or @ink.top == old @ink.top)
  claim if result is some(strip) {
    is_music_beside(strip, border, old @ink.top) and strip.staff_count == staff_count
  }

  upper = if only is some(rows) { @ink.remove_within(cut, rows) } else { @ink.remove_above(cut) }
  picture = try crop(upper, @width)
  (is_torn_above, is_torn_below) = note_tears(edit @torn_edge, upper, @ink)
  touches_border = border.is_touching(upper)
  strip = Strip {
    picture,
    staff_count,
    is_torn_above,
    is_torn_below,
    is_border: false,
    touches_border,
  }

  proof same_neighbors(strip.picture, upper)
  proof flags_contact(strip, upper, border, old @ink.top)
  prove every x: Int, y: Int {
    if upper.touches(x, y) { y < @rows.size }
  }

  prove every earlier in @strips, pixel: Pixel {
    if strip.picture.has(pixel.x, pixel.y) and earlier.picture.touches(pixel.x, pixel.y) {
      earlier.is_torn_below and is_torn_above
    }
  }

  prove every pixel in @torn_edge {
    strip.picture.touches(pixel.x, pixel.y) or (old @torn_edge).has(pixel)
  }

  proof edge_of_more(old @torn_edge, @torn_edge, @strips, strip)
  proof one_more_strip(@strips, strip)
  prove is_rightly_flagged(strip, @strips, @rows, @width)

  @strips = proof_only(@strips + [strip])
  strip
}

// Brings the torn edge up to date after a cut, and says whether `upper` is torn above and below.
fn note_tears(edit edge: List<Pixel>, upper: Band, lower: Band) -> (Bool, Bool) {
  claim result.0 == any pixel in old edge { upper.has(pixel.x, pixel.y) }
  claim result.1 == any pixel: Pixel {
    lower.has(pixel.x, pixel.y) and upper.touches(pixel.x, pixel.y)
  }

  claim every pixel: Pixel {
    is_kept = (old edge).has(pixel) and not upper.has(pixel.x, pixel.y)
    edge.has(pixel)
      == (is_kept or (lower.has(pixel.x, pixel.y) and upper.touches(pixel.x, pixel.y)))
  }

  is_torn_above = edge.any(pixel => upper.is_black(pixel.x, pixel.y))
  new_edge = lower.pixels_touching(upper)
  is_torn_below = not new_edge.is_empty()
  edge.retain(pixel => not upper.is_black(pixel.x, pixel.y))
  edge.append(new_edge)
  (is_torn_above, is_torn_below)
}

proof fn same_neighbors(picture: Picture, band: Band) {
  require every x: Int, y: Int { picture.has(x, y) == band.has(x, y) }

  // An `every` only covers 64 bits, so the pixels just beyond those have to be white.
  require picture.left + picture.width <= Int.max_value()
  require picture.top + picture.height <= Int.max_value()
    and band.top + band.rows.size <= Int.max_value()

  claim every x: Int, y: Int { picture.touches(x, y) == band.touches(x, y) }
}

proof fn flags_contact(strip: Strip, ink: Band, border: Band, top: Int) {
  require every x: Int, y: Int { strip.picture.touches(x, y) == ink.touches(x, y) }
  require not strip.is_border and ink.top >= top
  require strip.touches_border == any pixel: Pixel {
    border.has(pixel.x, pixel.y) and ink.touches(pixel.x, pixel.y)
  }

  claim is_music_beside(strip, border, top)
}

proof fn edge_of_more(before: [Pixel], after: [Pixel], strips: [Strip], strip: Strip) {
  require every pixel in before { strips.any(other => other.picture.touches(pixel.x, pixel.y)) }
  require every pixel in after { strip.picture.touches(pixel.x, pixel.y) or before.has(pixel) }

  claim every pixel in after {
    (strips + [strip]).any(other => other.picture.touches(pixel.x, pixel.y))
  }
}

proof fn one_more_strip(strips: [Strip], strip: Strip) {
  require flags_each_tear(strips)
  require every earlier in strips, pixel: Pixel {
    if strip.picture.has(pixel.x, pixel.y) and earlier.picture.touches(pixel.x, pixel.y) {
      earlier.is_torn_below and strip.is_torn_above
    }
  }

  claim flags_each_tear(strips + [strip])
  claim every x: Int, y: Int {
    copies(strips + [strip], x, y) == copies(strips, x, y) + Int(strip.picture.has(x, y))
  }
}

// Ends the page, and returns a cut that's below all of its ink.
pub fn Sheet.last_cut(edit self) -> Cut {
  claim result.mask.rows.is_empty() and result.mask.top == old @rows.size
  claim @rows.size == old @rows.size + 1 and @strips == old @strips and @width == old @width
  claim @ink.top == old @ink.top
  claim every x: Int, y: Int {
    was_scanned(@rows, @width, x, y) == was_scanned(old @rows, @width, x, y)
      and @ink.has(x, y) == (old @ink).has(x, y)
  }

  end = Position.of(@ink.bottom()) else panic("a page has more than 2^50 rows")
  @add_white_row()
  Cut.straight(end)
}
