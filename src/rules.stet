// What has to be true of a page's strips, in terms that the claims can use.

import ./band { Band, Pixel, has_pixel }
import ./outline { Outline }
import ./strip { Strip }

// Says whether the rows that were pushed have ink at a pixel.
pub spec fn was_scanned(rows: [List<u8>], width: Int, x: Int, y: Int) -> Bool {
  0 <= y < rows.size and x < width and has_pixel(rows[y], x)
}

// Returns how many of the strips have ink at a pixel.
pub spec fn copies(strips: [Strip], x: Int, y: Int) -> Int {
  strips.count(strip => strip.picture.has(x, y))
}

// Every black pixel is in exactly one strip, and a white one is in none.
pub spec fn has_each_pixel_once(strips: [Strip], rows: [List<u8>], width: Int) -> Bool {
  every x: Int, y: Int { copies(strips, x, y) == Int(was_scanned(rows, width, x, y)) }
}

// If the ink of two strips touches, each is flagged on the side that faces the other.
pub spec fn flags_each_tear(strips: [Strip]) -> Bool {
  every later in 0..strips.size, earlier in 0..later, pixel: Pixel {
    (x, y) = (pixel.x, pixel.y)
    if strips[later].picture.has(x, y) and strips[earlier].picture.touches(x, y) {
      strips[earlier].is_torn_below and strips[later].is_torn_above
    }
  }
}

// A strip is only flagged above if it touches an earlier one, and below if it touches a later one.
pub spec fn flags_only_tears(strips: [Strip]) -> Bool {
  every at, strip in strips {
    if strip.is_torn_above {
      any earlier in 0..at { are_touching(strips[earlier], strip) }
    }
      and if strip.is_torn_below {
        any later in at + 1..strips.size { are_touching(strip, strips[later]) }
      }
  }
}

pub spec fn are_touching(a: Strip, b: Strip) -> Bool {
  any pixel: Pixel {
    a.picture.touches(pixel.x, pixel.y) and b.picture.has(pixel.x, pixel.y)
  }
}

// The same while later strips are still to come. A strip is then only flagged below if it touches
// ink that's neither its own nor an earlier strip's.
pub spec fn has_right_tears_so_far(strips: [Strip], rows: [List<u8>], width: Int) -> Bool {
  every at, strip in strips { is_rightly_flagged(strip, strips[..at], rows, width) }
}

pub spec fn is_rightly_flagged(
  strip: Strip,
  earlier: [Strip],
  rows: [List<u8>],
  width: Int,
) -> Bool {
  has_tear_above = any pixel: Pixel {
    strip.picture.has(pixel.x, pixel.y)
      and earlier.any(other => other.picture.touches(pixel.x, pixel.y))
  }

  has_tear_below = any pixel: Pixel {
    (x, y) = (pixel.x, pixel.y)
    strip.picture.touches(x, y)
      and was_scanned(rows, width, x, y)
      and not strip.picture.has(x, y)
      and copies(earlier, x, y) == 0
  }

  (has_tear_above or not strip.is_torn_above) and (has_tear_below or not strip.is_torn_below)
}

pub spec fn music_in(strips: [Strip]) -> [Strip] { strips.filter(strip => not strip.is_border) }
pub spec fn border_in(strips: [Strip]) -> [Strip] { strips.filter(strip => strip.is_border) }

// A border strip has no staves and no flags.
pub spec fn is_bare_border(strip: Strip) -> Bool {
  strip.is_border
    and strip.staff_count == 0
    and not (strip.is_torn_above or strip.is_torn_below or strip.touches_border)
}

// A music strip is flagged as touching border just if its ink touches a border strip's.
pub spec fn flags_just_contacts(strips: [Strip]) -> Bool {
  every strip in music_in(strips) {
    strip.touches_border == any border in border_in(strips) { are_touching(strip, border) }
  }
}

// Says whether it's a music strip from row `top` or below, which is flagged just if it touches
// `border`.
pub spec fn is_music_beside(strip: Strip, border: Band, top: Int) -> Bool {
  opaque

  is_touching = any pixel: Pixel {
    strip.picture.touches(pixel.x, pixel.y) and border.has(pixel.x, pixel.y)
  }

  not strip.is_border and strip.touches_border == is_touching and every x: Int, y: Int {
    if strip.picture.touches(x, y) { y >= top - 1 }
  }
}

// Says whether a pixel is within `reach` of an edge of a page that's `width` by `height`.
pub spec fn is_within_reach(x: Int, y: Int, width: Int, height: Int, reach: Int) -> Bool {
  x < reach or x >= width - reach or y < reach or y >= height - reach
}

// Each border strip is bare, and has no ink from beyond the reach.
pub spec fn keeps_to_reach(strips: [Strip], width: Int, height: Int, reach: Int) -> Bool {
  every strip in border_in(strips) {
    is_bare_border(strip) and every x: Int, y: Int {
      if strip.picture.has(x, y) { is_within_reach(x, y, width, height, reach) }
    }
  }
}

// Returns how many of the strips have ink that lies on any of the staves.
pub spec fn strips_sharing(staves: [Outline], strips: [Strip]) -> Int {
  strips.count(strip => has_ink_on(staves, strip))
}

pub spec fn has_ink_on(staves: [Outline], strip: Strip) -> Bool {
  any staff in staves, pixel: Pixel {
    staff.covers(pixel.x, pixel.y) and strip.picture.has(pixel.x, pixel.y)
  }
}
