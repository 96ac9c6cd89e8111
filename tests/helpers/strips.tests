// Describes strips, and works out which flags they should have.

import /src/strip { Picture, Strip }

pub fn music_of(strips: [Strip]) -> List<Strip> { strips.filter(strip => not strip.is_border) }
pub fn borders_of(strips: [Strip]) -> List<Strip> { strips.filter(strip => strip.is_border) }
pub fn staff_counts(strips: [Strip]) -> List<Int> { strips.map(strip => strip.staff_count) }

// Describes music strips by their staff counts, with ~ at each torn edge, and b if they touch
// border, as in "3b 1~ ~1".
pub fn describe(music: [Strip]) -> Text {
  music
    .map(strip => {
      (above, below) =
        (if strip.is_torn_above { "~" } else { "" }, if strip.is_torn_below { "~" } else { "" })
      contact = if strip.touches_border { "b" } else { "" }
      "{above}{strip.staff_count}{contact}{below}"
    })
    .join(" ")
}

// Describes each strip along with its first row and its last, as in "2 in 400-741, 1 in 920-1001".
pub fn listing(strips: [Strip]) -> Text {
  strips
    .map(strip => {
      (top, height) = (strip.picture.top, strip.picture.height)
      "{describe([strip])} in {top}-{top + height - 1}"
    })
    .join(", ")
}

// Says for each strip whether its ink touches an earlier strip's, and whether it touches a later
// one's.
pub fn true_tears(strips: [Strip]) -> List<(Bool, Bool)> {
  List.filled_by(strips.size, at => {
    (
      strips[..at].any(other => is_touching(strips[at].picture, other.picture)),
      strips[at + 1..].any(other => is_touching(strips[at].picture, other.picture)),
    )
  })
}

pub fn is_touching(a: Picture, b: Picture) -> Bool {
  for y in a.top..a.top + a.height {
    for x in a.left..a.left + a.width {
      if not a.is_black(x, y) { continue }
      for near in 0..9 {
        if b.is_black(x + near % 3 - 1, y + near / 3 - 1) { return true }
      }
    }
  }

  false
}
