// Cuts made-up pages, and compares the strips with what the engraver drew.

import /examples/page { Page, anybody, nobody }
import /scorecut { Cutter }
import /src/strip { Picture, Strip }

// Cuts a page, and checks that each black pixel is in just one strip, which is its own system's.
pub fn cut_by_system(page: Page) -> List<Strip> {
  var cutter = Cutter.new(page.width), strips = List<Strip>()
  for row in page.scan().rows { strips.append(cutter.push_row(row)) }
  strips.append(cutter.end_page())

  for y in 0..page.height {
    for x in 0..page.width {
      owner = page.owner(x, y)
      expect strips.count(strip => strip.picture.is_black(x, y)) == Int(owner != nobody)
      if owner != nobody and owner != anybody {
        expect (x, y, strips.find_where(strip => strip.picture.is_black(x, y))) == (x, y, owner - 1)
      }
    }
  }

  strips
}

// Describes the strips by their staff counts, with ~ at each torn edge, as in "3 1~ ~1".
pub fn summary(page: Page) -> Text {
  cut_by_system(page)
    .map(strip => {
      (above, below) =
        (if strip.is_torn_above { "~" } else { "" }, if strip.is_torn_below { "~" } else { "" })
      "{above}{strip.staff_count}{below}"
    })
    .join(" ")
}

// Says for each strip whether its ink touches an earlier strip's, and whether it touches a later
// one's.
pub fn true_tears(strips: [Strip]) -> List<(Bool, Bool)> {
  List.filled_by(strips.size, at => {
    (
      strips[..at].any(other => is_touching(strips[at].picture, other.picture)),
      strips[at + 1..].any(other => is_touching(strips[at].picture, other.picture)),
    )
  })
}

pub fn is_touching(a: Picture, b: Picture) -> Bool {
  for y in a.top..a.top + a.height {
    for x in a.left..a.left + a.width {
      if not a.is_black(x, y) { continue }
      for near in 0..9 {
        if b.is_black(x + near % 3 - 1, y + near / 3 - 1) { return true }
      }
    }
  }

  false
}
