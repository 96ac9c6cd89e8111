// Cuts made-up pages, and compares the strips with what the engraver drew.

import /examples/page { Page, anybody, nobody }
import /scorecut { Cutter }
import /src/strip { Strip }

// Cuts a page, and checks that each black pixel is in just one strip, which is its own system's.
pub fn cut_by_system(page: Page) -> List<Strip> {
  var cutter = Cutter.new(page.width), strips = List<Strip>()
  for row in page.scan().rows { strips.append(cutter.push_row(row)) }
  strips.append(cutter.end_page())

  for y in 0..page.height {
    for x in 0..page.width {
      owner = page.owner(x, y)
      expect strips.count(strip => strip.picture.is_black(x, y)) == Int(owner != nobody)
      if owner != nobody and owner != anybody {
        expect (x, y, strips.find_where(strip => strip.picture.is_black(x, y))) == (x, y, owner - 1)
      }
    }
  }

  strips
}

// Describes the strips by their staff counts, with ~ at each torn edge, as in "3 1~ ~1".
pub fn summary(page: Page) -> Text {
  cut_by_system(page)
    .map(strip => {
      (above, below) =
        (if strip.is_torn_above { "~" } else { "" }, if strip.is_torn_below { "~" } else { "" })
      "{above}{strip.staff_count}{below}"
    })
    .join(" ")
}
