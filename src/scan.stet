// What has been scanned so far, as the layout sees it when it judges a gap.

import ./band { Band }
import ./finder { Finder }
import ./outline { Outline }

// The three bands are of the same rows. A function that judges a gap by more than one of them takes
// the whole scan.
pub data Scan {
  // The music that isn't yet in a strip.
  ink: read Band,

  // The same without its specks, as print.stet describes.
  print: read Band,

  // What was set aside.
  border: read Band,
  finder: read Finder,
  is_page_over: Bool,
}

// Says whether row y has arrived, and no staff that reaches above it is still being traced.
pub fn Scan.has_all_above(self, y: Int) -> Bool {
  @is_page_over or (y < @ink.bottom() and not @finder.may_find_more_above(y))
}

// Says whether every staff that's above or beside this one has been found.
pub fn Scan.has_all_beside(self, staff: Outline) -> Bool {
  @has_all_above(max(staff.bottoms[0], staff.bottoms[staff.bottoms.size - 1]))
}
