// The promises about a whole page, proved of the calls that a host makes.

import ./scorecut { Cutter }
import ./src/rules { flags_each_tear, flags_only_tears, has_each_pixel_once }
import ./src/strip { Strip }

// The cutter may be new, or may have just ended another page.
pub fn cut_page(edit cutter: Cutter, rows: [List<u8>]) -> List<Strip> {
  proved require cutter.is_at_top()

  spec width = old cutter.sheet.width

  claim fails == rows.any(row => row.size != width.ceil_div(8))
  claim if succeeds {
    has_each_pixel_once(result, rows, width)
      and flags_each_tear(result)
      and flags_only_tears(result, rows, width)
  }

  var strips = List<Strip>()
  for y, row in rows {
    invariant cutter.sheet.rows == rows[..y] and cutter.sheet.strips == strips

    strips.append(cutter.push_row(row))
  }

  strips + cutter.end_page()
}
