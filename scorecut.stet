// Cuts scanned sheet music into whole lines of music as its rows of pixels arrive.

// A panic costs the host its cutter, so every index, sum and contract in the library is proved.
must only panic explicitly

import ./src/band
import ./src/music { Music }
import ./src/outline { Outline }
import ./src/rules { flags_each_tear, flags_only_tears, has_each_pixel_once, strips_sharing }
import ./src/strip { Strip }

pub type Problem = width_out_of_range | wrong_row_size

// Cuts one page after another, all of the same width.
pub type Cutter { pub readonly music: Music }

// Fails if the width, in pixels, isn't positive or is more than any memory could hold.
export fn Cutter.new(width: Int) -> Cutter fails Problem {
  claim fails == not (1 <= width <= 1 << 56)
  claim if succeeds {
    result.music.is_at_top() and result.music.sheet.width == width
  }

  if width < 1 { fail :width_out_of_range }
  size = Size.of(width) else fail :width_out_of_range
  Cutter { music: Music.new(size) }
}

// Returns the number of bytes in a row.
export fn Cutter.row_size(self) -> Int { band.row_size(@music.sheet.width) }

// Takes the page's next row, and returns the strips that it completes, from top to bottom. For most
// rows there are none.
//
// The leftmost pixel of a byte is its highest bit, 1 is black, and any bits after the last pixel
// are ignored. A row of the wrong size fails, and changes nothing.
export fn Cutter.push_row(edit self, row: [u8]) -> List<Strip> fails Problem {
  claim terminates
  claim fails == (row.size != @music.sheet.width.ceil_div(8))
  claim if fails { identical(self, old self) }
  claim @music.sheet.width == old @music.sheet.width

  // The sheet's history, which end_page's claims are about, is just what went in and came out.
  claim if succeeds {
    @music.sheet.rows == old @music.sheet.rows + [row]
      and @music.sheet.strips == old @music.sheet.strips + result
  }

  claim every staves: List<Outline> {
    if (old @music).keeps_whole(staves) { @music.keeps_whole(staves) }
  }

  if row.size != @row_size() { fail :wrong_row_size }
  @music.push_row(row)
}

// Returns the page's remaining strips, from top to bottom. The next row starts a new page.
export fn Cutter.end_page(edit self) -> List<Strip> {
  claim terminates
  claim has_each_pixel_once(
    old @music.sheet.strips + result,
    old @music.sheet.rows,
    @music.sheet.width,
  )
  claim flags_each_tear(old @music.sheet.strips + result)
  claim flags_only_tears(
    old @music.sheet.strips + result,
    old @music.sheet.rows,
    @music.sheet.width,
  )
  claim every staves: List<Outline> {
    if (old @music).keeps_whole(staves) {
      strips_sharing(staves, old @music.sheet.strips + result) <= 1
    }
  }

  claim @music.is_at_top() and @music.sheet.width == old @music.sheet.width

  @music.end_page()
}
