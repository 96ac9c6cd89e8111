// Cuts scanned sheet music into whole lines of music as its rows of pixels arrive.

// A panic costs the host its cutter, so every index, sum and contract in the library is proved.
must only panic explicitly

import ./src/band
import ./src/border { Border }
import ./src/music { Music }
import ./src/outline { Outline }
import ./src/pieces { HeightLimit }
import ./src/promises {
  contacts_of_more, contacts_outlast_rows, contacts_outlast_strips, has_right_contacts,
  kinds_of_more, tears_of_page, whole_page,
}
import ./src/rules {
  border_in, flags_each_tear, flags_just_contacts, flags_only_tears, has_each_pixel_once,
  keeps_to_reach, music_in, strips_sharing,
}
import ./src/strip { Strip }

pub type Problem = width_out_of_range | wrong_row_size | reach_out_of_range | negative_height_limit

// Cuts one page after another, all of the same width.
pub type Cutter {
  pub readonly border: Border,
  pub readonly music: Music,

  // Every strip of this page that was handed out. Only the proofs have this.
  pub readonly strips: ProofOnly<List<Strip>> = proof_only([]),
}
  // The music is cut from just the rows that the border has passed on.
  claim @music.sheet.width == @border.finder.width and @music.sheet.rows == @border.music_rows
  claim not @border.is_page_over and @border.kept_from < @music.sheet.ink.top
  claim music_in(@strips) == @music.sheet.strips and border_in(@strips) == @border.strips
  claim has_right_contacts(@music.sheet.strips, @border)

pub spec fn Cutter.width(self) -> Int { @border.finder.width }
pub spec fn Cutter.reach(self) -> Int { @border.finder.reach }
pub spec fn Cutter.height_limit(self) -> Int { @music.height_limit }
pub spec fn Cutter.is_at_top(self) -> Bool { @border.rows.is_empty() and @strips.is_empty() }

// Fails if the width, in pixels, isn't positive or is more than any memory could hold.
export fn Cutter.new(width: Int) -> Cutter fails Problem {
  claim fails == not (1 <= width <= 1 << 56)
  claim if succeeds {
    result.is_at_top()
      and result.width() == width
      and result.reach() == 0
      and result.height_limit() == 0
  }

  Cutter.with_reach(width, 0)
}

// The same, for a cutter that sets borders aside. The reach is how many pixels a border can come in
// from any edge of the page, and it has to be from 0 to a quarter of the width.
export fn Cutter.with_reach(width: Int, reach: Int) -> Cutter fails Problem {
  claim fails == not (1 <= width <= 1 << 56 and 0 <= 4 * reach <= width)
  claim if succeeds {
    result.is_at_top()
      and result.width() == width
      and result.reach() == reach
      and result.height_limit() == 0
  }

  Cutter.with_height_limit(width, reach, 0)
}

// The same, for a cutter that divides each music strip that's taller than `height_limit` rows, if
// it can. A limit of 0 is none, and a negative one fails.
export fn Cutter.with_height_limit(width: Int, reach: Int, height_limit: Int) -> Cutter
    fails Problem {
  claim fails == not (1 <= width <= 1 << 56 and 0 <= 4 * reach <= width and height_limit >= 0)
  claim if succeeds {
    result.is_at_top()
      and result.width() == width
      and result.reach() == reach
      and result.height_limit() == height_limit
  }

  if width < 1 { fail :width_out_of_range }
  size = Size.of(width) else fail :width_out_of_range
  if not (0 <= reach <= size / 4) { fail :reach_out_of_range }
  limit = HeightLimit.of(height_limit) else fail :negative_height_limit
  Cutter { border: Border.new(size, reach), music: Music.new(size, limit) }
}

// Returns the number of bytes in a row.
export fn Cutter.row_size(self) -> Int { band.row_size(@border.finder.width) }

// Takes the page's next row, and returns the strips that it completes. For most rows there are
// none. Music strips come out from top to bottom, and so do border strips.
//
// The leftmost pixel of a byte is its highest bit, 1 is black, and any bits after the last pixel
// are ignored. A row of the wrong size fails, and changes nothing.
export fn Cutter.push_row(edit self, row: [u8]) -> List<Strip> fails Problem {
  claim terminates
  claim fails == (row.size != @width().ceil_div(8))
  claim if fails { identical(self, old self) }
  claim @width() == (old self).width() and @reach() == (old self).reach()
  claim @height_limit() == (old self).height_limit()

  // The history, which end_page's claims are about, is just what went in and came out.
  claim if succeeds {
    @border.rows == old @border.rows + [row] and @strips == old @strips + result
  }

  claim every staves: List<Outline> {
    if (old @music).keeps_whole(staves) { @music.keeps_whole(staves) }
  }

  if row.size != @row_size() { fail :wrong_row_size }
  rows = @border.add_row(row)
  proof contacts_outlast_rows(@music.sheet, old @border, @border, rows)

  music = @music.push_rows(rows, @border.ink)
  proof contacts_of_more(old @music.sheet.strips, music, @border, old @music.sheet.ink.top)

  spec judged = @border
  borders = @border.hand_out()
  @border.forget_above(@music.sheet.ink.top - 1)
  proof contacts_outlast_strips(@music.sheet.strips, judged, @border)
  proof kinds_of_more(@strips, music, borders)

  strips = music + borders
  @strips = proof_only(@strips + strips)
  strips
}

// Returns the page's remaining strips. The next row starts a new page.
export fn Cutter.end_page(edit self) -> List<Strip> {
  spec page = old @strips + result

  claim terminates
  claim has_each_pixel_once(page, old @border.rows, @width())
  claim keeps_to_reach(page, @width(), old @border.rows.size, @reach())
  claim flags_each_tear(music_in(page)) and flags_only_tears(music_in(page))
  claim flags_just_contacts(page)
  claim every staves: List<Outline> {
    if (old @music).keeps_whole(staves) { strips_sharing(staves, music_in(page)) <= 1 }
  }

  claim @is_at_top() and @width() == (old self).width() and @reach() == (old self).reach()
  claim @height_limit() == (old self).height_limit()

  rows = @border.end_page()
  proof contacts_outlast_rows(@music.sheet, old @border, @border, rows)

  music = @music.push_rows(rows, @border.ink)
  proof contacts_of_more(old @music.sheet.strips, music, @border, old @music.sheet.ink.top)

  spec sheet = @music.sheet
  last_music = @music.end_page(@border.ink)
  spec all_music = sheet.strips + last_music
  proof contacts_of_more(sheet.strips, last_music, @border, sheet.ink.top)
  proof tears_of_page(all_music, sheet.rows, sheet.width)

  spec judged = @border
  borders = @border.hand_out()
  proof contacts_outlast_strips(all_music, judged, @border)
  proof kinds_of_more(@strips, music + last_music, borders)

  strips = music + last_music + borders
  prove music_in(@strips + strips) == all_music
  proof whole_page(@strips + strips, @border)

  @border = Border.new(@border.finder.width, @border.finder.reach)
  @strips = proof_only([])
  strips
}
