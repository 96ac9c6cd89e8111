// Cuts a page's music into systems, by making the layout's cuts in the sheet.

import ./band { Band, Cut, Pixel, row_size }
import ./hidden_line { is_loose_under }
import ./layout { Layout }
import ./left_line { is_loose_across }
import ./outline { Outline }
import ./pieces { HeightLimit, cut_off_pieces }
import ./rules {
  copies, flags_each_tear, has_right_tears_so_far, is_music_beside, has_each_pixel_once,
  strips_sharing, was_scanned,
}
import ./sheet { Sheet }
import ./strip { Strip }

pub type Music {
  pub readonly sheet: Sheet,
  pub readonly layout: Layout,
  pub readonly height_limit: HeightLimit,
}
  claim @layout.page_width == @sheet.width

pub spec fn Music.is_at_top(self) -> Bool {
  @sheet.rows.is_empty() and @sheet.strips.is_empty() and @sheet.ink.top == 0
}

// Either the layout holds the staves together and no strip has any of their ink, or one strip has
// it all. This starts to hold once a staff is found or joins a system, unless it was cut before.
pub spec fn Music.keeps_whole(self, staves: [Outline]) -> Bool {
  count = strips_sharing(staves, @sheet.strips)
  (@layout.holds_together(staves) and count == 0) or (@sheet.is_done_with(staves) and count <= 1)
}

spec fn is_proposed(cut: Cut) -> Bool {
  last Layout.next_parting returned some(parting) and parting.cut == cut
}

pub fn Music.new(width: Size, height_limit: HeightLimit) -> Music {
  require width > 0

  claim result.is_at_top() and result.sheet.width == width and result.height_limit == height_limit

  Music { sheet: Sheet.new(width), layout: Layout.new(width), height_limit }
}

// Takes the page's next rows, and returns the strips that they complete, from top to bottom.
// `border` has the ink that was taken out of these rows, and of those that are still held.
pub fn Music.push_rows(edit self, rows: [List<u8>], border: Band) -> List<Strip> {
  proved require every row in rows { row.size == row_size(@sheet.width) }

  claim @sheet.width == old @sheet.width and @height_limit == old @height_limit

  // The sheet's history, which end_page's claims are about, is just what went in and came out.
  claim @sheet.rows == old @sheet.rows + rows and @sheet.strips == old @sheet.strips + result
  claim @sheet.ink.top >= old @sheet.ink.top
  claim every strip in result { is_music_beside(strip, border, old @sheet.ink.top) }

  claim every staves: List<Outline> {
    if (old self).keeps_whole(staves) { @keeps_whole(staves) }
  }

  // The only cuts between systems are the layout's, so its claims about left-hand lines cover them.
  claim before Sheet.cut_off(_, cut, _, _, _) { is_proposed(cut) }

  var strips = List<Strip>()
  for row in rows {
    invariant @sheet.ink.top >= old @sheet.ink.top

    @sheet.add_row(row)
    @layout.look_at_row(@sheet.ink, is_page_over: false)
    strips.append(@cut_finished_systems(border))
  }

  strips
}

// Returns the page's remaining strips, from top to bottom. The next row starts a new page.
pub fn Music.end_page(edit self, border: Band) -> List<Strip> {
  claim has_each_pixel_once(old @sheet.strips + result, old @sheet.rows, @sheet.width)
  claim flags_each_tear(old @sheet.strips + result)
  claim has_right_tears_so_far(old @sheet.strips + result, old @sheet.rows, @sheet.width)
  claim every staves: List<Outline> {
    if (old self).keeps_whole(staves) { strips_sharing(staves, old @sheet.strips + result) <= 1 }
  }

  claim every strip in result { is_music_beside(strip, border, old @sheet.ink.top) }
  claim @is_at_top() and @sheet.width == old @sheet.width and @height_limit == old @height_limit

  // What's left is only cut off once the layout has no more cuts.
  claim before Sheet.cut_off(_, cut, _, _, _) {
    is_proposed(cut) or last Layout.next_parting returned none
  }

  // A white row finishes any line that's in the last one.
  @sheet.add_white_row()
  @layout.look_at_row(@sheet.ink, is_page_over: true)
  var strips = @cut_finished_systems(border)
  cut = @sheet.last_cut()
  spec before = @sheet
  prove every staves: List<Outline> {
    if (old self).keeps_whole(staves) { @keeps_whole(staves) }
  }

  pieces =
    cut_off_pieces(edit @sheet, cut, @layout.system, @layout.staff_count, border, @height_limit)
  prove @layout.waiting.is_empty()
  prove every x: Int, y: Int { not @sheet.ink.has(x, y) }
  prove has_each_pixel_once(@sheet.strips, old @sheet.rows, @sheet.width)
  proof staves_after_cut(before, @sheet, cut, pieces)
  prove every staves: List<Outline> {
    if @layout.holds_together(staves) { strips_sharing(staves, pieces) <= 1 }
  }

  prove every staves: List<Outline> {
    if (old self).keeps_whole(staves) { strips_sharing(staves, @sheet.strips) <= 1 }
  }

  strips.append(pieces)
  prove @sheet.strips == old @sheet.strips + strips
  @sheet = Sheet.new(@sheet.width)
  @layout = Layout.new(@sheet.width)
  strips
}

fn Music.cut_finished_systems(edit self, border: Band) -> List<Strip> {
  claim @sheet.strips == old @sheet.strips + result and @sheet.width == old @sheet.width
  claim @sheet.ink.top >= old @sheet.ink.top
  claim every strip in result { is_music_beside(strip, border, old @sheet.ink.top) }
  claim @height_limit == old @height_limit
  claim if old @layout.is_page_over { @layout.waiting.is_empty() }
  claim old @layout.is_page_over or @sheet.rows == old @sheet.rows
  claim every x: Int, y: Int {
    was_scanned(@sheet.rows, @sheet.width, x, y) == was_scanned(old @sheet.rows, @sheet.width, x, y)
  }

  claim every staves: List<Outline> {
    if (old self).keeps_whole(staves) { @keeps_whole(staves) }
  }

  var strips = List<Strip>()
  while @layout.next_parting(@sheet.ink, border) is some(parting) {
    decreases @layout.waiting.size
    invariant @layout.is_page_over == old @layout.is_page_over
    invariant every staves: List<Outline> {
      if (old self).keeps_whole(staves) { @keeps_whole(staves) }
    }

    // It's the sheet's own ink that has no line across the gap.
    prove every staff in parting.system + @layout.system {
      is_loose_across(parting.gap, staff, @sheet.ink)
        and is_loose_under(border, parting.gap, staff, @sheet.ink)
    }

    // The last gap of a tilted page may run off its bottom edge.
    if @layout.is_page_over {
      for _ in @sheet.ink.bottom()..=parting.cut.mask.bottom() { @sheet.add_white_row() }
    }

    // Staves that were held together are either still held, or in this system, or finished.
    prove every staves: List<Outline> {
      count = strips_sharing(staves, @sheet.strips)
      is_held = @layout.holds_together(staves)
        or every staff in staves { parting.system.has(staff) }
      if (old self).keeps_whole(staves) {
        (is_held and count == 0) or (@sheet.is_done_with(staves) and count <= 1)
      }
    }

    spec before = @sheet
    pieces = cut_off_pieces(
      edit @sheet,
      parting.cut,
      parting.system,
      parting.staff_count,
      border,
      @height_limit,
    )
    proof staves_after_cut(before, @sheet, parting.cut, pieces)

    // The pieces have none of the staves that remain.
    prove every staves: List<Outline> {
      if @layout.holds_together(staves) { strips_sharing(staves, pieces) == 0 }
    }

    // And one of them has all that there was of their own.
    prove @sheet.is_done_with(parting.system)
    prove every staves: List<Outline> {
      if every staff in staves { parting.system.has(staff) } {
        @sheet.is_done_with(staves) and strips_sharing(staves, pieces) <= 1
      }
    }

    strips.append(pieces)
  }

  strips
}

proof fn staves_after_cut(before: Sheet, after: Sheet, cut: Cut, pieces: [Strip]) {
  require after.strips == before.strips + pieces and after.rows.size == before.rows.size
  require every x: Int, y: Int {
    copies(pieces, x, y) == Int(before.ink.has(x, y) and cut.has_above(x, y))
      and after.ink.has(x, y) == (before.ink.has(x, y) and not cut.has_above(x, y))
  }

  claim every staves: List<Outline> {
    strips_sharing(staves, after.strips)
      == strips_sharing(staves, before.strips) + strips_sharing(staves, pieces)
  }

  // The pieces have none of the staves that were finished before, or that are below the cut.
  claim every staves: List<Outline> {
    if before.is_done_with(staves) {
      strips_sharing(staves, pieces) == 0 and after.is_done_with(staves)
    }
  }

  claim every staves: List<Outline> {
    if every staff in staves { staff.is_below(cut) } { strips_sharing(staves, pieces) == 0 }
  }

  prove every piece in pieces, pixel: Pixel {
    if piece.picture.has(pixel.x, pixel.y) {
      before.ink.has(pixel.x, pixel.y) and cut.has_above(pixel.x, pixel.y)
    }
  }
}
