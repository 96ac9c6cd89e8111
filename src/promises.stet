// Shows that what the music and the border each promise adds up to the promises about a whole page.

import ./band { Pixel }
import ./border { Border }
import ./rules {
  are_touching, border_in, copies, flags_just_contacts, flags_only_tears, has_each_pixel_once,
  has_right_tears_so_far, is_music_beside, keeps_to_reach, music_in,
}
import ./sheet { Sheet }
import ./strip { Strip }

// Each strip is flagged just if it touches a pixel that's been set aside.
pub spec fn has_right_contacts(music: [Strip], border: Border) -> Bool {
  opaque

  every strip in music {
    not strip.is_border and strip.touches_border == touches_aside(strip, border)
  }
}

spec fn touches_aside(strip: Strip, border: Border) -> Bool {
  any pixel: Pixel {
    strip.picture.touches(pixel.x, pixel.y) and border.has(pixel.x, pixel.y)
  }
}

// Rows that are judged later can't touch the strips that have been cut.
pub proof fn contacts_outlast_rows(sheet: Sheet, before: Border, after: Border, rows: [List<u8>]) {
  require has_right_contacts(sheet.strips, before) and after.follows(before, rows)
  require sheet.rows.size == before.music_rows.size

  claim has_right_contacts(sheet.strips, after)

  prove every strip in sheet.strips { touches_aside(strip, before) == touches_aside(strip, after) }
}

// New strips were flagged by the border that's kept, which is all that they could touch.
pub proof fn contacts_of_more(earlier: [Strip], strips: [Strip], border: Border, top: Int) {
  require has_right_contacts(earlier, border) and border.kept_from < top
  require every strip in strips { is_music_beside(strip, border.ink, top) }

  claim has_right_contacts(earlier + strips, border)
  claim every strip in strips { not strip.is_border }
}

pub proof fn contacts_outlast_strips(music: [Strip], before: Border, after: Border) {
  require has_right_contacts(music, before) and after.matches(before)

  claim has_right_contacts(music, after)
}

pub proof fn kinds_of_more(earlier: [Strip], music: [Strip], borders: [Strip]) {
  require every strip in music { not strip.is_border }
  require every strip in borders { strip.is_border }

  claim music_in(earlier + (music + borders)) == music_in(earlier) + music
  claim border_in(earlier + (music + borders)) == border_in(earlier) + borders
}

// Once both have handed out all their ink, the page's strips keep every promise.
pub proof fn whole_page(page: [Strip], border: Border) {
  spec width = border.finder.width

  require border_in(page) == border.strips and border.music_rows.size == border.rows.size
  require every x: Int, y: Int { not border.is_waiting(x, y) }
  require has_each_pixel_once(music_in(page), border.music_rows, width)
  require has_right_contacts(music_in(page), border)

  claim has_each_pixel_once(page, border.rows, width)
  claim keeps_to_reach(page, width, border.rows.size, border.finder.reach)
  claim flags_just_contacts(page)

  prove every x: Int, y: Int {
    copies(page, x, y) == copies(music_in(page), x, y) + copies(border_in(page), x, y)
  } by {
    copies_of_kinds(page, x, y)
  }

  prove every strip in music_in(page) {
    strip.touches_border == any other in border.strips { are_touching(strip, other) }
  } by {
    touches_strips(strip, border)
  }
}

proof fn touches_strips(strip: Strip, border: Border) {
  require every x: Int, y: Int { not border.is_waiting(x, y) }

  claim touches_aside(strip, border) == any other in border.strips { are_touching(strip, other) }

  prove every pixel: Pixel {
    border.has(pixel.x, pixel.y)
      == any other in border.strips { other.picture.has(pixel.x, pixel.y) }
  }
}

proof fn copies_of_kinds(strips: [Strip], x: Int, y: Int) {
  claim copies(strips, x, y) == copies(music_in(strips), x, y) + copies(border_in(strips), x, y)

  if strips.size > 0 { copies_of_kinds(strips[..strips.size - 1], x, y) }
}

// Ink that's neither a strip's own nor an earlier one's ends up in a later one.
pub proof fn tears_of_page(music: [Strip], rows: [List<u8>], width: Int) {
  require has_each_pixel_once(music, rows, width) and has_right_tears_so_far(music, rows, width)

  claim flags_only_tears(music)

  prove every at in 0..music.size, x: Int, y: Int {
    if copies(music, x, y) > 0
        and copies(music[..at], x, y) == 0
        and not music[at].picture.has(x, y) {
      any later in at + 1..music.size { music[later].picture.has(x, y) }
    }
  }
}
