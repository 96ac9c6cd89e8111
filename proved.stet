// The promises about a whole page, proved of the calls that a host makes.

import ./scorecut { Cutter }
import ./src/outline { Outline }
import ./src/rules {
  flags_each_tear, flags_just_contacts, flags_only_tears, has_each_pixel_once, keeps_to_reach,
  music_in, strips_sharing,
}
import ./src/strip { Strip }

// The cutter may be new, or may have just ended another page.
pub fn cut_page(edit cutter: Cutter, rows: [List<u8>]) -> List<Strip> {
  proved require cutter.is_at_top()

  spec width = (old cutter).width()

  claim fails == rows.any(row => row.size != width.ceil_div(8))
  claim if succeeds {
    has_each_pixel_once(result, rows, width)
      and keeps_to_reach(result, width, rows.size, (old cutter).reach())
      and flags_each_tear(music_in(result))
      and flags_only_tears(music_in(result))
      and flags_just_contacts(result)
  }

  var strips = List<Strip>()
  for y, row in rows {
    invariant cutter.border.rows == rows[..y] and cutter.strips == strips

    strips.append(cutter.push_row(row))
  }

  strips + cutter.end_page()
}

// Whatever rows follow, no two music strips share a staff that's been found, or staves that have
// been put in one system.
pub fn finish_page(edit cutter: Cutter, rows: [List<u8>]) -> List<Strip> {
  claim every staves: List<Outline> {
    is_uncut = strips_sharing(staves, music_in(old cutter.strips)) == 0
    if succeeds and is_uncut and (old cutter).music.layout.holds_together(staves) {
      strips_sharing(staves, music_in(result)) <= 1
    }
  }

  var strips = List<Strip>()
  for row in rows {
    invariant cutter.strips == old cutter.strips + strips
    invariant every staves: List<Outline> {
      if (old cutter).music.keeps_whole(staves) { cutter.music.keeps_whole(staves) }
    }

    strips.append(cutter.push_row(row))
  }

  strips + cutter.end_page()
}
