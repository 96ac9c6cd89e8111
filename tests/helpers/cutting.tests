// Cuts pages, and checks what has to hold of every one.

import ./strips { borders_of, music_of }
import /examples/canvas { Canvas }
import /examples/page { Page, anybody, nobody }
import /scorecut { Cutter }
import /src/band { Band }
import /src/strip { Strip }

// Gives a cutter a page. Returns the strips that came out at each row, and lastly at the page's
// end.
pub fn answers(edit cutter: Cutter, page: Canvas) -> List<List<Strip>> {
  page.ink.rows.map(row => cutter.push_row(row)) + [cutter.end_page()]
}

// Gives a cutter a page, and checks that each black pixel is in just one strip.
pub fn cut_with(edit cutter: Cutter, page: Canvas) -> List<Strip> {
  strips = answers(edit cutter, page).flat_map(answer => answer)
  expect pasted(strips, page) == page.ink
  strips
}

// The same, with a new cutter.
pub fn strips_of(page: Canvas, reach: Int = 0, height_limit: Int = 0) -> List<Strip> {
  var cutter = Cutter.with_height_limit(page.width, reach, height_limit)
  cut_with(edit cutter, page)
}

// Puts strips back on a blank page, and checks that they share no pixel.
fn pasted(strips: [Strip], page: Canvas) -> Band {
  var ink = Band.blank(page.width, 0, page.height)
  for strip in strips {
    picture = strip.picture
    for at, byte in picture.pixels {
      edit pixels =
        ink.rows[picture.top + at / picture.row_size][picture.left / 8 + at % picture.row_size]
      expect (pixels & byte) == 0
      pixels |= byte
    }
  }

  ink
}

pub data Outcome { music: List<Strip>, border: Band }

// Cuts a page, and also checks that the border strips are in order, bare, and within the reach.
pub fn cut_bordered(page: Canvas, reach: Int = 300) -> Outcome {
  strips = strips_of(page, reach)
  borders = borders_of(strips)
  expect borders.map(strip => strip.picture.top).is_sorted()
  for strip in borders {
    expect strip.staff_count == 0
      and not (strip.is_torn_above or strip.is_torn_below or strip.touches_border)
  }

  border = pasted(borders, page)
  for y in reach..page.height - reach {
    for x in reach..page.width - reach { expect not border.is_black(x, y) }
  }

  Outcome { music: music_of(strips), border }
}

// Cuts an engraved page, and also checks that each black pixel is in its own system's strip.
pub fn cut_by_system(page: Page) -> List<Strip> {
  strips = strips_of(Canvas.of(page))
  for y in 0..page.height {
    for x in 0..page.width {
      owner = page.owner(x, y)
      expect strips.count(strip => strip.picture.is_black(x, y)) == Int(owner != nobody)
      if owner != nobody and owner != anybody {
        expect (x, y, strips.find_where(strip => strip.picture.is_black(x, y))) == (x, y, owner - 1)
      }
    }
  }

  strips
}
