// Cuts pages that have borders, and checks what has to hold of every one.

import /examples/canvas { Canvas }
import /scorecut { Cutter }
import /src/band { Band }
import /src/strip { Strip }

pub data Outcome { music: List<Strip>, border: Band }

// An A4 page with ten bare staves, whose spaces are 20 pixels.
pub fn ten_staves(is_paired: Bool) -> Canvas {
  var page = Canvas.new(2480, 3508)
  for staff in 0..10 {
    top = 400 + 260 * staff
    for line in 0..5 { page.box(200, top + 20 * line, 2281, top + 20 * line + 3) }
    if is_paired and staff % 2 == 1 { page.box(200, top - 260, 203, top + 83) }
  }

  page
}

// Gives a cutter a page. Returns the strips that came out at each row, and lastly at the page's
// end.
pub fn answers(edit cutter: Cutter, page: Canvas) -> List<List<Strip>> {
  page.ink.rows.map(row => cutter.push_row(row)) + [cutter.end_page()]
}

pub fn strips_of(page: Canvas, reach: Int, height_limit: Int = 0) -> List<Strip> {
  var cutter = Cutter.with_height_limit(page.width, reach, height_limit)
  page.ink.rows.flat_map(row => cutter.push_row(row)) + cutter.end_page()
}

// Cuts a page, and checks that each black pixel is in just one strip, and that the border strips
// are in order, bare, and within the reach.
pub fn cut(page: Canvas, reach: Int = 300) -> Outcome {
  strips = strips_of(page, reach)
  expect pasted(strips, page) == page.ink

  borders = strips.filter(strip => strip.is_border)
  expect borders.map(strip => strip.picture.top).is_sorted()
  for strip in borders {
    expect strip.staff_count == 0
      and not (strip.is_torn_above or strip.is_torn_below or strip.touches_border)
  }

  border = pasted(borders, page)
  for y in reach..page.height - reach {
    for x in reach..page.width - reach { expect not border.is_black(x, y) }
  }

  Outcome { music: strips.filter(strip => not strip.is_border), border }
}

// Puts strips back on a blank page, and checks that they share no pixel.
pub fn pasted(strips: [Strip], page: Canvas) -> Band {
  var ink = Band.blank(page.width, 0, page.height)
  for strip in strips {
    picture = strip.picture
    for at, byte in picture.pixels {
      edit pixels =
        ink.rows[picture.top + at / picture.row_size][picture.left / 8 + at % picture.row_size]
      expect (pixels & byte) == 0
      pixels |= byte
    }
  }

  ink
}

pub fn Outcome.summary(self) -> Text { describe(@music) }

// Describes music strips by their staff counts, with ~ at each torn edge, and b if they
// touch border.
pub fn describe(music: [Strip]) -> Text {
  music
    .map(strip => {
      (above, below) =
        (if strip.is_torn_above { "~" } else { "" }, if strip.is_torn_below { "~" } else { "" })
      contact = if strip.touches_border { "b" } else { "" }
      "{above}{strip.staff_count}{contact}{below}"
    })
    .join(" ")
}
