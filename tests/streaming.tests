// Long scans, whose strips have to come out in order while the rows are still arriving.

import random
import ./helpers/cutting { cut_by_system }
import ./helpers/strips { describe }
import /examples/engraver { left_line, lines, staff, words }
import /examples/page { Page, Scanner }
import /scorecut { Cutter }

const pixels_per_space = 6

// There's a system at every multiple of this many spaces. The odd ones have two staves.
const pitch = 30
const system_count = 24

fn long_scan(tilt_degrees: F64, has_border: Bool) -> Page {
  // The paper turns about its center, so a long one needs room at the sides.
  height = F64(pitch * (system_count + 1))
  left = 8.0 + height / 2.0 * tilt_degrees.to_radians().abs()
  scanner = Scanner { pixels_per_space: F64(pixels_per_space), tilt_degrees }
  var page = Page.new(2.0 * left + 40.0, height, scanner), rng = random.new(1)
  for system in 1..=system_count {
    top = F64(system * pitch)
    staff(edit page, edit rng, left, left + 40.0, top)
    if system % 2 == 0 {
      words(edit page, edit rng, left + 5.0, left + 40.0, top + 8.5)
    } else {
      staff(edit page, edit rng, left, left + 40.0, top + 10.0)
      left_line(edit page, left, top, top + 10.0)
    }
  }

  if has_border { page.box(0.0, 0.0, 1.0, height) }
  page.spoil(edit rng, dust: 0.0001, holes: 0.01)
  page
}

test "on a long scan, each strip comes out in its turn, and few rows are held" {
  page = long_scan(tilt_degrees: each(-4.0, 0.0, 1.5), has_border: each(false, true))
  middle = F64(page.width / pixels_per_space) / 2.0
  var cutter = Cutter.new(page.width), system = 0
  for y, row in page.scan().rows {
    for strip in cutter.push_row(row) {
      system += 1
      expect strip.staff_count == 1 + system % 2

      // It has its own system's top line, and not the next one's.
      (own, next) = (F64(system * pitch), F64((system + 1) * pitch))
      (top, bottom) = (strip.picture.top, strip.picture.top + strip.picture.height)
      expect top <= page.pixel_at(middle, own).1 and bottom < page.pixel_at(middle, next).1

      // It's out within 6 spaces of the bottom of the next system's first staff.
      expect y <= page.pixel_at(middle, next + 4.0 + 6.0).1
    }

    // At most, that's from the system before to the point where this one's strip is due.
    expect cutter.music.sheet.ink.rows.size <= (2 * pitch + 10) * pixels_per_space
  }

  expect system == system_count - 1 and cutter.end_page().size == 1
  expect cutter.music.sheet.ink.rows.is_empty()
}

test "strips are in order on a page that's so wide and tilted that staves arrive out of order" {
  var rng = random.new(each(0..12))
  scanner = Scanner { pixels_per_space: 5.0, tilt_degrees: each(-4.0, 4.0) }
  var page = Page.new(400.0, 100.0, scanner)
  for system in 1..=6 {
    (left, right) = [(8.0, 40.0), (360.0, 392.0), (8.0, 392.0)][rng.below(3)]
    page.pen = u8(system)
    lines(edit page, left, right, 13.0 + 10.0 * F64(system))
  }

  expect describe(cut_by_system(page)) == "1 1 1 1 1 1"
}
