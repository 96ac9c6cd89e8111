// A page with a little of everything, which is the shape of A4 paper.

import random
import ./engraver { hairpin, left_line, note_head, staff, words }
import ./page { Page, Scanner, anybody }

// It has five systems. The only ink that runs from one to another is a pencil mark between the last
// two.
pub fn sample_page(scanner: Scanner, seed: Int = 1) -> Page {
  var page = Page.new(120.0, 170.0, scanner), rng = random.new(seed)
  (left, right) = (9.0, 111.0)

  // A title, and a song with its piano part.
  words(edit page, edit rng, 35.0, 85.0, 14.0, size: 3.0)
  for top in [25.0, 38.0, 49.0] { staff(edit page, edit rng, left + 8.0, right, top) }
  left_line(edit page, left + 8.0, 25.0, 49.0)
  words(edit page, edit rng, 7.0, 15.0, 27.5)
  words(edit page, edit rng, 22.0, 108.0, 34.0)
  hairpin(edit page, 40.0, 60.0, 57.0)

  // A piano alone, with a tempo mark.
  page.pen = 2
  words(edit page, edit rng, 12.0, 28.0, 66.5, size: 1.3)
  for top in [70.0, 81.0] { staff(edit page, edit rng, left, right, top) }
  left_line(edit page, left, 70.0, 81.0)

  // Two lines whose notes reach past each other, so that no straight cut can part them.
  page.pen = 3
  staff(edit page, edit rng, left, right, 99.0)
  note_head(edit page, 14.0, 99.0, 10.0)
  page.stroke([(14.6, 109.0), (14.6, 101.0)])
  hairpin(edit page, 60.0, 80.0, 106.5)

  page.pen = 4
  staff(edit page, edit rng, left, right, 114.0)
  note_head(edit page, 108.0, 114.0, -7.0)
  page.stroke([(107.4, 107.0), (107.4, 116.0)])
  words(edit page, edit rng, 20.0, 60.0, 123.0)

  // A short last line, and a footer.
  page.pen = 5
  staff(edit page, edit rng, left, 85.0, 133.0)
  words(edit page, edit rng, 45.0, 75.0, 160.0)

  page.pen = anybody
  page.stroke([(78.0, 116.0), (74.0, 123.0), (75.0, 128.0), (71.0, 135.0)], 0.3)
  page
}
