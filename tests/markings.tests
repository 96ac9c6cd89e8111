// Markings in a gap, which stay with their own system.

import random
import ./helpers/cutting { cut_by_system }
import ./helpers/engraved_pages { draw_staves, tilted_page }
import ./helpers/strips { describe }
import /examples/engraver { lines, note_head, words }

test "a bar number and a rehearsal mark in the margin don't join two systems" {
  var page = tilted_page(32.0), rng = random.new(1)
  draw_staves(edit page, [6.0, 19.0], [1, 2])
  words(edit page, edit rng, 9.0, 11.5, 18.3)
  page.stroke([(8.0, 14.0), (10.5, 14.0), (10.5, 16.4), (8.0, 16.4), (8.0, 14.0)])
  expect describe(cut_by_system(page)) == "1 1"
}

test "a line of lyrics stays with its staff, though a note from below comes closer" {
  var page = tilted_page(36.0), rng = random.new(1)
  lines(edit page, 10.0, 70.0, 6.0)
  words(edit page, edit rng, 12.0, 68.0, 13.3)
  page.pen = 2
  lines(edit page, 10.0, 70.0, 19.0)
  note_head(edit page, 40.0, 19.0, -3.5)
  page.stroke([(39.4, 15.5), (39.4, 21.0)])
  expect describe(cut_by_system(page)) == "1 1"
}

test "a pencil mark that's attached to one system goes with it, however far it reaches" {
  var page = tilted_page(36.0)
  lines(edit page, 10.0, 70.0, 6.0)
  page.stroke([(30.0, 8.0), (30.0, 20.5), (45.0, 20.5), (45.0, 17.0)], 0.3)
  page.pen = 2
  lines(edit page, 10.0, 70.0, 22.0)
  page.stroke([(50.0, 24.0), (50.0, 13.0), (37.0, 13.0), (37.0, 18.0)], 0.3)
  expect describe(cut_by_system(page)) == "1 1"
}
