// The sample page, from top to bottom.

import random
import ./helpers/cutting { cut_by_system, cut_with }
import ./helpers/strips { describe }
import /examples/canvas { Canvas }
import /examples/page { Scanner }
import /examples/sample { sample_page }
import /scorecut { Cutter }

test "the sample page is cut into its systems at any slight tilt" {
  page = sample_page(Scanner { tilt_degrees: each(-4.0, -0.7, 0.0, 2.0, 4.0) }, seed: each(1, 2))
  expect describe(cut_by_system(page)) == "3 2 1 1~ ~1"
}

test "the sample page is cut into its systems at any resolution, despite dust and wear" {
  var page = sample_page(Scanner { pixels_per_space: each(10.4, 13.8, 20.7), tilt_degrees: 1.0 })
  var rng = random.new(1)
  page.spoil(edit rng, dust: 0.00005, holes: 0.01)
  expect describe(cut_by_system(page)) == "3 2 1 1~ ~1"
}

test "a strip comes out soon after the next system's first staff has been scanned" {
  page = sample_page(Scanner {})
  var cutter = Cutter.new(page.width), spaces_scanned = List<Int>()
  for y, row in page.scan().rows {
    for _ in cutter.push_row(row) { spaces_scanned.push((y + 4) / 8) }
  }

  // Those staves end 74, 103, 118 and 137 spaces down the page.
  expect spaces_scanned == [77, 106, 121, 140]
  expect cutter.end_page().size == 1
}

test "a page is cut the same way after another one" {
  page = Canvas.of(sample_page(Scanner { tilt_degrees: 2.0 }))
  var cutter = Cutter.new(960)
  pages = List.filled_by(2, _ => cut_with(edit cutter, page))
  expect pages[0].size == 5 and pages[0] == pages[1]
}
