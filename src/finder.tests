import random
import ./speck { newly_judged }
import /examples/engraver
import /examples/page { Page, Scanner }
import /examples/sample { sample_page }
import /tests/helpers/chance { random_scanner }

fn find_all(page: Page) -> List<Staff> {
  var finder = Finder.new(page.width), ink = Band {}, staves = List<Staff>()
  for row in page.scan().rows {
    ink.rows.push(row)
    staves.append(finder.look_at_rows(ink, newly_judged(ink, false), is_page_over: false))
  }

  expect finder.clues.is_empty()
  staves
}

test "each staff of the sample page is found once" {
  (pixels_per_space, tilt_degrees) = each((5.0, 1.0), (6.3, -4.0), (8.0, 0.0), (10.4, 4.0))
  var page = sample_page(Scanner { pixels_per_space, tilt_degrees }), rng = random.new(1)
  page.spoil(edit rng, dust: 0.001, holes: 0.03)

  staves = find_all(page)
  expect staves.size == 8
  for at, top in [25.0, 38.0, 49.0, 70.0, 81.0, 99.0, 114.0, 133.0] {
    (x, y) = page.pixel_at(50.0, top + 2.0)
    expect (staves[at].section(x).middle - F64(y)).abs() <= 1.5
  }
}

test "staves of different sizes are found on one page" {
  var page = Page.new(50.0, 30.0)
  engraver.lines(edit page, 5.0, 45.0, 3.0)
  for line in 0..5 {
    engraver.lines(edit page, 5.0, 45.0, 12.0 + 2.0 * F64(line), 1)
  }

  expect find_all(page).map(staff => staff.space().round()) == [8.0, 16.0]
}

test "a staff is found under a run of ledger lines that touch" {
  var page = Page.new(60.0, 30.0)
  engraver.lines(edit page, 5.0, 55.0, 12.0)
  pitch = each(-6.5, 10.5)
  for note in 0..22 {
    engraver.note_head(edit page, 12.0 + 1.8 * F64(note), 12.0, pitch)
  }

  expect find_all(page).map(staff => (staff.section(200).middle / 8.0).round()) == [14.0]
}

test "rows of text aren't staves" {
  var page = Page.new(60.0, 60.0), rng = random.new(1)
  size = each(0.5, 0.8, 1.5)
  for line in 0..12 {
    engraver.words(edit page, edit rng, 3.0, 57.0, 4.0 + 2.2 * size * F64(line), size)
  }

  expect find_all(page).is_empty()
}

test "five specks in the margin don't make five whole staves into the lines of a huge one" {
  var page = Page.new(120.0, 90.0)
  for staff in 0..5 {
    top = 4.0 + 10.0 * F64(staff)
    engraver.lines(edit page, 5.0, 115.0, top)
    page.box(2.9, top + 2.0, 3.2, top + 2.2)
  }

  expect find_all(page).map(staff => staff.space().round()) == [8.0, 8.0, 8.0, 8.0, 8.0]
}

test "a badly measured clue doesn't hide the staff that it's on" {
  // With this seed, the fifth staff's first clue has spaces of 12.4 pixels, and not 14.
  var rng = random.new(1627)
  scanner = random_scanner(edit rng, spaces: (6.0, 22.0))
  (dust, holes) = (rng.float().powi(3) * 0.003, rng.float().powi(2) * 0.08)
  var page = sample_page(scanner, 1627)
  page.spoil(edit rng, dust, holes)
  expect find_all(page).size == 8
}

test "the shortest and the smallest staves are found" {
  (pixels_per_space, length, count) =
    each((8.0, 10.5, 1), (8.0, 9.5, 0), (4.6, 30.0, 1), (4.0, 30.0, 0))
  var page = Page.new(40.0, 16.0, Scanner { pixels_per_space })
  engraver.lines(edit page, 5.0, 5.0 + length, 4.05)
  expect find_all(page).size == count
}
