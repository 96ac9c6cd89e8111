import random
import /examples/engraver
import /examples/page { Page, Scanner }

// Traces from a point on what's taken to be the middle line.
fn trace_from(page: Page, x: F64, y: F64, space: F64 = 8.0) -> Staff {
  (column, row) = page.pixel_at(x, y)
  trace(page.scan(), page.width, column, Section { middle: F64(row), space, thickness: 1 })
}

test "a staff full of notes is followed from end to end, at any slight tilt" {
  var page = Page.new(70.0, 20.0, Scanner { tilt_degrees: each(-5.0, -1.0, 0.0, 0.3, 5.0) })
  var rng = random.new(each(0..4))
  engraver.staff(edit page, edit rng, 5.0, 65.0, 8.0)

  // The first guess at the size of a space is a little off.
  staff = trace_from(page, 64.0, 10.0, space: 8.25)
  expect staff.is_real(page.scan())
  expect (staff.left - page.pixel_at(5.0, 10.0).0).abs() <= 2
  expect (staff.right() - page.pixel_at(65.0, 10.0).0).abs() <= 2
  for along in 0..70 {
    (x, y) = page.pixel_at(F64(along), 10.0)
    expect (nearest(staff.section(x).middle) - y).abs() <= 1
  }
}

test "a staff is followed across a short break, but not a long one" {
  (size, end) = each((2.0, 55.0), (5.0, 25.0))
  var page = Page.new(60.0, 20.0)
  engraver.lines(edit page, 5.0, 55.0, 8.0)
  page.erase(25.0, 0.0, 25.0 + size, 20.0)
  expect (trace_from(page, 10.0, 10.0).right() - page.pixel_at(end, 10.0).0).abs() <= 1
}

test "a run of ledger lines isn't taken for part of the staff" {
  var page = Page.new(60.0, 24.0)
  engraver.lines(edit page, 5.0, 55.0, 12.0)
  for note in 0..22 {
    engraver.note_head(edit page, 9.0 + 2.0 * F64(note), 12.0, -6.5)
  }

  lines_too_high = each(0..=6)
  staff = trace_from(page, 21.0, 14.0 - F64(lines_too_high))
  expect staff.is_real(page.scan()) == (lines_too_high == 0)
}

test "three lines are too few, and seven are too many" {
  count = each(3, 5, 7, 12)
  var page = Page.new(40.0, 24.0)
  engraver.lines(edit page, 5.0, 35.0, 4.0, count)
  expect trace_from(page, 20.0, 6.0).is_real(page.scan()) == (count == 5)
}
