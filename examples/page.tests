test "a drawing is scanned at the scanner's resolution and tilt" {
  var page = Page.new(20.0, 20.0, Scanner { pixels_per_space: 10.0, tilt_degrees: 45.0 })
  page.pen = 3
  page.stroke([(5.0, 10.0), (15.0, 10.0)], 0.3)

  expect page.pixel_at(15.0, 10.0) == (135, 135)
  expect page.owner(130, 130) == 3 and page.owner(130, 100) == nobody
  expect page.scan().is_black(130, 130) and not page.scan().is_black(130, 100)
}
