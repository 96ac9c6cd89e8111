// Draws made-up scans, for the tests and the sample. Each pixel records which system it belongs to.
//
// Positions and sizes are in staff spaces on the upright paper, so one drawing can be scanned at
// any resolution and tilt.

import random
import /src/band { Band, flip, row_size }

// A pixel's owner is the number of its system, counting from 1, or else one of these.
pub const nobody: u8 = 0     // The pixel is white.
pub const anybody: u8 = 255  // It's ink that may go in any strip.

pub data Scanner { pixels_per_space: F64 = 8.0, tilt_degrees: F64 = 0.0 }

pub type Side = left | right

pub type Page {
  pub readonly width: Size,
  pub readonly height: Size,

  // The owner of what's drawn next.
  pub pen: u8,

  scale: F64,
  sine: F64,
  cosine: F64,
  owners: List<u8>,
}

pub fn Page.new(
  width_in_spaces: F64,
  height_in_spaces: F64,
  scanner: Scanner = Scanner {},
) -> Page {
  scale = scanner.pixels_per_space
  width = whole(width_in_spaces * scale)
  height = whole(height_in_spaces * scale)
  angle = scanner.tilt_degrees.to_radians()
  owners = List.filled(width * height, nobody)
  Page { width, height, pen: 1, scale, sine: angle.sin(), cosine: angle.cos(), owners }
}

fn whole(number: F64) -> Int {
  number.floor().to_int() else panic("a position isn't finite")
}

pub fn Page.owner(self, x: Int, y: Int) -> u8 { @owners[y * @width + x] }

// Returns where a point of the paper is in the scan. The paper turns about its center.
pub fn Page.pixel_at(self, x: F64, y: F64) -> (Int, Int) {
  (center_x, center_y) = (F64(@width) / 2.0, F64(@height) / 2.0)
  (dx, dy) = (x * @scale - center_x, y * @scale - center_y)
  (whole(center_x + dx * @cosine - dy * @sine), whole(center_y + dx * @sine + dy * @cosine))
}

fn Page.point_at(self, x: Int, y: Int) -> (F64, F64) {
  (center_x, center_y) = (F64(@width) / 2.0, F64(@height) / 2.0)
  (dx, dy) = (F64(x) + 0.5 - center_x, F64(y) + 0.5 - center_y)
  ((center_x + dx * @cosine + dy * @sine) / @scale, (center_y - dx * @sine + dy * @cosine) / @scale)
}

// Paints the points of a rectangle for which `is_inside` is true.
fn Page.paint(
  edit self,
  left: F64,
  top: F64,
  right: F64,
  bottom: F64,
  is_inside: fn(F64, F64) -> Bool,
) {
  (a, b) = (@pixel_at(left, top), @pixel_at(right, top))
  (c, d) = (@pixel_at(left, bottom), @pixel_at(right, bottom))
  for row in max(min(a.1, b.1), 0)..min(max(c.1, d.1) + 1, @height) {
    for column in max(min(a.0, c.0), 0)..min(max(b.0, d.0) + 1, @width) {
      (x, y) = @point_at(column, row)
      if left <= x < right and top <= y < bottom and is_inside(x, y) {
        @owners[row * @width + column] = @pen
      }
    }
  }
}

pub fn Page.box(edit self, left: F64, top: F64, right: F64, bottom: F64) {
  @paint(left, top, right, bottom, (_, _) => true)
}

pub fn Page.erase(edit self, left: F64, top: F64, right: F64, bottom: F64) {
  pen = replace(edit @pen, nobody)
  @box(left, top, right, bottom)
  @pen = pen
}

// `hole` is the size of the white middle, as a share of the whole.
pub fn Page.oval(edit self, x: F64, y: F64, width: F64, height: F64, hole: F64 = 0.0) {
  (half_width, half_height) = (width / 2.0, height / 2.0)
  @paint(x - half_width, y - half_height, x + half_width, y + half_height, (at_x, at_y) => {
    hole * hole <= ((at_x - x) / half_width).powi(2) + ((at_y - y) / half_height).powi(2) <= 1.0
  })
}

// Draws straight lines from each point to the next, at least a pixel thick.
pub fn Page.stroke(edit self, points: [(F64, F64)], thickness: F64 = 0.14) {
  radius = max(thickness, 1.05 / @scale) / 2.0
  for at in 1..points.size {
    ((x0, y0), (x1, y1)) = (points[at - 1], points[at])
    (dx, dy) = (x1 - x0, y1 - y0)
    (left, right) = (min(x0, x1) - radius, max(x0, x1) + radius)
    @paint(left, min(y0, y1) - radius, right, max(y0, y1) + radius, (x, y) => {
      along = (((x - x0) * dx + (y - y0) * dy) / (dx * dx + dy * dy)).clamp(0.0, 1.0)
      (x - x0 - along * dx).powi(2) + (y - y0 - along * dy).powi(2) <= radius * radius
    })
  }
}

// Bends the paper as a binding does. Within `reach` of one side it curves up, by `rise` at the very
// edge, or down if that's negative.
pub fn Page.curl(edit self, side: Side, reach: F64, rise: F64) {
  flat = copy @owners
  for x in 0..@width {
    distance = F64(if side is :left { x } else { @width - 1 - x }) / @scale
    shift = whole(rise * @scale * max(1.0 - distance / reach, 0.0).powi(2) + 0.5)
    for y in 0..@height {
      from = y + shift
      @owners[y * @width + x] = if 0 <= from < @height { flat[from * @width + x] } else { nobody }
    }
  }
}

// Adds specks of dust and holes in the ink. Each share is of all the pixels.
pub fn Page.spoil(edit self, edit rng: random.Rng, dust: F64, holes: F64) {
  size = @owners.size
  for _ in 0..whole(holes * F64(size)) { @owners[rng.below(size)] = nobody }
  for _ in 0..whole(dust * F64(size)) {
    edit owner = @owners[rng.below(size)]
    if owner == nobody { owner = anybody }
  }
}

// Tries to add some specks of up to 3 by 3 pixels, and leaves out any that would touch other ink.
pub fn Page.scatter_specks(edit self, edit rng: random.Rng, count: Int) {
  for _ in 0..count {
    (width, height) = (rng.between(1, 3), rng.between(1, 3))
    (left, top) = (rng.between(1, @width - width - 1), rng.between(1, @height - height - 1))
    starts = List.filled_by(height + 2, row => (top - 1 + row) * @width + left - 1)
    if starts.any(at => @owners[at..at + width + 2].any(owner => owner != nobody)) { continue }
    for start in starts[1..height + 1] {
      for at in start + 1..=start + width { @owners[at] = anybody }
    }
  }
}

// Tints the paper with one of the four palest grays of an 8 by 8 ordered dither.
pub fn Page.tint(edit self, edit rng: random.Rng, gray: Int) {
  (first_x, first_y) = (rng.below(8), rng.below(8))
  for (across, down) in [(0, 0), (4, 4), (4, 0), (0, 4)][..gray] {
    for y in (first_y + down) % 8..@height by 8 {
      for x in (first_x + across) % 8..@width by 8 {
        edit owner = @owners[y * @width + x]
        if owner == nobody { owner = anybody }
      }
    }
  }
}

pub fn Page.scan(self) -> Band {
  rows = List.filled_by(@height, y => {
    var row = List.filled(row_size(@width), u8(0))
    for x in 0..@width {
      if @owner(x, y) != nobody { flip(edit row, x) }
    }

    row
  })

  Band { rows }
}
