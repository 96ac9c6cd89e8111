// Draws made-up scans in whole pixels, for tests that need exact rows and columns. page.stet draws
// in staff spaces instead.

import math { tau }
import random { Rng }
import ./page { Page }
import /src/band { Band, flip, is_black_at }
import /src/rim { Side }

pub type Canvas { pub readonly width: Size, pub readonly height: Size, pub readonly ink: Band }

pub fn Canvas.new(width: Size, height: Size) -> Canvas {
  Canvas { width, height, ink: Band.blank(width, 0, height) }
}

pub fn Canvas.of(page: Page) -> Canvas {
  Canvas { width: page.width, height: page.height, ink: page.scan() }
}

// Paints the columns from `left` up to `right`, in the rows from `top` up to `bottom`.
pub fn Canvas.box(edit self, left: Int, top: Int, right: Int, bottom: Int, is_black: Bool = true) {
  for y in max(top, 0)..min(bottom, @height) {
    edit row = @ink.rows[y]
    for x in max(left, 0)..min(right, @width) {
      if is_black_at(row, x) != is_black { flip(edit row, x) }
    }
  }
}

// The same, for a box that's measured along one side of the page and in from it.
pub fn Canvas.box_at(
  edit self,
  side: Side,
  along: (Int, Int),
  depths: (Int, Int),
  is_black: Bool = true,
) {
  ((start, end), (outer, inner)) = (along, depths)
  match side {
    :left => @box(outer, start, inner, end, is_black)
    :right => @box(@width - inner, start, @width - outer, end, is_black)
    :top => @box(start, outer, end, inner, is_black)
    :bottom => @box(start, @height - inner, end, @height - outer, is_black)
  }
}

pub fn Canvas.length_of(self, side: Side) -> Size {
  if side is :left | :right { @height } else { @width }
}

pub fn Canvas.frame(edit self, thickness: Int) {
  for side in Side.all { @box_at(side, (0, @length_of(side)), (0, thickness)) }
}

// Draws a shadow whose depth waves by 12 pixels either way. Each row sticks out by up to 4 more,
// specks lie up to 8 out, and pinholes of up to 2 by 2 cover about one part in 200 of it.
pub fn Canvas.shadow(edit self, edit rng: Rng, side: Side, mean_depth: Int, period: F64) {
  (length, phase) = (@length_of(side), rng.float())
  depths = List.filled_by(length, at => {
    mean_depth + (12.0 * (tau * (phase + F64(at) / period)).sin()).round().to_int_clamped(-12, 12)
  })

  for at, depth in depths {
    @box_at(side, (at, at + 1), (0, depth + rng.between(0, 4)))
    speck = depth + rng.between(5, 7)
    if rng.chance(0.2) { @box_at(side, (at, at + 1), (speck, speck + 1)) }
  }

  for _ in 0..length * mean_depth / 450 {
    at = rng.below(length)
    depth = rng.below(depths[at])
    @box_at(side, (at, at + rng.between(1, 2)), (depth, depth + rng.between(1, 2)), is_black: false)
  }
}

// Adds the ink of another canvas.
pub fn Canvas.add(edit self, other: Canvas) { @ink.add(other.ink) }
