// Draws made-up music. A staff's position is that of its top line.

import random { Rng }
import ./page { Page }

pub fn lines(edit page: Page, left: F64, right: F64, top: F64, count: Int = 5) {
  for line in 0..count {
    page.stroke([(left, top + F64(line)), (right, top + F64(line))])
  }
}

// Draws the line that joins a system's staves, from the first one's top to the last one's bottom.
pub fn left_line(edit page: Page, left: F64, first_top: F64, last_top: F64) {
  page.stroke([(left, first_top), (left, last_top + 4.0)], 0.18)
}

// Draws a bracket just outside a system's left end, with a hook at its top and its bottom.
pub fn bracket(edit page: Page, left: F64, first_top: F64, last_top: F64) {
  (x, top, bottom) = (left - 0.8, first_top - 0.3, last_top + 4.3)
  page.stroke([(x, top), (x, bottom)], 0.5)
  page.stroke([(x, top), (x + 1.0, top - 0.2), (x + 1.8, top - 0.9)], 0.2)
  page.stroke([(x, bottom), (x + 1.0, bottom + 0.2), (x + 1.8, bottom + 0.9)], 0.2)
}

// Draws a brace just outside a system's left end. It's thinnest at its tips and its middle.
pub fn brace(edit page: Page, left: F64, first_top: F64, last_top: F64) {
  (middle, reach) = ((first_top + last_top + 4.0) / 2.0, (last_top + 4.0 - first_top) / 2.0)

  // Each point has its distance from the staves, and its share of the way from the middle to a tip.
  shape = [(2.0, 0.0), (1.2, 0.08), (0.8, 0.3), (1.4, 0.7), (1.0, 0.92), (0.3, 1.0)]
  for to_tip in [-reach, reach] {
    points = shape.map(((out, along)) => (left - out, middle + to_tip * along))
    for at, thickness in [0.1, 0.4, 0.5, 0.3, 0.1] { page.stroke(points[at..at + 2], thickness) }
  }
}

// Draws a staff that's full of notes. They have at most two ledger lines, and everything stays
// within 3 spaces of the staff.
pub fn staff(edit page: Page, edit rng: Rng, left: F64, right: F64, top: F64) {
  lines(edit page, left, right, top)
  clef(edit page, left + 2.2, top)
  page.stroke([(right, top), (right, top + 4.0)], 0.18)

  var x = left + 6.0
  while x + 9.0 < right {
    beamed_notes(edit page, edit rng, x, top)
    x += 9.0
    if rng.chance(0.4) {
      page.stroke([(x - 0.5, top), (x - 0.5, top + 4.0)], 0.18)
      x += 1.5
    }
  }
}

fn clef(edit page: Page, x: F64, top: F64) {
  page.oval(x, top + 2.9, 2.6, 2.2, hole: 0.75)
  page.oval(x + 0.2, top - 0.2, 1.2, 2.4, hole: 0.65)
  page.stroke([(x - 0.2, top - 0.6), (x + 0.4, top + 5.0), (x - 0.5, top + 5.4)], 0.2)
}

// A pitch is the distance below the top line.
pub fn note_head(edit page: Page, x: F64, top: F64, pitch: F64) {
  page.oval(x, top + pitch, 1.3, 1.05)
  for ledger in -8..13 {
    level = F64(ledger)
    if pitch <= level < 0.0 or 4.0 < level <= pitch {
      lines(edit page, x - 0.9, x + 0.9, top + level, 1)
    }
  }
}

// Draws four notes under one or two beams, often with a slur.
fn beamed_notes(edit page: Page, edit rng: Rng, left: F64, top: F64) {
  middle = F64(rng.between(-2, 10)) / 2.0
  toward_beam = if middle < 2.0 { 1.0 } else { -1.0 }
  (beam, rise) = (top + middle + 3.3 * toward_beam, (rng.float() - 0.5) / 5.0)
  first_stem = left - 0.58 * toward_beam

  for note in 0..4 {
    (along, pitch) = (2.2 * F64(note), middle + F64(rng.between(-2, 2)) / 2.0)
    note_head(edit page, left + along, top, pitch)
    page.stroke([(first_stem + along, top + pitch), (first_stem + along, beam + rise * along)])
  }

  for count in 0..rng.between(1, 2) {
    y = beam - 0.75 * F64(count) * toward_beam
    page.stroke([(first_stem + 0.2, y), (first_stem + 6.4, y + rise * 6.6)], 0.5)
  }

  if rng.chance(0.5) {
    (ends, crest) = (top + middle - 1.4 * toward_beam, top + middle - 1.9 * toward_beam)
    page.stroke([(left, ends), (left + 1.6, crest), (left + 5.0, crest), (left + 6.6, ends)])
  }
}

// Draws words of made-up letters, whose small ones are `size` high.
pub fn words(
  edit page: Page,
  edit rng: Rng,
  left: F64,
  right: F64,
  baseline: F64,
  size: F64 = 1.0,
) {
  var x = left
  while x + size <= right {
    (far, top, weight) = (x + 0.75 * size, baseline - size, 0.17 * size)
    match rng.below(5) {
      0 => page.oval((x + far) / 2.0, baseline - size / 2.0, 0.9 * size, 1.1 * size, hole: 0.65)
      1 => page.stroke([(x, baseline), (x, top), (far, top), (far, baseline)], weight)
      2 => page.stroke([(x, top - 0.5 * size), (x, baseline), (far, baseline)], weight)
      3 => page.stroke([(x, top), (far, top), (x, baseline), (far, baseline)], weight)
      else => page.stroke([(x, top), (x, baseline), (far, baseline), (far, top)], weight)
    }

    x += size * if rng.chance(0.2) { 2.0 } else { 1.1 }
  }
}

// Draws a crescendo sign.
pub fn hairpin(edit page: Page, left: F64, right: F64, y: F64) {
  page.stroke([(right, y - 0.5), (left, y), (right, y + 0.5)])
}
