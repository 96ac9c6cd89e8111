// Draws random scores, and says where their systems are.

import random { Rng }
import ./chance { between, random_scanner, with_random_size }
import /examples/engraver { brace, bracket, left_line, lines, staff }
import /examples/page { Page }

// Where a system was drawn: its left end, and the top of each staff.
pub data System { left: F64, tops: List<F64> }

pub data Score { page: Page, systems: List<System> }

pub fn Score.staff_counts(self) -> List<Int> { @systems.map(system => system.tops.size) }

// Draws staves of full length, alone or in pairs, that begin 14 spaces from the paper's edge. The
// page is 90 spaces tall, and all its ink has one owner.
pub fn even_score(edit rng: Rng, tilt_degrees: F64, first_top: F64) -> Score {
  scanner = with_random_size(edit rng, spaces: (8.0, 14.0), tilt_degrees)
  var page = Page.new(100.0, 90.0, scanner), systems = List<System>(), top = first_top

  // On ruled paper, the music begins after the staves do.
  is_ruled = rng.chance(0.3)
  left = if is_ruled { 19.0 } else { 14.0 }
  while top < 62.0 {
    var tops: List<F64> = [top]
    if rng.chance(0.3) {
      top += between(edit rng, 10.0, 12.0)
      tops.push(top)
      left_line(edit page, left, tops[0], top)
    }

    for staff_top in tops {
      staff(edit page, edit rng, left, 95.0, staff_top)
      if is_ruled { lines(edit page, 14.0, left, staff_top) }
    }

    systems.push(System { left, tops })
    top += between(edit rng, 12.0, 15.0)
  }

  Score { page, systems }
}

// Draws systems of up to three staves of any length, which lines, braces and brackets join.
pub fn varied_score(edit rng: Rng, width: F64) -> Score {
  scanner = random_scanner(edit rng, spaces: (7.0, 12.0))
  var page = Page.new(width, 80.0, scanner), systems = List<System>(), top = 10.0
  while top < 42.0 {
    var system = System { left: between(edit rng, 7.0, 12.0), tops: [top] }
    for _ in 0..rng.below(3) {
      top += between(edit rng, 8.0, 12.0)
      system.tops.push(top)
    }

    draw_system(edit page, edit rng, system, right: width - 6.0)
    systems.push(system)
    page.pen += 1

    // Any closer, and one system's slur could be nearer to the other's notes.
    top += between(edit rng, 13.5, 17.0)
  }

  Score { page, systems }
}

fn draw_system(edit page: Page, edit rng: Rng, system: System, right: F64) {
  (left, first, last) = (system.left, system.tops[0], system.tops[system.tops.size - 1])
  for top in system.tops {
    end = if rng.chance(0.5) { right } else { between(edit rng, left + 20.0, right) }
    staff(edit page, edit rng, left, end, top)
  }

  if system.tops.size == 1 { return }
  kind = rng.below(5)
  if kind <= 2 { left_line(edit page, left, first, last) }
  if kind is 1 | 3 { brace(edit page, left, first, last) }
  if kind is 2 | 4 { bracket(edit page, left, first, last) }
}
