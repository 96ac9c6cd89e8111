import random
import ./sketch { sketch }

// One column of pixels from row 0, whose runs are black and white by turns.
fn column(runs: [Int]) -> Band {
  var ink = Band {}
  for at, length in runs {
    ink.rows.grow_by(length, [if at % 2 == 0 { 0x80 } else { 0 }])
  }

  ink
}

fn profile_of(runs: [Int]) -> Profile {
  Profile.of(column(runs), Cut.straight(runs.sum())) else panic("there's no ink")
}

const nothing = Rows { top: 0, bottom: 0 }

fn division_tops(runs: [Int], height_limit: Int, whole: Rows = nothing) -> List<Int> {
  profile_of(runs).divisions(height_limit, whole).map(band => band.top)
}

test "a blank band has 40 rows or more, with ink above it and below it" {
  expect profile_of([0, 50, 1, 39, 1, 40, 1, 50])
    == Profile { rows: Rows { top: 50, bottom: 132 }, bands: [Rows { top: 91, bottom: 131 }] }
  expect Profile.of(column([0, 50, 1]), Cut.straight(50)) is none
}

test "ink that's below the cut doesn't end a band" {
  ink = sketch(0, List.filled_by(50, y => if y is 0 | 45 { "##" } else { ".#" }))
  cut = Cut { mask: sketch(1, List.filled(48, "#.")) }
  expect Profile.of(ink, cut)
    == Profile { rows: Rows { top: 0, bottom: 46 }, bands: [Rows { top: 1, bottom: 45 }] }
}

test "the tallest band is taken, or the uppermost of equals, until each piece fits" {
  expect division_tops([10, 40, 10, 41, 10], 111).is_empty()
  expect division_tops([10, 40, 10, 41, 10], each(60, 110)) == [60]
  expect division_tops([10, 40, 10, 41, 10], each(1, 59)) == [10, 60]
  expect division_tops([10, 40, 10, 40, 10], 60) == [10]
}

test "a shorter band is taken if the tallest is within what has to stay whole" {
  expect division_tops([10, 40, 10, 90, 10], 150, whole: Rows { top: 46, bottom: 164 }) == [10]
}

// The rule under "Tall strips" in README.md, step by step.
fn slow_divisions(piece: Rows, bands: [Rows], height_limit: Int) -> List<Rows> {
  if piece.height() <= height_limit or bands.is_empty() { return [] }
  var at = 0
  for other, band in bands {
    if band.height() > bands[at].height() { at = other }
  }

  slow_divisions(Rows { ..piece, bottom: bands[at].top }, bands[..at], height_limit)
    + [bands[at]]
    + slow_divisions(Rows { ..piece, top: bands[at].bottom }, bands[at + 1..], height_limit)
}

test "a strip is divided just as if one band were taken at a time" {
  var rng = random.new(each(0..500))
  runs = List.filled_by(2 * rng.below(15) + 1, at => {
    if at % 2 == 0 { rng.between(1, 30) } else { rng.between(38, 44) }
  })

  // The rows from the top of one mark to the bottom of another stay whole.
  first = 2 * rng.below(runs.size / 2 + 1)
  last = min(first + 2 * rng.below(3), runs.size - 1)
  whole = Rows { top: runs[..first].sum(), bottom: runs[..last + 1].sum() }

  var bands = List<Rows>()
  for at in 1..runs.size by 2 {
    if runs[at] >= 40 and not (first < at < last) {
      bands.push(Rows { top: runs[..at].sum(), bottom: runs[..at + 1].sum() })
    }
  }

  profile = profile_of(runs)
  for height_limit in 1..=runs.sum() + 1 {
    expect profile.divisions(height_limit, whole)
      == slow_divisions(Rows { top: 0, bottom: runs.sum() }, bands, height_limit)
  }
}
