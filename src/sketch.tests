// Small pictures for tests, written with # for black.

import ./band { Band, flip, row_size }

pub fn sketch(top: Int, lines: [Str]) -> Band {
  rows = lines.map(line => {
    var row = List.filled(row_size(line.size), u8(0))
    for x, pixel in line.bytes {
      if pixel == '#' { flip(edit row, x) }
    }

    row
  })

  Band { top, rows }
}
