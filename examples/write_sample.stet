// Writes the sample page to standard output in binary PBM format, as if it were scanned a little
// askew at 300 dots per inch.

import random
import system { Stdout }
import ./page { Scanner }
import ./sample { sample_page }

fn main() {
  var page = sample_page(Scanner { pixels_per_space: 20.67, tilt_degrees: 1.5 })
  var rng = random.new(1)
  page.spoil(edit rng, dust: 0.00002, holes: 0.01)

  Stdout.write("P4\n{page.width} {page.height}\n")
  for row in page.scan().rows { Stdout.write(row) }
}
