import ./band { Band }
import ./sketch { sketch }
import ./strip { Picture }

fn sheet_of(lines: [Str]) -> Sheet {
  var sheet = Sheet.new(lines[0].size)
  for row in sketch(0, lines).rows { sheet.add_row(row) }
  sheet
}

fn Sheet.cut_off_rest(edit self, staff_count: Int, border: Band) -> Strip? {
  cut = @last_cut()
  @cut_off(cut, staff_count, border)
}

fn tears(strip: Strip?) -> (Bool, Bool)? { strip.map(s => (s.is_torn_above, s.is_torn_below)) }

test "a strip is cropped to its ink, and knows its place on the page" {
  var sheet =
    sheet_of(["..................", ".........#........", ".................#", ".".repeat(18)])
  expected = Picture {
    left: 8,
    top: 1,
    width: 10,
    height: 2,
    row_size: 2,
    pixels: [0x40, 0, 0, 0x40],
  }

  expect sheet.cut_off_rest(0, Band {})?.picture == expected
}

test "the bits after a row's last pixel aren't ink" {
  var sheet = Sheet.new(3)
  sheet.add_row([0x1f])
  expect sheet.cut_off_rest(0, Band {}) is none
}

test "a cut between two corners flags the strips on both sides, and no others" {
  var sheet = sheet_of(["#..", "...", "#..", ".#.", "...", "..#"])
  expect tears(sheet.cut_off(Cut.straight(1), 1, Band {})) == (false, false)
  expect tears(sheet.cut_off(Cut.straight(3), 1, Band {})) == (false, true)
  expect tears(sheet.cut_off(Cut.straight(5), 1, Band {})) == (true, false)
  expect tears(sheet.cut_off_rest(1, Band {})) == (false, false)
}

test "a tear flags the strip that gets the other part, even if it isn't the next" {
  var sheet = sheet_of(["#..#", "#...", "...."])
  expect tears(sheet.cut_off(Cut { mask: sketch(0, ["#..."]) }, 1, Band {})) == (false, true)
  expect tears(sheet.cut_off(Cut.straight(1), 1, Band {})) == (false, false)
  expect tears(sheet.cut_off_rest(1, Band {})) == (true, false)
}

test "a strip is flagged just if it touches the border, by a side or a corner" {
  (x, y) = (each(4..11), each(-1..5))
  var sheet = sheet_of([".........", ".........", ".......#.", "........."])
  border = sketch(y, [".".repeat(x) + "#"])
  expect sheet.cut_off_rest(0, border)?.touches_border
    == ((x - 7).abs() <= 1 and (y - 2).abs() <= 1)
}

type Step = scan([u8; 2]) | cut(u8, List<[u8; 2]>)

test "whatever the cuts, each pixel is in one strip, and just the torn ones are flagged" (
  steps: [Step],
) {
  var sheet = Sheet.new(16), page = Band {}, strips = List<Strip>()
  for step in steps {
    match step {
      :scan(row) => {
        sheet.add_row(row)
        page.rows.push(copy row[..])
      }
      :cut(rise, rows) => {
        mask = Band {
          top: page.bottom() - 1 - rise % 3 - rows.size,
          rows: rows.map(row => copy row[..]),
        }

        if sheet.cut_off(Cut { mask }, 1, Band {}) is some(strip) { strips.push(strip) }
      }
    }
  }

  if sheet.cut_off_rest(1, Band {}) is some(strip) { strips.push(strip) }

  var flags = List.filled(strips.size, (false, false))
  for y in -1..=page.bottom() {
    for x in -1..=16 {
      expect strips.count(strip => strip.picture.is_black(x, y)) == Int(page.is_black(x, y))
      owner = strips.find_where(strip => strip.picture.is_black(x, y)) else continue
      for near in 0..9 {
        neighbor =
          strips.find_where(strip => strip.picture.is_black(x + near % 3 - 1, y + near / 3 - 1))
        if neighbor is some(later) and later > owner {
          flags[owner].1 = true
          flags[later].0 = true
        }
      }
    }
  }

  expect strips.map(strip => (strip.is_torn_above, strip.is_torn_below)) == flags
}
