// Sets a page's border aside, and passes the rest of each row on as music.
//
// The finder only proposes which ink is border, so no mistake of its own can lose a pixel.

import ./band { Band, Position, has_pixel, remove_masked, row_size, without_padding }
import ./border_finder { BorderFinder, max_fringe_length }
import ./rules { copies, is_bare_border, was_scanned }
import ./strip { Strip, crop, has_ink }

// Rows are judged this many at a time. With the finder's `rows_ahead`, that's what music is delayed
// by.
const batch_size = 32

// A border strip has the border of this many rows.
const strip_height = 256

pub type Border {
  pub readonly finder: BorderFinder,

  // The rows that haven't been judged yet, and a few above them.
  scan: Band = Band {},

  // The border of the rows that have been judged. It's kept after it's been handed out, for as long
  // as there's music beside it.
  pub readonly ink: Band = Band {},

  // The border above this row is in strips.
  handed_out: Position = 0,

  pub readonly is_page_over: Bool = false,

  // `ink` has all the border from this row on. Only the proofs have this.
  pub readonly kept_from: ProofOnly<Int> = proof_only(-1),

  // Every row that was added, every row that was passed on, and every strip that was handed out.
  // Only the proofs have these.
  pub readonly rows: ProofOnly<List<List<u8>>> = proof_only([]),
  pub readonly music_rows: ProofOnly<List<List<u8>>> = proof_only([]),
  pub readonly strips: ProofOnly<List<Strip>> = proof_only([]),
}
  claim @scan.top + @scan.rows.size == @rows.size and @ink.top + @ink.rows.size == @music_rows.size
  claim 0 <= @handed_out <= @music_rows.size <= 1 << 50
    and @scan.top <= @music_rows.size <= @rows.size
  claim @scan.has_rows_of(row_size(@finder.width)) and @ink.has_rows_of(row_size(@finder.width))
  claim every x: Int, y: Int {
    if y >= @music_rows.size { @scan.has(x, y) == was_scanned(@rows, @finder.width, x, y) }
  }

  // Each black pixel that's been judged is either music, or waiting here, or in one strip.
  claim every x: Int, y: Int {
    Int(was_scanned(@music_rows, @finder.width, x, y))
        + Int(@is_waiting(x, y))
        + copies(@strips, x, y)
      == Int(y < @music_rows.size and was_scanned(@rows, @finder.width, x, y))
  }

  claim every x: Int, y: Int {
    if y >= @kept_from { @ink.has(x, y) == @has(x, y) }
  }

  claim every x: Int, y: Int {
    if @has(x, y) { @finder.can_reach(x, y, @rows.size, @is_page_over) }
  }

  claim every strip in @strips { is_bare_border(strip) }

// Says whether a pixel has been set aside.
pub spec fn Border.has(self, x: Int, y: Int) -> Bool {
  @is_waiting(x, y) or copies(@strips, x, y) > 0
}

pub spec fn Border.is_waiting(self, x: Int, y: Int) -> Bool { y >= @handed_out and @ink.has(x, y) }

// Says whether it's an earlier border with some more rows judged, whose music is `music`.
pub spec fn Border.follows(self, earlier: Border, music: [List<u8>]) -> Bool {
  @finder.width == earlier.finder.width
    and @finder.reach == earlier.finder.reach
    and @strips == earlier.strips
    and @kept_from == earlier.kept_from
    and @music_rows == earlier.music_rows + music
    and every row in music { row.size == row_size(@finder.width) }
    and every x: Int, y: Int {
      if y < earlier.music_rows.size { @has(x, y) == earlier.has(x, y) }
    }
}

// Says whether it has the same rows as another, and the same pixels set aside.
pub spec fn Border.matches(self, other: Border) -> Bool {
  @finder.width == other.finder.width
    and @finder.reach == other.finder.reach
    and @is_page_over == other.is_page_over
    and @rows == other.rows
    and @music_rows == other.music_rows
    and every x: Int, y: Int { @has(x, y) == other.has(x, y) }
}

pub fn Border.new(width: Size, reach: Size) -> Border {
  require width > 0

  claim result.finder.width == width and result.finder.reach == reach and not result.is_page_over
  claim result.rows.is_empty() and result.strips.is_empty() and result.kept_from == -1

  Border { finder: BorderFinder.new(width, reach) }
}

// Adds a row at the bottom, and returns the music of any rows that can now be judged.
pub fn Border.add_row(edit self, row: [u8]) -> List<List<u8>> {
  require row.size == row_size(@finder.width) and not @is_page_over

  claim @rows == old @rows + [row] and not @is_page_over and @follows(old self, result)

  @scan.rows.push(without_padding(row, @finder.width))
  @rows = proof_only(@rows + [row])

  // With no reach there's nothing to wait for.
  if @finder.reach == 0 { return @judge_up_to(@scan.bottom()) }
  end = @ink.bottom() + batch_size
  if end + @finder.rows_ahead() > @scan.bottom() { return [] }
  @judge_up_to(end)
}

// Returns the music of all the remaining rows.
pub fn Border.end_page(edit self) -> List<List<u8>> {
  claim @rows == old @rows and @is_page_over and @follows(old self, result)
  claim @music_rows.size == @rows.size

  @is_page_over = true
  @judge_up_to(@scan.bottom())
}

fn Border.judge_up_to(edit self, row: Int) -> List<List<u8>> {
  require @ink.bottom() <= row <= @scan.bottom()

  claim @rows == old @rows and @is_page_over == old @is_page_over and @follows(old self, result)
  claim @music_rows.size == row

  end = Position.of(row) else panic("a page has more than 2^50 rows")
  start = @ink.bottom()
  proposed = @finder.find(@scan, start, end, @is_page_over)
  (music, found) = split(@scan.rows[start - @scan.top..end - @scan.top], proposed.rows)
  @ink.rows.append(found)
  @music_rows = proof_only(@music_rows + music)
  @scan.drop_above(end - max_fringe_length)
  music
}

// Returns the pixels of some rows that are white in the masks, and those that are black in them.
fn split(rows: [List<u8>], masks: [List<u8>]) -> (List<List<u8>>, List<List<u8>>) {
  proved require rows.size == masks.size and every at, row in rows { row.size == masks[at].size }

  claim result.0.size == rows.size and result.1.size == rows.size
  claim every at, row in rows { is_split(row, masks[at], result.0[at], result.1[at]) }

  var outside = List<List<u8>>(), inside = List<List<u8>>()
  for at, row in rows {
    var pixels = copy row
    inside.push(remove_masked(edit pixels, masks[at]))
    outside.push(pixels)
  }

  (outside, inside)
}

spec fn is_split(row: [u8], mask: [u8], outside: [u8], inside: [u8]) -> Bool {
  outside.size == row.size == inside.size and every x: Int {
    has_pixel(outside, x) == (has_pixel(row, x) and not has_pixel(mask, x))
      and has_pixel(inside, x) == (has_pixel(row, x) and has_pixel(mask, x))
  }
}

// Returns the next border strip, if one is due and has any ink.
pub fn Border.hand_out(edit self) -> List<Strip> {
  claim @matches(old self) and @kept_from == old @kept_from
  claim @strips == old @strips + result and every strip in result { strip.is_border }
  claim every x: Int, y: Int {
    if @is_page_over { not @is_waiting(x, y) }
  }

  if not @is_page_over and @ink.bottom() < @handed_out + strip_height { return [] }

  top = max(@handed_out, @ink.top)
  due = Band { top, rows: copy @ink.rows[top - @ink.top..] }
  @handed_out = @ink.bottom()
  picture = crop(due, @finder.width) else return []
  strip = Strip {
    picture,
    staff_count: 0,
    is_torn_above: false,
    is_torn_below: false,
    is_border: true,
    touches_border: false,
  }

  @strips = proof_only(@strips + [strip])
  [strip]
}

// Lets go of the border above row y, once it's been handed out, and of any white rows below that.
pub fn Border.forget_above(edit self, y: Int) {
  claim @matches(old self) and @strips == old @strips and @kept_from == max(old @kept_from, y)

  @kept_from = proof_only(max(@kept_from, y))
  @ink.drop_above(min(y, @handed_out))
  white_rows = @ink.rows.find_where(has_ink) else @ink.rows.size
  @ink.drop_above(@ink.top + white_rows)
}
