// Sets a page's border aside, and passes the rest of each row on as music.
//
// The finder only proposes which ink is border, so no mistake of its own can lose a pixel.

import ./band { Band, Position, has_pixel, remove_masked, row_size, without_padding }
import ./border_finder { BorderFinder, max_piece }
import ./strip { Strip, crop, has_ink }

// Rows are judged this many at a time. With the finder's `rows_ahead`, that's what music is delayed
// by.
const batch_size = 32

// A border strip has the border of this many rows.
const strip_height = 256

pub type Border {
  pub readonly finder: BorderFinder,

  // The rows that haven't been judged yet, and a few above them.
  scan: Band = Band {},

  // The border of the rows that have been judged. It's kept after it's been handed out, for as long
  // as there's music beside it.
  pub readonly ink: Band = Band {},

  // The border above this row is in strips.
  handed_out: Position = 0,

  // Every row that was added, every row that was passed on, and every strip that was handed out.
  // Only the proofs have these.
  pub readonly rows: ProofOnly<List<List<u8>>> = proof_only([]),
  pub readonly music_rows: ProofOnly<List<List<u8>>> = proof_only([]),
  pub readonly strips: ProofOnly<List<Strip>> = proof_only([]),
}

pub fn Border.new(width: Size, reach: Size) -> Border {
  require width > 0

  Border { finder: BorderFinder.new(width, reach) }
}

// Adds a row at the bottom, and returns the music of any rows that can now be judged.
pub fn Border.add_row(edit self, row: [u8]) -> List<List<u8>> {
  require row.size == row_size(@finder.width)

  @scan.rows.push(without_padding(row, @finder.width))
  @rows = proof_only(@rows + [row])

  // With no reach there's nothing to wait for.
  if @finder.reach == 0 { return @judge_up_to(@scan.bottom(), is_page_over: false) }
  end = @ink.bottom() + batch_size
  if end + @finder.rows_ahead() > @scan.bottom() { return [] }
  @judge_up_to(end, is_page_over: false)
}

// Returns the music of all the remaining rows.
pub fn Border.end_page(edit self) -> List<List<u8>> {
  @judge_up_to(@scan.bottom(), is_page_over: true)
}

fn Border.judge_up_to(edit self, row: Int, is_page_over: Bool) -> List<List<u8>> {
  end = Position.of(row) else panic("a page has more than 2^50 rows")
  start = @ink.bottom()
  proposed = @finder.find(@scan, start, end, is_page_over)

  var music = List<List<u8>>()
  for at, mask in proposed.rows {
    var pixels = copy @scan.rows[start + at - @scan.top]
    @ink.rows.push(remove_masked(edit pixels, mask))
    music.push(pixels)
  }

  @music_rows = proof_only(@music_rows + music)
  @scan.drop_above(end - max_piece)
  music
}

// Returns the next border strip, if one is due and has any ink.
pub fn Border.hand_out(edit self, is_page_over: Bool) -> Strip? {
  if not is_page_over and @ink.bottom() < @handed_out + strip_height { return none }

  top = max(@handed_out, @ink.top)
  due = Band { top, rows: copy @ink.rows[top - @ink.top..] }
  @handed_out = @ink.bottom()
  strip = Strip {
    picture: try crop(due, @finder.width),
    staff_count: 0,
    is_torn_above: false,
    is_torn_below: false,
    is_border: true,
    touches_border: false,
  }

  @strips = proof_only(@strips + [strip])
  strip
}

// Lets go of the border above row y, once it's been handed out, and of any white rows below that.
pub fn Border.forget_above(edit self, y: Position) {
  @ink.drop_above(min(y, @handed_out))
  white_rows = @ink.rows.find_where(has_ink) else @ink.rows.size
  @ink.drop_above(@ink.top + white_rows)
}
