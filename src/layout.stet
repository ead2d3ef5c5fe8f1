// Where the grids go on a screen of a given size.
import ./cursor { Cursor }
import ./draft { Draft }
import ./floats { Float }
import ./grids { Axis, thread_axis }

// Two columns of a terminal are about as wide as a row is tall.
pub const square_width = 2

// The squares of one axis that are on the screen. Ends and picks go on past the draft's own, into
// the repeats that follow it.
pub data Band {
  first: Size,
  count: Size,
  // The column or row of the first square, and the distance from each to the next.
  origin: Int,
  stride: Int,
}

pub fn Band.stop(self) -> Int { @first + @count }

pub fn Band.position(self, index: Int) -> Int { @origin + (index - @first) * @stride }

// The gutter and the ruler run between the grids, and hold their numbers.
pub data Layout {
  ends: Band,
  picks: Band,
  shafts: Band,
  treadles: Band,
  gutter_column: Size,
  gutter_width: Size,
  ruler_row: Size,
  weft_yarn_column: Size,
}

pub const warp_yarn_row = 0

// The cloth gets all the room that the other grids don't need, and never less than about half.
pub fn Layout.of(draft: Draft, columns: Size, rows: Size) -> Layout {
  gutter_width = "{max(draft.picks.size, draft.shafts)}".size + 2
  across = max((columns - gutter_width - 1 - square_width) / square_width, 2)
  down = max(rows - 2, 2)
  treadles = min(draft.treadles, across / 2)
  shafts = min(draft.shafts, down / 2)
  gutter_column = (across - treadles) * square_width
  treadle_column = gutter_column + gutter_width
  ruler_row = warp_yarn_row + shafts + 1
  Layout {
    ends: band(:end, across - treadles, gutter_column - square_width, square_width),
    picks: band(:pick, down - shafts, ruler_row + 1, 1),
    shafts: band(:shaft, shafts, ruler_row - 1, 1),
    treadles: band(:treadle, treadles, treadle_column, square_width),
    gutter_column,
    gutter_width,
    ruler_row,
    weft_yarn_column: treadle_column + treadles * square_width + 1,
  }
}

// How far an axis scrolls. Threads get room for one more, since that's where the next is added, and
// for the part of the current float that lies in the next repeat.
fn extent(axis: Axis, draft: Draft, float: Float?) -> Size {
  if axis is :shaft | :treadle { return axis.count(draft) }
  if float is some(shown)
      and axis == thread_axis(shown.side.other())
      and shown.run.length is some(length) {
    return max(axis.count(draft), shown.run.start + length) + 1
  }

  axis.count(draft) + 1
}

fn band(axis: Axis, count: Size, origin: Int, square_size: Int) -> Band {
  Band { first: 0, count, origin, stride: axis.step * square_size }
}

pub fn Layout.scroll_to(edit self, draft: Draft, cursor: Cursor, float: Float?) {
  for axis in Axis.all {
    edit scrolled = @band(axis)
    scrolled.first = first_shown(cursor.at(axis), extent(axis, draft, float), scrolled.count)
  }
}

// Scrolls so that the cursor is in the middle, unless that would run off either end.
pub fn first_shown(cursor: Size, total: Size, count: Size) -> Size {
  claim if cursor < total and count >= 1 { result <= cursor < result + count }
  claim if total <= count { result == 0 } else { result + count <= total }

  max(min(cursor - count / 2, total - count), 0)
}

pub fn Layout.band(self, axis: Axis) -> edit Band {
  match axis {
    :end => @ends
    :pick => @picks
    :shaft => @shafts
    :treadle => @treadles
  }
}
