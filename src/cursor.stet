// Where the weaver is in the draft.
import ./draft { Draft }
import ./grids { Axis, Grid, thread_axis }

// The cursor has a place on all four axes, so it keeps its row or column from one grid to the next.
pub data Cursor {
  grid: Grid = :threading,
  end: Size = 0,
  pick: Size = 0,
  shaft: Size = 0,
  treadle: Size = 0,
}

pub fn Cursor.at(self, axis: Axis) -> Size {
  match axis {
    :end => @end
    :pick => @pick
    :shaft => @shaft
    :treadle => @treadle
  }
}

// Returns whether the cursor is in this row or column of its grid.
pub fn Cursor.is_at(self, axis: Axis, index: Int) -> Bool {
  (@grid.across == axis or @grid.down == axis) and @at(axis) == index
}

pub fn Cursor.is_on(self, grid: Grid, column: Size, row: Size) -> Bool {
  @grid == grid and @at(grid.across) == column and @at(grid.down) == row
}

// In the threading and the treadling, the cursor can go one past the last thread, to add another.
pub fn Cursor.farthest(self, axis: Axis, draft: Draft) -> Size {
  is_extendable = @grid.side is some(side) and thread_axis(side) == axis
  if is_extendable { axis.count(draft) } else { axis.count(draft) - 1 }
}

// Goes to this index, or as near to it as the grid allows.
pub fn Cursor.go_to(edit self, axis: Axis, index: Int, draft: Draft) {
  nearest = Size(index.clamp(0, @farthest(axis, draft)))
  match axis {
    :end => @end = nearest
    :pick => @pick = nearest
    :shaft => @shaft = nearest
    :treadle => @treadle = nearest
  }
}

// Comes back inside, after the draft has shrunk or the grid has changed.
pub fn Cursor.fit(edit self, draft: Draft) {
  for axis in Axis.all { @go_to(axis, @at(axis), draft) }
}

// Moves by a number of squares rightward and downward on the screen.
pub fn Cursor.move(edit self, right: Int, down: Int, draft: Draft) {
  @go_to(@grid.across, @at(@grid.across) + right * @grid.across.step, draft)
  @go_to(@grid.down, @at(@grid.down) + down * @grid.down.step, draft)
}

// Goes to the first or the last thread, or in the tie-up and the cloth, to that corner.
pub fn Cursor.go_to_edge(edit self, is_last: Bool, draft: Draft) {
  for axis in [@grid.across, @grid.down] {
    if @grid.side is some(side) and thread_axis(side) != axis { continue }
    @go_to(axis, if is_last { axis.count(draft) - 1 } else { 0 }, draft)
  }
}

// Goes clockwise round the grids, or the other way for a negative number.
pub fn Cursor.switch_grid(edit self, steps: Int, draft: Draft) {
  @grid = Grid.all[(Int(@grid) + steps).floor_mod(Grid.all.size)]
  @fit(draft)
}
