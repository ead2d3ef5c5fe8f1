// Draws the draft: its four grids, their numbers, and the yarn of each thread.
import extra/tui { Color, Frame, Style }
import ./draft { Draft }
import ./grids { Grid }
import ./layout { Layout, square_width, warp_yarn_row }
import ./yarn { Yarn }

// What's drawn in one square. The text is two columns wide.
data Square { text: Text, style: Style }

const faint = Style { dim: true }

pub fn color_of(yarn: Yarn) -> Color { :rgb(yarn.red, yarn.green, yarn.blue) }

pub fn draw(edit frame: Frame, draft: Draft) {
  layout = Layout.of(draft, frame.columns, frame.rows)
  for grid in Grid.all {
    (columns, rows) = (layout.band(grid.across), layout.band(grid.down))
    for row in rows.first..rows.stop() {
      for column in columns.first..columns.stop() {
        square = square_at(draft, grid, column, row)
        frame.put(columns.position(column), rows.position(row), square.text, square.style)
      }
    }
  }

  draw_yarns(edit frame, draft, layout)
  draw_ruler(edit frame, draft, layout)
  draw_gutter(edit frame, draft, layout)
}

fn square_at(draft: Draft, grid: Grid, column: Size, row: Size) -> Square {
  (ends, picks) = (draft.ends.size, draft.picks.size)
  match grid {
    :threading => slot_square(row, draft.ends[column % ends].slot == row, column >= ends)
    :treadling => slot_square(column, draft.picks[row % picks].slot == column, row >= picks)
    :tie_up => if draft.tie_up[column][row] { filled(" o") } else { empty() }
    :cloth => cloth_square(draft, column % ends, row % picks)
  }
}

fn filled(text: Str) -> Square { Square { text, style: Style { reverse: true } } }

fn empty() -> Square { Square { text: " ·", style: faint } }

// A later repeat only echoes the draft, so it's drawn faintly.
fn slot_square(slot: Size, is_filled: Bool, is_later_repeat: Bool) -> Square {
  number = "{(slot + 1) % 100}".pad_start(square_width)
  if is_later_repeat {
    return Square { text: if is_filled { number } else { "  " }, style: faint }
  }

  if is_filled { filled(number) } else { empty() }
}

fn cloth_square(draft: Draft, end: Size, pick: Size) -> Square {
  Square { text: "  ", style: Style { background: color_of(draft.visible_yarn(:face, end, pick)) } }
}

fn draw_yarns(edit frame: Frame, draft: Draft, layout: Layout) {
  for end in layout.ends.first..layout.ends.stop() {
    style = Style { color: color_of(draft.ends[end % draft.ends.size].yarn) }
    frame.put(layout.ends.position(end), warp_yarn_row, "▄▄", style)
  }

  for pick in layout.picks.first..layout.picks.stop() {
    style = Style { color: color_of(draft.picks[pick % draft.picks.size].yarn) }
    frame.put(layout.weft_yarn_column, layout.picks.position(pick), "██", style)
  }
}

// Writes a number so that it ends where the square in this column does.
fn put_number(edit frame: Frame, column: Int, row: Int, number: Int) {
  text = "{number}"
  frame.put(column + square_width - text.size, row, text, faint)
}

// Numbers every fourth end and the treadles, and marks where each repeat joins the next.
fn draw_ruler(edit frame: Frame, draft: Draft, layout: Layout) {
  // A long number spills into the square on its left, so that one is drawn first.
  for end in reverse layout.ends.first..layout.ends.stop() {
    column = layout.ends.position(end)
    if end >= draft.ends.size {
      if end % draft.ends.size == 0 { frame.put(column, layout.ruler_row, " ▕", faint) }
    } else if end == 0 or end % 4 == 3 {
      put_number(edit frame, column, layout.ruler_row, end + 1)
    }
  }

  for treadle in layout.treadles.first..layout.treadles.stop() {
    if treadle < 8 or draft.treadles < 10 or treadle % 2 == 1 {
      put_number(edit frame, layout.treadles.position(treadle), layout.ruler_row, treadle + 1)
    }
  }
}

// Numbers the shafts and the picks, and marks where each repeat joins the next.
fn draw_gutter(edit frame: Frame, draft: Draft, layout: Layout) {
  column = layout.gutter_column + layout.gutter_width - 1 - square_width
  for shaft in layout.shafts.first..layout.shafts.stop() {
    put_number(edit frame, column, layout.shafts.position(shaft), shaft + 1)
  }

  for pick in layout.picks.first..layout.picks.stop() {
    row = layout.picks.position(pick)
    if pick < draft.picks.size {
      put_number(edit frame, column, row, pick + 1)
    } else if pick % draft.picks.size == 0 {
      frame.put(layout.gutter_column, row, "▔".repeat(layout.gutter_width), faint)
    }
  }
}
