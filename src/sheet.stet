// Draws the draft: its four grids, their numbers, and the yarn of each thread.
import colors { ColorSupport }
import extra/tui { Frame, Style }
import ./app { Look }
import ./cursor { Cursor }
import ./draft { Draft }
import ./editor { Editor }
import ./floats { Float, Survey }
import ./grids { Grid }
import ./layout { Layout, square_width, warp_yarn_row }
import ./palette { shade }
import ./runs { Run }
import ./yarn { Yarn }

// What's drawn in one square. The text is two columns wide.
data Square { text: Text, style: Style }

const faint = Style { dim: true }
const cursor_style = Style { color: :yellow, bold: true }

// The style of a mark that's written on this yarn. Its ink suits the color that's really shown.
pub fn on_yarn(yarn: Yarn, support: ColorSupport) -> Style {
  shown = shade(yarn, support)
  Style { color: shade(shown.looks_like.ink(), support).color, background: shown.color }
}

pub fn draw(edit frame: Frame, editor: Editor, look: Look) {
  (draft, cursor, float) = (editor.draft, editor.cursor, editor.current_float())
  var layout = Layout.of(draft, frame.columns, frame.rows)
  layout.scroll_to(draft, cursor, float)
  draw_borders(edit frame, editor, layout)
  draw_cloth(edit frame, editor, layout, look, float)
  draw_yarns(edit frame, draft, layout, look.colors)
  draw_ruler(edit frame, draft, cursor, layout)
  draw_gutter(edit frame, draft, cursor, layout)
}

// Draws the threading, the tie-up and the treadling.
fn draw_borders(edit frame: Frame, editor: Editor, layout: Layout) {
  draft = editor.draft
  (ends, picks) = (draft.ends.size, draft.picks.size)
  for shaft in layout.shafts.first..layout.shafts.stop() {
    draw_row(edit frame, editor, layout, :threading, shaft, end => {
      slot_square(shaft, draft.ends[end % ends].slots.has(shaft), end >= ends)
    })

    draw_row(edit frame, editor, layout, :tie_up, shaft, treadle => {
      if draft.tie_up[treadle][shaft] { filled(" o") } else { empty() }
    })
  }

  for pick in layout.picks.first..layout.picks.stop() {
    draw_row(edit frame, editor, layout, :treadling, pick, treadle => {
      slot_square(treadle, draft.picks[pick % picks].slots.has(treadle), pick >= picks)
    })
  }
}

fn draw_cloth(edit frame: Frame, editor: Editor, layout: Layout, look: Look, float: Float?) {
  survey = editor.survey.value
  (ends, picks) = (survey.draft.ends.size, survey.draft.picks.size)
  for pick in layout.picks.first..layout.picks.stop() {
    // A pick's floats may take long to find, so the squares of its row share them.
    weft_runs = survey.runs(:weft, pick % picks)
    draw_row(edit frame, editor, layout, :cloth, pick, end => {
      var square = cloth_square(survey, weft_runs.value, look, end % ends, pick % picks)
      if is_part_of(float, end, pick) { square.text = current_float_mark }
      square
    })
  }
}

// Draws the squares that `square_at` gives for a row's columns, with the selection and the cursor
// over them.
fn draw_row(
  edit frame: Frame,
  editor: Editor,
  layout: Layout,
  grid: Grid,
  row: Size,
  square_at: fn(Size) -> Square,
) {
  (columns, y) = (layout.band(grid.across), layout.band(grid.down).position(row))
  for column in columns.first..columns.stop() {
    x = columns.position(column)
    var square = square_at(column)
    if is_selected(editor, grid, column, row) { square = selected(square) }
    if editor.cursor.is_on(grid, column, row) {
      square = under_cursor(square, grid)
      frame.cursor = (x, y)
    }

    frame.put(x, y, square.text, square.style)
  }
}

fn filled(text: Str) -> Square { Square { text, style: Style { reverse: true } } }

fn empty() -> Square { Square { text: " ·", style: faint } }

// A later repeat only echoes the draft, so it's drawn faintly.
fn slot_square(slot: Size, is_filled: Bool, is_later_repeat: Bool) -> Square {
  number = "{(slot + 1) % 100}".pad_start(square_width)
  if is_later_repeat {
    return Square { text: if is_filled { number } else { "  " }, style: faint }
  }

  if is_filled { filled(number) } else { empty() }
}

// A line runs the way that its float does. It's solid if the float lies on the face that's shown,
// and dashed if it lies on the other.
table float_mark(is_warp_seen: Bool, has_warp_float: Bool, has_weft_float: Bool) -> Str {
  _     | false | false => "  "
  true  | true  | false => "┃┃"
  false | true  | false => "┆┆"
  false | false | true  => "━━"
  true  | false | true  => "╌╌"
  true  | true  | true  => "╂╂"
  false | true  | true  => "┿┿"
}

// The back isn't mirrored, so that each end stays under its place in the threading.
fn cloth_square(survey: Survey, weft_runs: [Run], look: Look, end: Size, pick: Size) -> Square {
  is_warp_seen = survey.draft.is_warp_up(end, pick) == (look.face is :face)
  has_warp_float = survey.float_at(:warp, end, pick) is not none
  has_weft_float = weft_runs.any(run => run.covers(end, survey.draft.ends.size))
  style = if look.shows_yarns {
    on_yarn(survey.draft.visible_yarn(look.face, end, pick), look.colors)
  } else {
    Style { reverse: is_warp_seen }
  }

  Square { text: float_mark(is_warp_seen, has_warp_float, has_weft_float), style }
}

const current_float_mark = "◆◆"

// Only the copy that starts in the first repeat counts.
fn is_part_of(current: Float?, end: Size, pick: Size) -> Bool {
  float = current else return false
  (thread, crossing) = if float.side is :warp { (end, pick) } else { (pick, end) }
  length = float.run.length else return thread == float.thread
  thread == float.thread and float.run.start <= crossing < float.run.start + length
}

fn is_selected(editor: Editor, grid: Grid, column: Size, row: Size) -> Bool {
  side = grid.side else return false
  editor.selection() is some(selection)
    and selection.has(side, if side is :warp { column } else { row })
}

fn selected(square: Square) -> Square {
  if not square.style.reverse { return Square { text: "░░", style: Style { color: :cyan } } }
  Square { text: square.text, style: Style { color: :cyan, reverse: true } }
}

fn under_cursor(square: Square, grid: Grid) -> Square {
  if grid is :cloth { return Square { text: "[]", style: square.style } }
  if not square.style.reverse { return Square { text: "[]", style: cursor_style } }
  Square { text: square.text, style: Style { ..cursor_style, reverse: true } }
}

fn draw_yarns(edit frame: Frame, draft: Draft, layout: Layout, support: ColorSupport) {
  for end in layout.ends.first..layout.ends.stop() {
    style = Style { color: shade(draft.ends[end % draft.ends.size].yarn, support).color }
    frame.put(layout.ends.position(end), warp_yarn_row, "▄▄", style)
  }

  for pick in layout.picks.first..layout.picks.stop() {
    style = Style { color: shade(draft.picks[pick % draft.picks.size].yarn, support).color }
    frame.put(layout.weft_yarn_column, layout.picks.position(pick), "██", style)
  }
}

// Writes an index's number so that it ends where the square in this column does. A number that
// doesn't fit is left out, since part of it would read as another.
fn put_number(edit frame: Frame, column: Int, row: Int, index: Int, is_current: Bool) {
  text = "{index + 1}"
  start = column + square_width - text.size
  if start >= 0 {
    frame.put(start, row, text, if is_current { cursor_style } else { faint })
  }
}

// Numbers every fourth end and the treadles, and marks where each repeat joins the next.
fn draw_ruler(edit frame: Frame, draft: Draft, cursor: Cursor, layout: Layout) {
  // A long number spills into the square on its left, so that one is drawn first.
  for end in reverse layout.ends.first..layout.ends.stop() {
    column = layout.ends.position(end)
    is_current = cursor.is_at(:end, end)
    is_crowded = cursor.grid.across is :end and (end - cursor.end).abs() <= "{end + 1}".size / 2
    if is_current or (end < draft.ends.size and (end == 0 or end % 4 == 3) and not is_crowded) {
      put_number(edit frame, column, layout.ruler_row, end, is_current)
    } else if end > 0 and end % draft.ends.size == 0 {
      frame.put(column, layout.ruler_row, " ▕", faint)
    }
  }

  for treadle in layout.treadles.first..layout.treadles.stop() {
    if treadle < 9 or treadle % 2 == 0 {
      column = layout.treadles.position(treadle)
      put_number(edit frame, column, layout.ruler_row, treadle, cursor.is_at(:treadle, treadle))
    }
  }
}

// Numbers the shafts and the picks, and marks where each repeat joins the next.
fn draw_gutter(edit frame: Frame, draft: Draft, cursor: Cursor, layout: Layout) {
  column = layout.gutter_column + layout.gutter_width - 1 - square_width
  for shaft in layout.shafts.first..layout.shafts.stop() {
    row = layout.shafts.position(shaft)
    put_number(edit frame, column, row, shaft, cursor.is_at(:shaft, shaft))
  }

  for pick in layout.picks.first..layout.picks.stop() {
    row = layout.picks.position(pick)
    if pick < draft.picks.size or cursor.is_at(:pick, pick) {
      put_number(edit frame, column, row, pick, cursor.is_at(:pick, pick))
    } else if pick % draft.picks.size == 0 {
      frame.put(layout.gutter_column, row, "▔".repeat(layout.gutter_width), faint)
    }
  }
}
