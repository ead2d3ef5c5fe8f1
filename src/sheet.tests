import ./draft { Face }
import ./helpers { draft_of }
import ./patterns { twill_ties }
import ./xterm { color_of }

fn drawn(draft: Draft, columns: Int, rows: Int, look: Look = Look {}) -> Frame {
  var frame = Frame.new((columns, rows))
  draw(edit frame, Editor.new(draft), look)
  frame
}

fn lines_of(frame: Frame) -> List<Text> { frame.text().lines().map(line => "{line.trim_end()}") }

fn style_at(frame: Frame, column: Int, row: Int) -> Style {
  var edge = 0
  for run in frame.runs()[row] {
    edge += tui.display_width(run.text)
    if column < edge { return run.style }
  }

  panic("that's off the frame")
}

test "the threading, tie-up and treadling border the cloth" {
  expect lines_of(drawn(draft_of("123432", twill_ties, "124"), 34, 11)) == [
    "▄▄▄▄▄▄▄▄▄▄▄▄▄▄▄▄▄▄▄▄",
    " 4       · · 4 · · · 4  · · o o",
    "   3     · 3 · 3 · · 3  · o o ·",
    "     2   2 · · · 2 · 2  o o · ·",
    "       1 · · · · · 1 1  o · · o",
    "       ▕     4     1    1 2 3 4",
    "                     1  1 · · · ██",
    "                     2  · 2 · · ██",
    "                     3  · · · 4 ██",
    "                    ▔▔▔ 1       ██",
    "                          2     ██",
  ]
}

test "the cloth is colored from the right, and repeats to fill the screen" {
  frame = drawn(draft_of("123432", twill_ties, "124"), 34, 11)
  expected = ["..###...##", ".##.##.##.", "#..#..#..#", "..###...##", ".##.##.##."]
  for row, marks in expected {
    for column, mark in marks.bytes {
      color = color_of(if mark == '#' { yarn.indigo } else { yarn.natural })
      expect style_at(frame, 2 * column, 6 + row).background == color
    }
  }
}

test "the back shows the other yarn at every crossing" {
  frame = drawn(draft_of("1234", "#...", "1"), 34, 11, Look { face: :back })
  expect style_at(frame, 24, 6).background == color_of(yarn.natural)
  expect style_at(frame, 22, 6).background == color_of(yarn.indigo)
}

test "without the yarns, the warp is drawn solid where it's seen" {
  for face in Face.all {
    frame = drawn(draft_of("1234", "#...", "1"), 34, 11, Look { face, shows_yarns: false })
    expect style_at(frame, 24, 6) == Style { reverse: face is :face }
    expect style_at(frame, 22, 6) == Style { reverse: face is :back }
  }
}

// Returns the marks on the cloth, with one character for each square.
fn marks(draft: Draft, face: Face) -> List<Text> {
  frame = drawn(draft, 32, 13, Look { face })
  frame.text().lines()[6..].map(line => {
    squares = line.pad_end(18).char_list()
    List.filled_by(9, at => "{squares[2 * at]}").join("")
  })
}

test "a weft float is marked along its whole length, across the join" {
  draft = draft_of("1234321", twill_ties, "1234")
  expect marks(draft, :face)[..4] == ["╌╌╌╌   ╌╌", "         ", "━━━━   ━━", "         "]
  expect marks(draft, :back)[..4] == ["━━━━   ━━", "         ", "╌╌╌╌   ╌╌", "         "]
}

test "a warp float is marked solid on the face that it lies on, and dashed on the other" {
  draft = draft_of("1234", twill_ties, "1234321")
  expect marks(draft, :face).map(row => row.char_list()[7]) == "┃┃   ┃┃".char_list()
  expect marks(draft, :face).map(row => row.char_list()[5]) == "┆┆   ┆┆".char_list()
  expect marks(draft, :back).map(row => row.char_list()[7]) == "┆┆   ┆┆".char_list()
}

test "where a warp float and a weft float cross, both are marked" {
  expect marks(draft_of("1", "####", "1"), :face)[0] == "╂".repeat(9)
  expect marks(draft_of("1", "####", "1"), :back)[0] == "┿".repeat(9)
}

test "marks are white on dark yarn and black on light" {
  frame = drawn(draft_of("1234321", twill_ties, "1234"), 32, 13)
  expect style_at(frame, 0, 6).color == :rgb(255, 255, 255)
  expect style_at(frame, 0, 8).color == :rgb(0, 0, 0)
}

test "the grids scroll to keep the cursor on the screen" {
  var editor = Editor.new(draft_of("1234".repeat(50), twill_ties, "1234".repeat(50)))
  editor.move(-99, 0)
  editor.switch_grid(2)
  editor.move(0, 199)
  var frame = Frame.new((34, 10))
  draw(edit frame, editor, Look {})
  expect lines_of(frame)[4..] == [
    " · · · 1 · · · 1 ·   1  o · · o",
    "       100      96      1 2 3 4",
    "                   198  · 2 · · ██",
    "                   199  · · 3 · ██",
    "                   200 [] · · 4 ██",
    "                  ▔▔▔▔▔ 1       ██",
  ]
  expect frame.cursor == (23, 8)
}

test "a screen of any size can be drawn" (columns: u8, rows: u8) {
  _ = drawn(patterns.first_draft(), columns, rows)
}
