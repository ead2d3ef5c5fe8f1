import ./helpers { draft_of }
import ./patterns { twill_ties }

fn drawn(draft: Draft, columns: Int, rows: Int) -> Frame {
  var frame = Frame.new((columns, rows))
  draw(edit frame, draft)
  frame
}

fn lines_of(frame: Frame) -> List<Text> { frame.text().lines().map(line => "{line.trim_end()}") }

fn style_at(frame: Frame, column: Int, row: Int) -> Style {
  var edge = 0
  for run in frame.runs()[row] {
    edge += tui.display_width(run.text)
    if column < edge { return run.style }
  }

  panic("that's off the frame")
}

test "the threading, tie-up and treadling border the cloth" {
  expect lines_of(drawn(draft_of("123432", twill_ties, "124"), 34, 11)) == [
    "▄▄▄▄▄▄▄▄▄▄▄▄▄▄▄▄▄▄▄▄",
    " 4       · · 4 · · · 4  · · o o",
    "   3     · 3 · 3 · · 3  · o o ·",
    "     2   2 · · · 2 · 2  o o · ·",
    "       1 · · · · · 1 1  o · · o",
    "       ▕     4     1    1 2 3 4",
    "                     1  1 · · · ██",
    "                     2  · 2 · · ██",
    "                     3  · · · 4 ██",
    "                    ▔▔▔ 1       ██",
    "                          2     ██",
  ]
}

test "the cloth is colored from the right, and repeats to fill the screen" {
  frame = drawn(draft_of("123432", twill_ties, "124"), 34, 11)
  expected = ["..###...##", ".##.##.##.", "#..#..#..#", "..###...##", ".##.##.##."]
  for row, marks in expected {
    for column, mark in marks.bytes {
      color = color_of(if mark == '#' { yarn.indigo } else { yarn.natural })
      expect style_at(frame, 2 * column, 6 + row).background == color
    }
  }
}

test "a screen of any size can be drawn" (columns: u8, rows: u8) {
  _ = drawn(patterns.first_draft(), columns, rows)
}
