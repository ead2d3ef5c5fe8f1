// These tests read the whole screen back, and compare each square with the plain model of the
// cloth. They find their way by what's drawn, and not by the layout, so a slip in that shows too.
import random { Rng }
import system { FakeDisk }
import extra/tui { Frame, Style }
import ./app { App }
import ./bench { Bench }
import ./draft { Draft }
import ./floats { Float, Survey }
import ./helpers { SmallDraft, is_lifted, random_draft, stretch_through }
import ./xterm { color_of }

with Fs, Disk, FileInfo, FileControl = FakeDisk.new()

// Each of the four lists pairs an index with the column or row that it's drawn in.
data Screen {
  cells: List<List<(Char, Style)>>,
  ends: List<(Int, Int)>,
  picks: List<(Int, Int)>,
  shafts: List<(Int, Int)>,
  treadles: List<(Int, Int)>,
  weft_yarn_column: Int,
}

const warp_yarn_row = 1

fn cells_of(frame: Frame) -> List<List<(Char, Style)>> {
  frame.runs()
    .map(runs => runs.flat_map(run => run.text.char_list().map(mark => (mark, run.style))))
}

// The cursor starts and ends in the tie-up. Where it's drawn there and in the cloth shows how far
// the grids have scrolled, and the two strips of yarn show how far they reach.
fn read_screen(edit bench: Bench) -> Screen {
  _ = bench.press("\t\t")
  (end_x, pick_y) = bench.frame().cursor else panic("there's no cursor in the cloth")
  _ = bench.press("\t\t")
  frame = bench.frame()
  (treadle_x, shaft_y) = frame.cursor else panic("there's no cursor in the tie-up")
  (cells, cursor, draft) = (cells_of(frame), bench.app.editor.cursor, bench.app.editor.draft)
  width = cells[warp_yarn_row].count(cell => cell.0 == '▄')
  height = cells.count(row => row.any(cell => cell.0 == '█'))
  top = cells.find_where(row => row.any(cell => cell.0 == '█')) else panic("there's no weft")
  weft_yarn_column = cells[top].find_where(cell => cell.0 == '█') else panic("there's no weft")
  right = width + "{max(draft.picks.size, draft.shafts)}".size + 2
  Screen {
    cells,
    ends: List.filled_by(width / 2, at => (cursor.end + end_x / 2 - at, 2 * at)),
    picks: List.filled_by(height, at => (cursor.pick + top + at - pick_y, top + at)),
    shafts: List.filled_by(top - 3, at => (cursor.shaft + shaft_y - 2 - at, 2 + at)),
    treadles: List.filled_by(
      (weft_yarn_column - right) / 2,
      at => (cursor.treadle + at - (treadle_x - right) / 2, right + 2 * at),
    ),
    weft_yarn_column,
  }
}

fn Screen.text(self, from: Int, to: Int, y: Int) -> Text {
  @cells[y][from..to].map(cell => "{cell.0}").join("")
}

fn Screen.square(self, x: Int, y: Int) -> (Text, Style) {
  expect @cells[y][x].1 == @cells[y][x + 1].1
  (@text(x, x + 2, y), @cells[y][x].1)
}

fn expected_mark(draft: Draft, end: Int, pick: Int, is_warp_seen: Bool) -> Str {
  is_long_warp = stretch_through(draft, end, pick, 0, 1) > draft.max_float
  is_long_weft = stretch_through(draft, end, pick, 1, 0) > draft.max_float
  if is_long_warp and is_long_weft {
    return if is_warp_seen { "╂╂" } else { "┿┿" }
  }

  if is_long_warp {
    return if is_warp_seen { "┃┃" } else { "┆┆" }
  }

  if is_long_weft {
    return if is_warp_seen { "╌╌" } else { "━━" }
  }

  "  "
}

fn is_singled_out(current: Float?, end: Int, pick: Int) -> Bool {
  float = current else return false
  steps = (if float.side is :warp { pick } else { end }) - float.run.start
  is_on_thread = float.thread == if float.side is :warp { end } else { pick }
  is_on_thread and 0 <= steps < (float.run.length else Int.max_value())
}

fn check_cloth(screen: Screen, app: App) {
  draft = app.editor.draft
  current = app.editor.current_float()
  for (end, x) in screen.ends {
    for (pick, y) in screen.picks {
      (warp, weft) = (draft.ends[end % draft.ends.size], draft.picks[pick % draft.picks.size])
      is_warp_seen = is_lifted(draft, end, pick) != (app.look.face is :back)
      yarn = if is_warp_seen { warp.yarn } else { weft.yarn }
      (mark, style) = screen.square(x, y)
      expect style
        == if app.look.shows_yarns {
          Style { color: color_of(yarn.ink()), background: color_of(yarn) }
        } else {
          Style { reverse: is_warp_seen }
        }

      expect mark
        == if is_singled_out(current, end, pick) {
          "◆◆"
        } else {
          expected_mark(draft, end, pick, is_warp_seen)
        }
    }
  }
}

// Checks that each square of cloth is in line with its own end, pick and yarns.
fn check_borders(screen: Screen, draft: Draft) {
  for (end, x) in screen.ends {
    thread = draft.ends[end % draft.ends.size]
    expect screen.square(x, warp_yarn_row).1.color == color_of(thread.yarn)
    for (shaft, y) in screen.shafts {
      expect screen.text(x, x + 2, y).trim().to_int()
        == if thread.slots.has(shaft) { shaft + 1 } else { none }
    }
  }

  for (pick, y) in screen.picks {
    thread = draft.picks[pick % draft.picks.size]
    expect screen.square(screen.weft_yarn_column, y).1.color == color_of(thread.yarn)
    number = screen.text(2 * screen.ends.size, screen.treadles[0].1, y).trim().to_int()
    expect number == if pick < draft.picks.size { pick + 1 } else { none }
    for (treadle, x) in screen.treadles {
      expect screen.text(x, x + 2, y).trim().to_int()
        == if thread.slots.has(treadle) { treadle + 1 } else { none }
    }
  }

  for (treadle, x) in screen.treadles {
    for (shaft, y) in screen.shafts {
      expect screen.square(x, y).1.reverse == draft.tie_up[treadle][shaft]
    }
  }
}

// Counts the squares where an overlong float starts, and the threads that never interlace.
fn count_floats(draft: Draft, is_warp: Bool) -> Int {
  (threads, crossings) = if is_warp {
    (draft.ends.size, draft.picks.size)
  } else {
    (draft.picks.size, draft.ends.size)
  }

  (across, down) = if is_warp { (0, 1) } else { (1, 0) }
  var count = 0
  for thread in 0..threads {
    var interlaces = false
    for crossing in 0..crossings {
      (end, pick) = if is_warp { (thread, crossing) } else { (crossing, thread) }
      if is_lifted(draft, end, pick) == is_lifted(draft, end - across, pick - down) { continue }
      interlaces = true
      if stretch_through(draft, end, pick, across, down) > draft.max_float { count += 1 }
    }

    if not interlaces { count += 1 }
  }

  count
}

fn expected_warning(draft: Draft) -> Text {
  (warp, weft) = (count_floats(draft, is_warp: true), count_floats(draft, is_warp: false))
  if warp + weft == 0 { return "No float is longer than {draft.max_float}" }
  "! {(warp + weft).with_noun("float", "floats")} longer than {draft.max_float}: {warp} warp, {weft} weft"
}

// Goes to a random place on a screen of a random size, and checks it on both faces, with the yarns
// and without. Returns the marks that it saw, and the ways that it scrolled.
fn check_draft(draft: Draft, edit rng: Rng) -> Set<Text> {
  var bench = Bench.new(draft), seen = Set<Text>()
  warning = expected_warning(draft)
  expect bench.press("\t").contains("\n{warning}  ")
  if warning.starts_with("No") { seen.add("no warning") }

  bench.session.resize((24 + rng.below(40), 12 + rng.below(16)))
  bench.app.editor.move(rng.below(draft.treadles), -rng.below(draft.shafts))
  _ = bench.press("\t\t")
  bench.app.editor.move(-rng.below(draft.ends.size), rng.below(draft.picks.size))
  _ = bench.press("{["", "", "n", "nn", "N"][rng.below(5)]}\t\t")
  for key in ["", "b", "w", "b"] {
    _ = bench.press(key)
    screen = read_screen(edit bench)
    check_cloth(screen, bench.app)
    check_borders(screen, draft)
    text = bench.press("")
    for mark in marks {
      if text.contains(mark) { seen.add(mark) }
    }

    for (name, band) in [
      ("ends", screen.ends),
      ("picks", screen.picks),
      ("shafts", screen.shafts),
      ("treadles", screen.treadles),
    ] {
      expect not band.is_empty()
      if band.all(((index, _)) => index > 0) { seen.add("scrolled {name}") }
    }
  }

  seen
}

const marks: List<Text> = ["┃", "┆", "━", "╌", "╂", "┿", "◆"]

test "every square and the warning follow the draft" (small: SmallDraft, seed: u32) {
  var rng = random.new(seed)
  _ = check_draft(small.draft(), edit rng)
}

test "so they do on large drafts, with every mark and with every grid scrolled" {
  var rng = random.new(1), seen = Set<Text>()
  for _ in 0..150 {
    draft = random_draft(edit rng)
    seen.add_all(check_draft(draft, edit rng))
  }

  others: List<Text> = [
    "no warning", "scrolled ends", "scrolled picks", "scrolled shafts", "scrolled treadles",
  ]
  expect seen == Set.of(marks + others)
}
