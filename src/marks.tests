// These tests run the whole program on terminals with few colors and with many, and measure the
// colors that it really sends.
import random { Rng }
import extra/tui { Run, Style }
import server/scenarios { HostProcess, read_file, start_command, wait }
import ./main
import ./patterns
import ./storage
import ./windows { screen_of }
import ./xterm
import ./yarn { Yarn }

const colors_16: List<Text> = ["TERM=xterm"]
const colors_256: List<Text> = ["TERM=xterm-256color"]
const true_color: List<Text> = ["TERM=xterm-256color", "COLORTERM=truecolor"]

fn on_terminal(settings: [Text], scene: fn(HostProcess)) {
  scenarios.run(
    main.main,
    autostart: false,
    settings: settings.map(setting => setting[..]),
    scene: () => {
      window = start_command("", has_terminal: true)
      wait(1s)
      scene(window)
      window.signal(:kill)
    },
  )
}

// Returns the rows of the screen after these keys.
fn press(window: HostProcess, keys: Str) -> List<List<Run>> {
  window.type_text(keys)
  wait(1s)
  screen_of(window).runs()
}

// It lowers the limit too, so that every square of the cloth is marked.
fn dye_warp(window: HostProcess, color: Str) -> List<List<Run>> {
  rows = press(window, "y{color}\rac\x1b--")
  expect rows[21][0].text.contains("64 floats longer than 1")
  rows
}

fn style_of(row: [Run], mark: Str) -> Style {
  row.first_where(run => run.text.contains(mark))?.style else panic("there's no {mark}")
}

// Only yarn is drawn with a background.
fn on_yarns(row: [Run]) -> List<Run> { row.filter(run => run.style.background is not :usual) }

// Checks all that's drawn on a yarn, which has to include this mark.
fn check_marks(rows: [List<Run>], mark: Str) {
  runs = rows.flat_map(row => on_yarns(row)).filter(run => not run.text.is_blank())
  expect runs.any(run => run.text.contains(mark))
  for run in runs { expect xterm.contrast(run.style) >= 4.5 }
}

const warp_yarn_row = 1
const first_pick_row = 7
const shelf_row = 22

test "with 16 colors, the cloth is in color and its marks can be read" with scenarios {
  color = each("#0873d6", "moss", "rust")
  on_terminal(colors_16, window => {
    rows = dye_warp(window, color)
    expect Set.of(on_yarns(rows[first_pick_row]).map(run => xterm.shown(run.style.background))).size
      == 2
    check_marks(rows, "╂")
    check_marks(press(window, "n"), "◆")
    check_marks(press(window, "b"), "┿")
  })
}

test "with 256 colors, the marks can be read and the draft keeps its true yarn" with scenarios {
  on_terminal(colors_256, window => {
    rows = dye_warp(window, "#c73994")
    check_marks(rows, "╂")
    check_marks([rows[shelf_row]], "[]")
    _ = press(window, "stowel\r")
    dyed = patterns.Pattern { ..patterns.all[1], warp: [Yarn { red: 199, green: 57, blue: 148 }] }
    var expected = dyed.draft()
    expected.max_float = 1
    expect read_file("towel.draft") == storage.encode(expected)
  })
}

test "a yarn has the same color in the cloth, beside it and on the shelf" with scenarios {
  on_terminal(each(colors_16, colors_256), window => {
    rows = dye_warp(window, "#0873d6")
    (warp, weft) = (style_of(rows[first_pick_row], "╂"), style_of(rows[first_pick_row], "┿"))
    expect style_of(rows[warp_yarn_row], "▄").color == warp.background
    expect style_of(rows[first_pick_row], "█").color == weft.background
    expect style_of(rows[shelf_row], "[]") == warp
  })
}

test "with 24-bit color, each yarn is shown exactly" with scenarios {
  on_terminal(true_color, window => {
    squares = on_yarns(dye_warp(window, "moss")[first_pick_row])
    expect squares.size > 1
    for run in squares {
      expect run.style
        == if run.text.contains("╂") {
          Style { color: :rgb(255, 255, 255), background: :rgb(78, 112, 58) }
        } else {
          Style { color: :rgb(0, 0, 0), background: :rgb(238, 228, 204) }
        }
    }
  })
}

// Generated numbers lean toward the ends of their range, and those colors are the easy ones.
fn random_color(edit rng: Rng) -> Text { "#{rng.below(1 << 24).hex(6)}" }

// Each seed gives nine yarns, and takes about a hundred keys on each terminal.
type Seed = u8 where it < 16

test "whatever is drawn on any yarn can be read, with any colors" (seed: Seed) with scenarios {
  var rng = random.new(seed)
  on_terminal(each(colors_16, colors_256, true_color), window => {
    _ = dye_warp(window, random_color(edit rng))

    // Each pick gets a yarn of its own.
    _ = press(window, "\t\t")
    for _ in 0..8 {
      rows = press(window, "y{random_color(edit rng)}\rcj")
      check_marks([rows[shelf_row]], "[]")
    }

    check_marks(press(window, ""), "╂")
    jumped = press(window, "n")
    check_marks(jumped, "◆")
    check_marks(jumped[..shelf_row], "[]")
    check_marks(press(window, "b"), "┿")
  })
}
