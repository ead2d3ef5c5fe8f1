// Runs the whole view with no terminal, for tests to type into.
import io
import extra/term_ui as ui
import extra/tui { Frame }
import ./app { App }
import ./draft { Draft }
import ./helpers { draft_of }
import ./patterns { twill_ties }
import ./view

pub const left = "\x1b[D"
pub const down = "\x1b[B"
pub const up = "\x1b[A"
pub const shift_tab = "\x1b[Z"
pub const escape = "\x1b"
pub const home = "\x1b[H"
pub const end = "\x1b[F"
pub const open_last = "o{end}\r"

// The sizes of screen that tests generate.
pub type Columns = Int where 20 <= it <= 100
pub type Rows = Int where 8 <= it <= 30

pub data Bench { app: App, session: ui.Session }

pub fn Bench.new(take draft: Draft) -> Bench {
  Bench { app: App.new(draft), session: ui.Session.new((80, 24)) }
}

// Puts sample.wif on the test's disk, and returns the editor just after it has opened that.
pub fn opened(contents: [u8]) -> Bench {
  io.save("sample.wif", contents)
  var bench = Bench.new(patterns.first_draft())
  _ = bench.press(open_last)
  bench
}

pub fn Bench.frame(edit self) -> Frame {
  @session.render((edit provider) => with ui.View = edit provider { view.show(edit @app) })
}

// Returns the text on the screen after these keys.
pub fn Bench.press(edit self, keys: Str) -> Text {
  @session.send_keys(keys, uses_alt: false)
  @frame().text()
}

// Returns the bottom line of the screen after these keys.
pub fn Bench.says(edit self, keys: Str) -> Text {
  screen = @press(keys)
  (screen.lines().last() else panic("the screen is empty")).trim()
}

// A 2/2 twill of four ends and four picks.
pub fn twill() -> Draft { draft_of("1234", twill_ties, "1234") }

// That twill with another threading.
pub fn threaded(threading: Str) -> Draft { draft_of(threading, twill_ties, "1234") }

// Returns the screen after these keys, starting from that twill.
pub fn screen_after(keys: Str) -> Text {
  var bench = Bench.new(twill())
  bench.press(keys)
}

pub fn draft_after(keys: Str) -> Draft {
  var bench = Bench.new(twill())
  _ = bench.press(keys)
  bench.app.editor.draft
}
