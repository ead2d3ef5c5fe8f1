// These tests type into the whole view. A Session runs it with no terminal.
import ./draft { Draft }
import ./helpers { draft_of }
import ./patterns { twill_ties }

const left = "\x1b[D"
const up = "\x1b[A"
const shift_tab = "\x1b[Z"
const home = "\x1b[H"
const end = "\x1b[F"

data Bench { app: App, session: ui.Session }

fn Bench.new(take draft: Draft) -> Bench {
  Bench { app: App.new(draft), session: ui.Session.new((80, 24)) }
}

// Returns the text on the screen after these keys.
fn Bench.press(edit self, keys: Str) -> Text {
  @session.send_keys(keys, uses_alt: false)
  @session.render((edit provider) => with ui.View = edit provider { show(edit @app) }).text()
}

fn twill() -> Draft { draft_of("1234", twill_ties, "1234") }

fn screen_after(keys: Str) -> Text {
  var bench = Bench.new(twill())
  bench.press(keys)
}

test "the threading is numbered leftward and upward, as it's drawn" {
  expect screen_after("").contains("Threading: end 1 of 4, shaft 1")
  expect screen_after("{left}{left}{up}").contains("Threading: end 3 of 4, shaft 2")
  expect screen_after("hhklj").contains("Threading: end 2 of 4, shaft 1")
}

test "the cursor stops at a grid's edge, or one thread past the last" {
  expect screen_after("lj").contains("end 1 of 4, shaft 1")
  expect screen_after("HK").contains("end 5 (new), shaft 4")
  expect screen_after("\t\tJL").contains("pick 5 (new), treadle 4")
  expect screen_after("H{shift_tab}J").contains("Cloth: end 4, pick 4")
}

test "Tab goes round the grids, and keeps the row or column that they share" {
  expect screen_after("hkk\t").contains("Tie-up: treadle 1, shaft 3")
  expect screen_after("hkk\tl\t").contains("Treadling: pick 1 of 4, treadle 2")
  expect screen_after("hkk\tl\tjj\t").contains("Cloth: end 2, pick 3")
  expect screen_after("hkk\tl\tjj\t\t").contains("Threading: end 2 of 4, shaft 3")
}

test "Home and End go to the first and last thread" {
  expect screen_after("k{end}").contains("end 4 of 4, shaft 2")
  expect screen_after("k{end}{home}").contains("end 1 of 4, shaft 2")
  expect screen_after("\t{end}").contains("treadle 4, shaft 4")
}
