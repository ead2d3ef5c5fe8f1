// These tests type into the whole view. They check its looks, its help, and what holds whatever is
// typed.
import random
import system { FakeDisk }
import ./bench { Bench, Columns, Rows, draft_after, escape, screen_after, threaded, twill }
import ./draft { Draft }
import ./helpers { SmallDraft, draft_of }
import ./patterns { twill_ties }

with Fs, Disk, FileInfo, FileControl = FakeDisk.new()

test "b turns the cloth over, and w leaves out the yarns" {
  expect screen_after("").contains("4 ends × 4 picks, 4 shafts, 4 treadles · face")
  expect screen_after("bw").contains("· back, weave only")
  expect screen_after("bwbw").contains("· face") and not screen_after("ww").contains("weave only")
}

test "the help fits a small terminal, and the hints follow the selection" {
  screen = screen_after("?")
  for entries in keys.help {
    for (_, action) in entries { expect screen.contains(action) }
  }

  expect not screen_after("?{escape}").contains("Keys")
  expect screen_after("v").contains("m mirror") and screen_after("vv").contains("? help")
}

test "q or ? closes the help, and the editor keeps running" {
  var bench = Bench.new(patterns.first_draft())
  usual = bench.press("")
  expect bench.press("?").contains("Keys")
  expect bench.press(each("q", "?")) == usual and not bench.session.has_quit()
}

// Every key that works on the draft. A y answers yes to a question, or else opens the yarn dialog.
const editing_keys = "hjklHJKL\t\t  12345ttvarmfixcp[]+-nNuU><)(zybw"

test "no key reaches the draft from behind a dialog" {
  run_as_written()
  for opening in ["?", "y", "<", "o", "q", "S", "e"] {
    expect draft_after("4{opening}{editing_keys.replace("y", "").replace("n", "")}")
      == threaded("4234")
  }
}

// Types a generated key, and closes a dialog that would swallow the next ones.
fn Bench.press_any(edit self, choice: u8) {
  _ = @press("{Char(editing_keys[Int(choice) % editing_keys.size])}")
  if @app.dialog is some(:yarn) { _ = @press(escape) }
}

test "whatever is typed, undo goes back through every draft" (
  small: SmallDraft,
  choices: List<u8>,
) {
  var bench = Bench.new(small.draft()), versions: List<Draft> = [small.draft()]
  for choice in choices.first_items(60) {
    key = editing_keys[Int(choice) % editing_keys.size]
    bench.press_any(choice)
    draft = bench.app.editor.draft
    if draft == versions[versions.size - 1] { continue }
    if key == 'u' { _ = versions.pop() } else { versions.push(draft) }
    expect draft == versions[versions.size - 1]
  }

  _ = bench.press(escape)
  for version in reverse versions {
    expect bench.app.editor.draft == version
    _ = bench.press("u")
  }

  expect bench.app.notice == "There's nothing to undo."
}

test "whatever is typed, the cursor is on the screen" (
  choices: List<u8>,
  columns: Columns,
  rows: Rows,
) {
  var bench = Bench.new(draft_of("1234".repeat(9), twill_ties, "4321".repeat(5)))
  bench.session.resize((columns, rows))
  for choice in choices.first_items(60) {
    bench.press_any(choice)
    if bench.app.dialog is not none { continue }
    expect bench.frame().cursor is some((column, row))
      and 0 <= column < columns
      and 0 < row < rows - 3
  }
}

test "a long session of arbitrary keys, on screens of any size, can all be undone" {
  var bench = Bench.new(twill()), rng = random.new(7)
  for _ in 0..4000 {
    bench.session.resize((rng.below(60), rng.below(20)))
    bench.press_any(u8(rng.below(256)))
  }

  expect bench.app.is_modified()
  _ = bench.press(escape + "u".repeat(4000))
  expect bench.app.editor.draft == twill()
}
