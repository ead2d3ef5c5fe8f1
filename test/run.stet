// Types into the built program, PROGRAM, on a terminal of its own, and checks what it draws.
// It builds a draft far larger than any loom's, finds a float in it, saves it and reopens it.
// Then it holds down the key that doubles it.
import exec
import net
import settings
import tasks
import extra/tui

// Plays the program's output on `screen`, which is a terminal emulator, until that shows `text`.
fn wait_for(terminal: net.Conn, edit screen: tui.Pane, text: Str) {
  while not screen.frame(0).text().contains(text) {
    output = tasks.limit_waits(10s, () => terminal.next()) catch _ { none }
    _ = screen.push(output else panic("it didn't show {text}, but {screen.frame(0).text()}"))
  }
}

// Runs the program. Each step has some keys, and a text that the screen has to show after them.
fn run(steps: [(Str, Str)]) {
  program = settings.program("PROGRAM") else panic("PROGRAM isn't set")
  options = exec.Start {
    input: :terminal,
    output: :terminal,
    rows: 24,
    columns: 80,
    input_permit: exec.any_input(),
  }

  :started(child) = exec.start("{program} towel.draft", options) else panic("it didn't start")
  terminal = Exec.stream(child, :input) else panic("it has no terminal")
  var screen = tui.Pane.new(80, 24, 0)
  wait_for(terminal, edit screen, "towel.draft")
  for (keys, text) in steps {
    terminal.add(keys.bytes)
    wait_for(terminal, edit screen, text)
  }

  terminal.add("q".bytes)

  // Read to the end, since it can't end while the terminal's buffer is full.
  while tasks.limit_waits(10s, () => terminal.next()) is not none {}
  if not exec.wait_for_end(child) is :exited(0) { panic("it didn't end cleanly") }
}

fn main() {
  doubled = "ar".repeat(12)
  float = "16384/16384: pick 32767 floats on the face for 4 ends"
  run([
    ("", "No float is longer than 3"),
    (doubled, "32,768 ends"),
    ("\t\t{doubled}", "32,768 picks"),
    ("\t\tam", "16,384 floats longer than 3"),
    ("N", float),
    ("s", "Saved towel.draft."),
  ])
  run([
    ("", "65,535 ends × 32,768 picks"),
    ("N", float),
    ("\ta{"m".repeat(30)}", "more than 100,000"),
  ])
}
