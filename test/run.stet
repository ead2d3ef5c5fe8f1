// Types into the built program, PROGRAM, on a terminal of its own, and checks what it draws.
// It builds a draft far larger than any loom's, finds a float in it, saves it and reopens it.
// Then it holds down the key that doubles it.
import settings
import ./window { Window }

// Runs the program. Each step has some keys, and a text that the screen has to show after them.
fn run(steps: [(Str, Str)]) {
  program = settings.program("PROGRAM") else panic("PROGRAM isn't set")
  var window = Window.start("{program} towel.draft")
  window.press("", "towel.draft")
  for (keys, text) in steps { window.press(keys, text) }
  window.quit()
}

fn main() {
  doubled = "ar".repeat(12)
  float = "16384/16384: pick 32767 floats on the face for 4 ends"
  run([
    ("", "No float is longer than 3"),
    (doubled, "32,768 ends"),
    ("\t\t{doubled}", "32,768 picks"),
    ("\t\tam", "16,384 floats longer than 3"),
    ("N", float),
    ("s", "Saved towel.draft."),
  ])
  run([
    ("", "65,535 ends × 32,768 picks"),
    ("N", float),
    ("\ta{"m".repeat(30)}", "more than 100,000"),
  ])
}
