// Opens the largest WIF that's allowed in the built program, PROGRAM, exports it and opens that.
// Then it tries to export through a symbolic link, and drops the unused shafts of one as large.
import exec
import file_details
import io
import settings
import ./window { Window }

// A twill that lifts two of its 256 shafts in each pick.
fn largest_lift_plan() -> Text {
  var text = "[WEAVING]\nShafts=256\n[WARP]\nThreads=100000\n[WEFT]\nThreads=100000\n[THREADING]\n"
  for end in 0..100_000 { text.add("{end + 1}={end % 256 + 1}\n") }
  text.add("[LIFTPLAN]\n")
  for pick in 0..100_000 {
    text.add("{pick + 1}={pick % 256 + 1},{(pick + 1) % 256 + 1}\n")
  }

  text
}

// Threads it again, on the odd shafts alone.
fn with_gaps(take text: Text) -> Text {
  text.add("[THREADING]\n")
  for end in 0..100_000 { text.add("{end + 1}={end * 2 % 256 + 1}\n") }
  text
}

fn open(command: exec.Command) -> Window {
  var window = Window.start(command)
  window.press("", "100,000 ends × 100,000 picks, 256 shafts, 256 treadles")
  window.press("\t\t", "pick 1 of 100000, treadle 1, on 1+2")
  window
}

fn main() {
  program = settings.program("PROGRAM") else panic("PROGRAM isn't set")
  io.save("large.wif", largest_lift_plan())
  var window = open("{program} large.wif")
  window.press("N", "pick 100000 floats on the face for 254 ends")
  window.press("eout\r", "Exported out.wif.")
  window.quit()

  window = open("{program} out.wif")
  window.press("eagain\r", "Exported again.wif.")
  if io.read("again.wif") != io.read("out.wif") { panic("it didn't open as it was exported") }

  io.save("kept.txt", "kept")
  file_details.make_symlink("kept.txt", "link.wif")
  window.press("elink\r", "link.wif is already there.")
  window.press("y", "Not exported")
  window.press("iebig\r", "Not exported: the most is 100,000")
  window.press("u", "100,000 picks")
  window.quit()
  if io.read_text("kept.txt") != "kept" { panic("it wrote through a link") }

  io.save("gaps.wif", with_gaps(largest_lift_plan()))
  window = open("{program} gaps.wif")
  window.press("z", "128 ties would be lost.")
  window.press("y", "100,000 ends × 100,000 picks, 128 shafts, 256 treadles")
  window.press("u", "256 shafts, 256 treadles")
  window.quit()
}
