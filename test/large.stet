// Large drafts with an unsaved change, for the scripts that stop the built program, PROGRAM.
import io
import random
import settings
import tasks
import ./window { Window }

// A 2/2 twill with this many ends and picks.
pub fn twill(threads: Size) -> Text {
  var text = "[WEAVING]\nShafts=4\nTreadles=4\n[TIEUP]\n1=1,2\n2=2,3\n3=3,4\n4=1,4\n"
  for (side, grid) in [("WARP", "THREADING"), ("WEFT", "TREADLING")] {
    text.add("[{side}]\nThreads={threads}\n[{grid}]\n")
    for thread in 0..threads { text.add("{thread + 1}={thread % 4 + 1}\n") }
  }

  text
}

// A lift plan on 32 shafts whose picks all differ, which makes each edit slow.
fn lift_plan(threads: Size) -> Text {
  var text = "[WEAVING]\nShafts=32\n[WEFT]\nThreads={threads}\n[WARP]\nThreads={threads}\n"
  text.add("[THREADING]\n")
  for end in 0..threads { text.add("{end + 1}={end % 32 + 1}\n") }

  text.add("[LIFTPLAN]\n")
  var rng = random.new(1)
  shafts = List.filled_by(32, shaft => "{shaft + 1}")
  for pick in 0..threads {
    text.add("{pick + 1}={shafts.filter(_ => rng.below(2) == 0).join(",")}\n")
  }

  text
}

// Opens the WIF from an empty folder, and adds a shaft.
pub fn with_shaft_added(wif: Str, patience: Duration = 10s) -> Window {
  program = settings.program("PROGRAM") else panic("PROGRAM isn't set")
  io.save("large.wif", wif)
  io.remove_tree("current")
  io.make_folders("current")
  var window = Window.start("{program} ../large.wif", folder: "current", patience: patience)
  window.press("", "Untitled")
  window.press(">", "Untitled *")
  window
}

// Checks that the folder holds nothing but one rescue, with every end and pick.
pub fn check_rescued(shafts: Size, threads: Size) {
  names = io.list_names("current")
  if names != ["recovered-1.draft"] { panic("the folder has {names}") }
  saved = io.read_text("current/recovered-1.draft")
  if not saved.contains("\"shafts\":{shafts},") { panic("the new shaft was lost") }
  if saved.count(`"slots"`) != 2 * threads { panic("some threads were lost") }
}

// Types ahead on a lift plan, and closes the terminal. Then it does the same with SIGTERM.
pub fn check_rescue_while_busy(threads: Size, keys: Str, patience: Duration = 10s) {
  wif = lift_plan(threads)
  for closes in [true, false] {
    var window = with_shaft_added(wif, patience)
    window.press(keys, "")
    _ = tasks.sleep(500ms)
    if closes {
      window.close()
    } else if not window.terminate().contains("are in recovered-1.draft") {
      panic("the file isn't named")
    }

    check_rescued(shafts: 33, threads: threads)
  }
}
