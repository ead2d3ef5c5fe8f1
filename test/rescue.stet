// Stops the built program, PROGRAM, while it has unsaved changes, and checks where they go. Only
// here is the folder really removed and the terminal really closed, under the program's limits.
import exec
import file_details
import io
import settings
import ./window { Window }

type Ending = closed | terminated

// Mirrors the threading and stops the program. Returns what it then printed.
fn interrupt(home: exec.EnvVar, removes_folder: Bool, ending: Ending) -> Text {
  io.make_folders("current")
  var window = Window.start(program(), folder: "current", settings: [home])
  window.press("", "8 ends")
  window.press("am", "15 ends")
  if removes_folder { io.remove_tree("current") }
  if ending is :terminated { return window.terminate() }
  window.close()
  ""
}

fn program() -> exec.Command { settings.program("PROGRAM") else panic("PROGRAM isn't set") }

fn check(is_true: Bool, what: Str) {
  if not is_true { panic("it isn't so that {what}") }
}

// Returns the shaft of each end, and then the treadle of each pick.
fn slots(saved: Str) -> Text {
  saved.split_text(`"slots":[`).list()[1..].map(rest => "{rest[0] - '0' + 1}").join("")
}

const mirrored = "123412343214321" + "12341234"

fn main() {
  io.make_folders("home")
  home_path = io.real_path("home")
  home = exec.any_env("HOME", "{home_path}")

  _ = interrupt(home, removes_folder: false, ending: :closed)
  check(
    slots(io.read_text("current/recovered-1.draft")) == mirrored,
    "they're in the current folder",
  )
  check(io.list_names("home").is_empty(), "the home folder is still empty")

  _ = interrupt(home, removes_folder: true, ending: :closed)
  first = io.read_text("home/weave-recovered/recovered-1.draft")
  check(slots(first) == mirrored, "they're in the home folder")
  var reopened = Window.start("{program()} home/weave-recovered/recovered-1.draft")
  reopened.press("", "15 ends × 8 picks")
  reopened.quit()

  io.save("home/weave-recovered/recovered-1.draft", "earlier")
  message = interrupt(home, removes_folder: true, ending: :terminated)
  check(message.contains("{home_path}/weave-recovered/recovered-2.draft"), "the file is named")
  check(io.read_text("home/weave-recovered/recovered-2.draft") == first, "they're in a new file")
  check(io.read_text("home/weave-recovered/recovered-1.draft") == "earlier", "the first is kept")

  io.remove_tree("home/weave-recovered")
  io.save("home/weave-recovered", "a plain file")
  for (variable, reason) in [(exec.unset("HOME"), "isn't set"), (home, "isn't a folder")] {
    printed = interrupt(variable, removes_folder: true, ending: :terminated)
    check(slots(printed) == mirrored, "they're printed")
    check(printed.contains("no such file") and printed.contains(reason), "both reasons are given")
  }

  check(io.read_text("home/weave-recovered") == "a plain file", "the plain file is kept")

  io.remove("home/weave-recovered")
  io.make_folders("elsewhere")
  file_details.make_symlink("../elsewhere", "home/weave-recovered")
  _ = interrupt(home, removes_folder: true, ending: :terminated)
  check(io.list_names("elsewhere") == ["recovered-1.draft"], "the linked folder has one file")
  check(io.read_text("elsewhere/recovered-1.draft") == first, "they're in the linked folder")
}
