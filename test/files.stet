// Runs the built program, PROGRAM, on a real symbolic link, and in a folder that has been removed.
import exec
import file_details
import io
import settings
import ./window { Window }

fn check_link_opens_but_is_not_saved(program: exec.Command) {
  var window = Window.start("{program} real")
  window.press("", "real.draft")
  window.press("ams", "Saved real.draft.")
  window.quit()
  saved = io.read("real.draft")

  file_details.make_symlink("real.draft", "link.draft")
  window = Window.start("{program} link")
  window.press("", "15 ends")
  window.press(">s", "Not saved: access is denied (link.draft)")
  window.press("", "link.draft *")
  window.press("u", "4 shafts")
  window.quit()
  if io.read("real.draft") != saved { panic("it wrote through a link") }
}

fn check_ready_made_drafts_need_no_folder(program: exec.Command) {
  io.make_folders("current")
  var window = Window.start(program, folder: "current")
  window.press("", "8 ends")
  io.remove_tree("current")
  window.press("o", "Can't list the drafts")
  for title in [
    "Plain weave", "2/2", "3/1", "Herringbone", "Goose-eye", "Houndstooth", "Eight-shaft",
  ] {
    window.press("", title)
  }

  window.press("\r", "4 ends × 4 picks, 4 shafts, 2 treadles")
  window.quit()
}

fn main() {
  program = settings.program("PROGRAM") else panic("PROGRAM isn't set")
  check_link_opens_but_is_not_saved(program)
  check_ready_made_drafts_need_no_folder(program)
}
