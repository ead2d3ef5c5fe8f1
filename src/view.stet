// What the screen shows, and what each key does.
import extra/term_ui as ui
import ./app { App }
import ./sheet

// This runs again after every key, so it changes the state only inside a handler.
pub fn show(edit app: App) {
  ui.canvas((edit frame) => sheet.draw(edit frame, app.draft))
  if ui.is_pressed(:char('q'), help: "quit") { ui.quit() }
  ui.key_help()
}
