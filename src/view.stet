// What the screen shows.
import extra/term_ui as ui
import extra/tui { Style }
import ./app { App }
import ./keys
import ./sheet
import ./status

const hints = "Tab next grid  Space toggle  v select  r repeat  m mirror  u undo  q quit"

// This runs again after every key, so it changes the state only inside a handler.
pub fn show(edit app: App) {
  keys.handle(edit app)
  ui.canvas((edit frame) => sheet.draw(edit frame, app.editor))
  ui.label(status.place(app.editor))
  if app.notice.is_empty() {
    ui.label(hints, style: Style { dim: true })
  } else {
    ui.label(app.notice, style: Style { bold: true })
  }
}
