// The dialogs, and their keys. Esc closes any of them, and changes nothing.
import extra/term_ui as ui
import extra/tui { Style }
import ./app { App }

pub fn show(edit app: App) {
  dialog = app.dialog else return
  match dialog {
    :yarn => yarn_dialog(edit app)
  }
}

// Ends every dialog with its keys.
fn footer(edit app: App, keys: Str) {
  ui.label("")
  ui.text("{keys}   Esc cancel", style: Style { dim: true })
  if ui.is_pressed(:escape) { app.dialog = none }
}

fn yarn_dialog(edit app: App) {
  ui.dialog("yarn", "Yarn color", () => {
    if ui.text_input("color", edit app.typed, placeholder: "#8a5a2b, or a name such as salmon") {
      app.take_typed_yarn()
    }

    footer(edit app, "Enter choose")
  })
}
