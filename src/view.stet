// What the screen shows.
import extra/term_ui as ui
import extra/tui { Run, Style }
import ./app { App }
import ./dialogs
import ./editor { Editor }
import ./floats { Survey }
import ./keys
import ./layout
import ./sheet
import ./status

const hints = "Tab grid  Space toggle  v select  r repeat  m mirror  c color  u undo  q quit"

// This runs again after every key, so it changes the state only inside a handler.
pub fn show(edit app: App) {
  keys.handle(edit app)
  survey = Survey.of(app.editor.draft)
  ui.label(status.summary(app), align: :right)
  ui.canvas((edit frame) => sheet.draw(edit frame, app.editor, survey, app.look))
  float_line(survey)
  ui.row(gap: 1, () => {
    ui.label(status.place(app.editor), width: :fill)
    yarn_shelf(app.editor)
  })

  if app.notice.is_empty() {
    ui.label(hints, style: Style { dim: true })
  } else {
    ui.label(app.notice, style: Style { bold: true })
  }

  dialogs.show(edit app)
}

fn float_line(survey: Survey) {
  ui.row(gap: 1, () => {
    if status.warning(survey) is some(warning) {
      ui.label("! {warning}", style: Style { color: :red, bold: true }, width: :fill)
    } else {
      ui.label(
        "No float is longer than {survey.draft.max_float}",
        style: Style { color: :green },
        width: :fill,
      )
    }

    ui.label("+ - limit", style: Style { dim: true })
  })
}

const yarns_shown = 12

fn yarn_shelf(editor: Editor) {
  (shelf, current) = editor.shelf()
  first = layout.first_shown(current, shelf.size, yarns_shown)
  var runs: List<Run> = [Run { text: "{editor.yarn.name()} " }]
  for yarn in shelf[first..].first_items(yarns_shown) {
    runs.push(Run {
      text: if yarn == editor.yarn { "[]" } else { "  " },
      style: sheet.on_yarn(yarn),
    })
  }

  ui.styled_text(runs, wraps: false)
}
