// What the screen shows.
import colors { ColorSupport }
import extra/term_ui as ui
import extra/tui { Run, Style }
import ./app { App }
import ./dialogs
import ./draft { Loss }
import ./editor { Editor }
import ./floats { Float, Survey }
import ./keys { is_typed }
import ./layout
import ./sheet
import ./status
import ./storage { DraftFile }

const usual_hints = "? help  Tab grid  Space toggle  v select  c color  o open  s save  q quit"
const selection_hints = "r repeat  m mirror  f flip  c color  x delete  Esc deselect"

// This runs again after every key, so it changes the state only inside a handler.
pub fn show(edit app: App) {
  // Wherever a key is handled, only `d` or `y` gives up work. dialogs.show says in which dialog.
  claim before App.depart(left, _) {
    left.editor.draft == left.baseline.value or last is_typed('d') returned true
  }

  claim before Editor.remove_slot(_, _, agreed) {
    agreed == Loss {} or last is_typed('y') returned true
  }

  claim before Editor.drop_unused(_, agreed_ties) {
    agreed_ties == 0 or last is_typed('y') returned true
  }

  claim before DraftFile.save(_, _, may_replace) {
    not may_replace or last is_typed('y') returned true
  }

  claim before storage.export(_, _, may_replace) {
    not may_replace or last is_typed('y') returned true
  }

  keys.handle(edit app)
  title_line(app)
  ui.canvas((edit frame) => sheet.draw(edit frame, app.editor, app.look))
  float_line(app.editor.survey.value, app.editor.current_float())
  ui.with_size(height: :fit, children: (columns, _) => status_lines(app, columns))
  dialogs.show(edit app)
  if app.has_quit { ui.quit() }
}

// If there's too little room, the title is cut short and then the summary, but never the mark.
fn title_line(app: App) {
  (mark, summary) = (status.unsaved_mark(app), " {status.summary(app)}")
  bold = Style { bold: true }
  ui.with_size(height: :fixed(1), children: (columns, _) => ui.row(() => {
    room = max(columns - mark.size - tui.display_width(summary), 1)
    ui.label(status.title(app), style: bold, width: :at_most(room))
    ui.label(mark, style: bold, width: :fixed(mark.size))
    ui.label(summary, align: :right, width: :fill)
  }))
}

fn float_line(survey: Survey, current: Float?) {
  limit = survey.draft.max_float
  warning = status.warning(survey, current) else return ui.styled_text(
    runs: [
      Run { text: "No float is longer than {limit}", style: Style { color: :green } },
      Run { text: "   + - limit", style: Style { dim: true } },
    ],
    wraps: false,
  )

  ui.styled_text(
    runs: [
      Run { text: "! {warning}", style: Style { color: :red, bold: true } },
      Run {
        text: if current is none { "   n next  + - limit" } else { "" },
        style: Style { dim: true },
      },
    ],
    wraps: false,
  )
}

// If a pick's several treadles don't fit on the first line, they take the place of the hints.
fn status_lines(app: App, columns: Int) {
  (place, shelf) = (status.place(app.editor), yarn_shelf(app.editor, app.look.colors))
  treadles = status.pressed_treadles(app.editor)
  whole = if treadles.is_empty() { place } else { "{place}, on {treadles.join("+")}" }
  fits = whole.size + 1 + shelf.sum(run => run.text.size) <= columns
  ui.row(gap: 1, () => {
    ui.label(if fits { whole } else { place }, width: :fill)
    ui.styled_text(shelf, wraps: false)
  })

  if not app.notice.is_empty() and app.dialog is none {
    ui.label(app.notice, style: Style { bold: true })
  } else if not fits and treadles.size > 1 {
    // A line breaks at a space, so no number is cut in two.
    ui.text("On {treadles.join(", ")}")
  } else {
    hints = if app.editor.selection() is none { usual_hints } else { selection_hints }
    ui.label(hints, style: Style { dim: true })
  }
}

const yarns_shown = 12

fn yarn_shelf(editor: Editor, support: ColorSupport) -> List<Run> {
  (shelf, current) = editor.shelf()
  first = layout.first_shown(current, shelf.size, yarns_shown)
  var runs: List<Run> = [Run { text: "{editor.yarn.name()} " }]
  for yarn in shelf[first..].first_items(yarns_shown) {
    runs.push(Run {
      text: if yarn == editor.yarn { "[]" } else { "  " },
      style: sheet.on_yarn(yarn, support),
    })
  }

  runs
}
