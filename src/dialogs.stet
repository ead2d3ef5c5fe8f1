// The dialogs, and their keys. Esc closes any of them, and changes nothing.
import extra/term_ui as ui
import extra/tui { Style }
import ./app { App, Departure, Source }
import ./draft { Loss, Side, Unused }
import ./editor { Editor }
import ./keys { is_typed }
import ./storage { DraftFile }

pub fn show(edit app: App) {
  // Work is given up only by the key that agrees to it, in the dialog that asked about it.
  spec question = old app.dialog
  claim before App.depart(left, _) {
    left.editor.draft == left.baseline.value
      or (question is some(:unsaved(_)) and last is_typed('d') returned true)
  }

  claim before Editor.remove_slot(_, side, agreed) {
    question is some(:remove_slot(asked, told))
      and (asked, told) == (side, agreed)
      and last is_typed('y') returned true
  }

  claim before Editor.drop_unused(_, agreed_ties) {
    question is some(:drop_unused(told))
      and told.ties == agreed_ties
      and last is_typed('y') returned true
  }

  claim before DraftFile.save(_, _, may_replace) {
    not may_replace or (question is some(:replace(_, _)) and last is_typed('y') returned true)
  }

  claim before storage.export(_, name, may_replace) {
    not may_replace
      or (question is some(:replace_export(asked))
        and asked == name
        and last is_typed('y') returned true)
  }

  dialog = app.dialog else return
  match dialog {
    :help => help_dialog(edit app)
    :yarn => yarn_dialog(edit app)
    :remove_slot(side, loss) => remove_slot_dialog(edit app, side, loss)
    :drop_unused(unused) => drop_unused_dialog(edit app, unused)
    :open(sources) => open_dialog(edit app, sources)
    :unsaved(departure) => unsaved_dialog(edit app, departure)
    :file_name(then) => if ask_for_name(edit app, "Save as", "save in the current folder") {
      app.save_as_typed(then)
    }
    :export_name => if ask_for_name(edit app, "Export as WIF", "export to the current folder") {
      app.export_as_typed()
    }
    :replace(file, then) => if confirm_replace(edit app, file.name, was_changed: file.exists()) {
      app.save_to(file, may_replace: true, then: then)
    }
    :replace_export(name) => if confirm_replace(edit app, name) {
      app.export(name, may_replace: true)
    }
  }
}

// Ends every dialog with what went wrong, if anything did, and its keys.
fn footer(edit app: App, hints: Str) {
  ui.text(if app.notice.is_empty() { " " } else { app.notice }, style: Style { color: :red })
  ui.text("{hints}   Esc cancel", style: Style { dim: true })
  if ui.is_pressed(:escape) { app.dialog = none }
}

// Ends a dialog that asks a question, and returns true if the answer is yes.
fn is_confirmed(edit app: App, action: Str) -> Bool {
  footer(edit app, "y {action}")
  if is_typed('n') { app.dialog = none }
  is_typed('y')
}

fn help_dialog(edit app: App) {
  ui.dialog("help", "Keys", width: :fixed(76), children: () => {
    ui.row(gap: 3, () => for entries in keys.help { help_column(entries) })
    ui.label("")
    ui.label("Esc close", style: Style { dim: true })
    if ui.is_pressed(:escape) or is_typed('?') or is_typed('q') { app.dialog = none }
  })
}

fn help_column(entries: [(Text, Text)]) {
  width = entries.map(((key, _)) => key.char_count()).max() else 0
  ui.column(
    () => for (key, action) in entries {
      if key.is_empty() {
        ui.label(action, style: Style { color: :cyan, bold: true })
      } else {
        ui.label("{key.pad_end(width)}  {action}")
      }
    }
  )
}

fn yarn_dialog(edit app: App) {
  ui.dialog("yarn", "Yarn color", () => {
    if ui.text_input("color", edit app.typed, placeholder: "#8a5a2b, or a name such as salmon") {
      app.take_typed_yarn()
    }

    footer(edit app, "Enter choose")
  })
}

fn remove_slot_dialog(edit app: App, side: Side, loss: Loss) {
  slot = "{side.slot_noun} {app.editor.draft.slot_count(side)}"
  fate = if side is :warp { "be left with no shaft" } else { "lose {slot}" }
  ui.dialog("remove", "Remove {slot}?", () => {
    threads = loss.threads.with_noun(side.thread_noun, "{side.thread_noun}s")
    if loss.threads > 0 { ui.text("{threads} would {fate}.") }
    if loss.ties > 0 {
      ui.text("{loss.ties.with_noun("tie", "ties")} would be lost.")
    }

    if is_confirmed(edit app, "remove it") { app.remove_slot(side, agreed: loss) }
  })
}

fn drop_unused_dialog(edit app: App, unused: Unused) {
  ui.dialog("drop", "Drop what's unused?", () => {
    ui.text("{unused.describe()} would go.")
    ui.text("{unused.ties.with_noun("tie", "ties")} would be lost.")
    if is_confirmed(edit app, "drop them") { app.drop_unused(agreed_ties: unused.ties) }
  })
}

const sources_shown = 12

fn open_dialog(edit app: App, sources: [Source]) {
  ui.dialog("open", "Open a draft", () => {
    height: ui.Length = :fixed(min(sources.size, sources_shown))
    app.chosen = ui.list("drafts", sources.size, app.chosen, height: height, item: row => {
      (title, kind) = match sources[row] {
        :ready_made(pattern) => (pattern.title, "ready-made")
        :file(:draft(name)) => (name, "saved")
        :file(:wif(name)) => (name, "WIF")
      }

      ui.row(gap: 1, () => {
        ui.label(title, width: :fill)
        ui.label(kind, style: Style { dim: true })
      })
    })

    if ui.is_pressed(:enter) { app.request(:open(sources[app.chosen])) }
    footer(edit app, "↑ ↓ choose   Enter open")
  })
}

fn unsaved_dialog(edit app: App, departure: Departure) {
  ui.dialog("unsaved", "Save your changes?", () => {
    ui.text("This draft has changes that aren't saved.")
    if is_typed('s') { app.save(then: departure) }
    if is_typed('d') { app.depart(departure) }
    footer(edit app, "s save   d discard")
  })
}

// Asks what to call a file, and returns true when a name is entered.
fn ask_for_name(edit app: App, title: Str, action: Str) -> Bool {
  var is_entered = false
  ui.dialog(title, title, () => {
    is_entered = ui.text_input("name", edit app.typed, placeholder: "a name, such as tea-towel")
    footer(edit app, "Enter {action}")
  })

  is_entered
}

// Says why a file is in the way, and returns true if the weaver agrees to replace it.
fn confirm_replace(edit app: App, name: Str, was_changed: Bool = false) -> Bool {
  reason = if was_changed { "was changed by another program" } else { "is already there" }
  var is_agreed = false
  ui.dialog("replace", "Replace the file?", () => {
    ui.text("{name} {reason}.")
    is_agreed = is_confirmed(edit app, "replace it")
  })

  is_agreed
}
