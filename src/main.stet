// weave [FILE]
//
// Edits a handweaving draft on the terminal. If FILE isn't there yet, saving creates it. A FILE
// that ends in .wif is only read, and has to be there.
import cli
import file_changes
import file_details
import io
import screen_io { ScreenIo }
import sockets
import system
import terminal
import unix { SignalKind }
import extra/term_ui as ui
import ./app { App }
import ./draft { Draft }
import ./patterns
import ./storage
import ./view

// Only saving or exporting a draft can replace a file.
claim never uses files except [
  files.read,
  file_changes.snapshot,
  file_details.make_folder,
  io.save_new,
  storage.DraftFile.save,
  storage.export,
]

// Edits a handweaving draft.
data Options { file: cli.File? }

Options is cli.Cli { file as "FILE" }

const stop_signals: List<SignalKind> = [:hup, :int, :quit, :term]

// How long the program has to finish after a signal such as SIGTERM.
const time_to_stop = 5s

// No key uses Alt, so Esc and a quick second key are two keys.
const screen_options = ui.Options { uses_mouse: false, uses_alt: false }

// Takes over the terminal, runs the view until it ends, and then puts the terminal back.
fn run_on_screen(edit app: App) -> ui.Ending {
  (ending, received) = terminal.full_screen(time_to_stop, screen => with ScreenIo = screen.io() {
    ui.run(edit app, screen_options, (edit draft, edit provider) => with ui.View = edit provider {
      view.show(edit draft)
    })
  })

  // If a signal stopped the program, it exits by that signal once main has returned.
  if received is some(signal) { Signals.exit_with_signal(signal) }
  ending
}

fn start(given: cli.File?) -> App {
  named = given else return App.new(patterns.first_draft())
  if storage.is_wif(named.text()) {
    var app = App.new(patterns.first_draft())
    app.open_wif(named.path(), named.text())
    return app
  }

  (file, saved) = storage.open(named.path(), named.text())
  if saved is some(draft) { return App.new(draft, file) }
  App { ..App.new(patterns.first_draft(), file), notice: "This file is new. Saving creates it." }
}

// Keeps changes that there was no chance to ask about, as when the terminal is closed. They don't
// go in the draft's own file, since the weaver may not have wanted them.
fn rescue(draft: Draft) {
  path = storage.rescue(draft) catch problem {
    Console.print(storage.encode(draft))
    reason = system.unquoted_line(problem.message)
    return Log.line("weave: your changes couldn't be saved, so they're printed instead: {reason}")
  }

  Log.line("weave: your unsaved changes are in {path}")
}

fn edit_and_rescue(edit app: App) -> u8 {
  code: u8 = {
    match run_on_screen(edit app) {
      :quit => 0
      :interrupted => 130  // as a shell reports Ctrl-C
    }
  } catch e {
    io.report(1, "weave: can't use the terminal: {e}")
  }

  if app.is_modified() and not app.has_quit { rescue(app.editor.draft) }
  code
}

fn main() -> u8 {
  options = cli.read<Options>("weave") catch e { return cli.report(e) }
  var app = start(options.file) catch problem {
    return io.report(1, "weave: {system.unquoted_line(problem.message)}")
  }

  app.look.colors = terminal.palette(:output)
  app.look.shows_yarns = app.look.colors is not (:plain | :no_color)

  // The screen catches these signals while it's up. After that, they'd cut the rescue short.
  sockets.ignore_signals(stop_signals, () => edit_and_rescue(edit app))
}
