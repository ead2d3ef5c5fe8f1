// weave [FILE]
//
// Edits a handweaving draft on the terminal. If FILE isn't there yet, saving creates it. A FILE
// that ends in .wif is only read, and has to be there. Any other with no slash gets .draft, unless
// it ends in that already, or is there as it's typed.
import cli
import file_changes
import file_details
import io
import system
import terminal
import ./app { App }
import ./patterns
import ./session
import ./storage

// Only saving or exporting a draft can replace a file.
claim never uses files except [
  files.read,
  file_changes.snapshot,
  file_details.make_folder,
  io.save_new,
  storage.DraftFile.save,
  storage.export,
]

// Edits a handweaving draft.
data Options { file: cli.File? }

Options is cli.Cli { file as "FILE" }

fn start(given: cli.File?) -> App {
  named = given else return App.new(patterns.first_draft())
  match storage.from_command_line(named.path(), named.text()) {
    (path, :draft(name)) => start_on_draft(path, name)
    (path, :wif(name)) => {
      var app = App.new(patterns.first_draft())
      app.open_wif(path, name)
      app
    }
  }
}

fn start_on_draft(path: Path, name: Str) -> App {
  (file, saved) = storage.open(path, name)
  if saved is some(draft) { return App.new(draft, file) }
  App { ..App.new(patterns.first_draft(), file), notice: "This file is new. Saving creates it." }
}

fn main() -> u8 {
  options = cli.read<Options>("weave") catch e { return cli.report(e) }
  var app = start(options.file) catch problem {
    return io.report(1, "weave: {system.unquoted_line(problem.message)}")
  }

  app.look.colors = terminal.palette(:output)
  app.look.shows_yarns = app.look.colors is not (:plain | :no_color)
  session.run(app)
}
