// Runs a program on a terminal of its own, for the scripts to type into.
import exec
import net
import tasks
import extra/tui

// The screen is a terminal emulator, which the program's output is played on.
// `patience` is how long the program may go without any.
pub type Window { child: exec.Child, terminal: net.ConnId, screen: tui.Pane, patience: Duration }

pub fn Window.start(
  command: exec.Command,
  folder: Path = ".",
  take settings: List<exec.EnvVar> = [],
  patience: Duration = 10s,
) -> Window {
  options = exec.Start {
    input: :terminal,
    output: :terminal,
    error: :terminal,
    rows: 24,
    columns: 80,
    folder,
    settings,
    input_permit: exec.any_input(),
  }

  :started(child) = exec.start(command, options) else panic("it didn't start")
  terminal = Exec.stream(child, :input) else panic("it has no terminal")
  Window { child, terminal, screen: tui.Pane.new(80, 24, 0), patience }
}

// Types some keys, and waits until the screen shows `text`.
pub fn Window.press(edit self, keys: Str, text: Str) {
  @terminal.add(keys.bytes)
  while not @screen.frame(0).text().contains(text) {
    output = tasks.limit_waits(@patience, () => @terminal.next()) catch _ { none }
    _ = @screen.push(output else panic("it didn't show {text}, but {@screen.frame(0).text()}"))
  }
}

// The program can't end while the terminal's buffer is full.
fn Window.read_to_end(self) -> Text {
  var output = List<u8>()
  while tasks.limit_waits(@patience, () => @terminal.next()) is some(more) { output.extend(more) }
  output.utf8_lossy()
}

pub fn Window.quit(self) {
  @terminal.add("q".bytes)
  _ = @read_to_end()
  if not exec.wait_for_end(@child) is :exited(0) { panic("it didn't end cleanly") }
}

// Types a key 30 times a second until the program ends, and returns what it prints meanwhile.
pub fn Window.hold(self, key: Str) -> Text {
  output = tasks.cancel_when(
    () => @read_to_end(),
    () => {
      while tasks.sleep(33ms) is :woke {
        @terminal.add(key.bytes) catch _ {}  // The program may have just ended.
      }
    },
  )

  _ = exec.wait_for_end(@child)
  output
}

// Sends SIGTERM to a program that may be ending already, and waits for it to end.
pub fn Window.hurry(self) {
  _ = Exec.signal(@child, :term, group: false)
  _ = @read_to_end()
  _ = exec.wait_for_end(@child)
}

// Sends SIGTERM, and returns what the program then prints.
pub fn Window.terminate(self) -> Text {
  :done = Exec.signal(@child, :term, group: false) else panic("it can't be signaled")
  output = @read_to_end()
  if not exec.wait_for_end(@child) is :killed(15) { panic("it didn't end by the signal") }
  output
}

// Closes the terminal, and waits for the program to end.
pub fn Window.close(self) {
  Net.close(@terminal)
  _ = exec.wait_for_end(@child)
}
