// Runs the editor on the terminal, and rescues changes that there was no chance to ask about, as
// when the terminal is closed. They don't go in the draft's own file, since the weaver may not have
// wanted them.
//
// One key can keep the editor busy for any length of time. So the rescue waits on a thread of its
// own, and the editor hands it each draft before the screen shows that draft.
import cores
import io
import screen_io { ScreenIo }
import sockets { SignalQueue }
import system
import tasks
import terminal
import unix { SignalKind }
import extra/term_ui as ui
import ./app { App }
import ./draft { Draft }
import ./storage { FileProblem }
import ./view

// All that a rescue needs of an App. It shares the drafts, so it's cheap to make at every key.
data Work { draft: Frozen<Draft>, baseline: Frozen<Draft>, has_quit: Bool }

fn Work.of(app: App) -> Work {
  claim result.draft.value == app.editor.draft
  claim result.needs_rescue() == (app.editor.draft != app.baseline.value and not app.has_quit)

  Work { draft: app.editor.survey.draft, baseline: app.baseline, has_quit: app.has_quit }
}

fn Work.needs_rescue(self) -> Bool { @draft.value != @baseline.value and not @has_quit }

// While it's leaving, the editor may still be busy with its last key.
type Stage = editing | leaving | left

// What the two threads share. `problem` is why the rescue failed, if it did.
type State { work: Work, stage: Stage = :editing, problem: FileProblem? = none }
  // Once the editor is leaving, it doesn't go back, and the work to rescue is settled.
  claim every method {
    if old @stage is not :editing { @stage is not :editing and identical(@work, old @work) }
  }

locked port Session = State {
  hand_over,
  start_leaving,
  finish_leaving,
  give_up,
  latest_work,
  current_stage,
  rescue_problem,
}

const stage_changed = tasks.Notify.new()

fn State.hand_over(edit self, take work: Work) {
  claim if old @stage is :editing { identical(@work, old work) }

  if @stage is :editing { @work = work }
}

fn State.start_leaving(edit self) -> Work {
  claim @stage is not :editing and identical(result, old @work)

  if @stage is :editing { @stage = :leaving }
  stage_changed.wake_all()
  @work
}

fn State.finish_leaving(edit self) {
  @stage = :left
  stage_changed.wake_all()
}

fn State.give_up(edit self, take problem: FileProblem) { @problem = problem }

fn State.latest_work(self) -> Work { @work }

fn State.current_stage(self) -> Stage { @stage }

fn State.rescue_problem(self) -> FileProblem? { @problem }

fn is_leaving() -> Bool { Session.current_stage() is not :editing }

fn wait_until_leaving() { _ = stage_changed.wait_until(forever, is_leaving) }

const stop_signals: List<SignalKind> = [:hup, :int, :quit, :term]

// This is how a shell reports Ctrl-C.
const interrupted: u8 = 130

// Returns the program's exit code.
pub fn run(app: App) -> u8 {
  // The screen catches these signals while it's up. After that, they'd cut the last words short.
  sockets.ignore_signals(stop_signals, () => with Session = State { work: Work.of(app) } {
    code = run_on_screen(app) catch e { io.report(1, "weave: can't use the terminal: {e}") }
    if Session.rescue_problem() is some(problem) {
      Console.print(storage.encode(Session.latest_work().draft.value))
      reason = system.unquoted_line(problem.message)
      Log.line("weave: your changes couldn't be saved, so they're printed instead: {reason}")
    }

    code
  })
}

// Takes over the terminal, runs both threads until they end, and then puts the terminal back.
fn run_on_screen(app: App) -> u8 {
  // The screen would end the program at its time limit, or at a second SIGINT, whether or not the
  // work was safe. So it has no limit, and doesn't see SIGINT. It has to see the other signals, or
  // `kill` couldn't end an editor that's suspended.
  (_, received) = terminal.full_screen(forever, screen => sockets.ignore_signals([:int], () => {
    sockets.receive_signals(stop_signals, signals => {
      cores.each(2, core => if core == 0 { run_editor(app, screen) } else { stand_by(signals) })
    })
  }))

  // If a signal stopped the program, it exits by that signal once main has returned.
  if received is some(signal) { Signals.exit_with_signal(signal) }
  if Session.latest_work().has_quit { 0 } else { interrupted }
}

// No key uses Alt, so Esc and a quick second key are two keys.
const screen_options = ui.Options { uses_mouse: false, uses_alt: false }

fn run_editor(take app: App, screen: terminal.Screen) {
  with ScreenIo = screen.io() {
    _ = tasks.cancel_when(() => ui.run(edit app, screen_options, show), wait_until_leaving)
  }

  Session.finish_leaving()
}

// A key is handled in one call of this, and drawn in a later one. So a change that comes too late
// for the rescue is never shown.
fn show(edit app: App, edit provider: ui.ViewProvider) {
  with ui.View = edit provider {
    if is_leaving() { return ui.quit() }
    view.show(edit app)
  }

  Session.hand_over(Work.of(app))
}

// Once the work is safe, a key that's under way gets this long to finish, since it may be a save.
const time_to_finish = 3s

// Waits for a signal or for the editor to end, and then rescues the work.
fn stand_by(signals: SignalQueue) {
  received = tasks.cancel_when(() => signals.next(), wait_until_leaving)

  // The screen cancels this task at a signal, maybe before that signal has been read.
  tasks.uncanceled(
    forever,
    () => leave(Session.start_leaving(), received else signals.next(wait: 0s)),
  )
}

fn leave(work: Work, received: SignalKind?) {
  // It rescues just the work that needs it, and doesn't hurry the program's end until that's safe.
  claim (storage.rescue called) == work.needs_rescue() and storage.rescue.calls.size <= 1
  claim before storage.rescue(draft) { draft == work.draft.value }
  claim before Signals.exit_with_signal(_) { not work.needs_rescue() or storage.rescue returned _ }
  claim before tasks.Exit.quit(_) { not work.needs_rescue() or storage.rescue returned _ }

  var rescued: Text? = none
  if work.needs_rescue() {
    rescued = storage.rescue(work.draft.value) catch problem { return Session.give_up(problem) }
  }

  // This starts the runtime's own timer, which ends the program even if the terminal is stuck.
  if received is some(signal) { Signals.exit_with_signal(signal) }
  if rescued is some(path) { Log.line("weave: your unsaved changes are in {path}") }
  has_left = stage_changed.wait_until(time_to_finish, () => Session.current_stage() is :left)
  if not has_left { tasks.quit(interrupted) }
}
