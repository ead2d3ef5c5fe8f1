// These tests stop the whole program while it has unsaved changes. The first few run it on a fake
// terminal. The rest run it on a simulated machine, with something in the way of a rescue.
import file_details
import io
import unix { SignalKind }
import server/scenarios {
  HostProcess, main_host, read_file, set_disk_fault, start_command, wait, write_file,
}
import ./bench { end }
import ./main
import ./patterns
import ./storage
import ./windows { file_of }

test "changes are rescued after a hangup, and no earlier file is replaced" with main {
  run_as_written()
  Fs.files["recovered-1.draft"] = copy "earlier".bytes
  Stdin.after(1s, "ar")
  Signals.after(2s, :hup)
  _ = main.main()
  expect storage.open_listed("recovered-2.draft").1.ends.size == 16
  expect Fs.files["recovered-1.draft"] == "earlier"
  expect Log.lines.any(line => line.contains("recovered-2.draft"))
}

test "changes are rescued if the input ends, even in the middle of a question" with main {
  run_as_written()
  Stdin.input = copy each("+", "+q", "+qs").bytes
  Stdin.stays_open = false
  _ = main.main()
  var expected = patterns.first_draft()
  expected.max_float = 4
  expect storage.open_listed("recovered-1.draft").1 == expected
}

test "a second Ctrl-C leaves at once, and rescues the changes" with main {
  run_as_written()
  Stdin.after(1s, "ar\x03")
  Stdin.after(2s, "\x03")
  expect main.main() == 130 and Fs.files.has("recovered-1.draft")
}

test "changes that were discarded aren't rescued" with main {
  run_as_written()
  Stdin.after(1s, "arqd")
  expect main.main() == 0 and Fs.files.is_empty()
}

test "changes that can't be rescued are printed" with main {
  run_as_written()
  Fs.free_bytes = 0
  Stdin.after(1s, "ar")
  Signals.after(2s, :term)
  _ = main.main()
  expect Stdout.out.contains(`{"stet_version":2,"shafts":4,`)
}

const home = "/home/ann"
const fallback = "/home/ann/weave-recovered"

type Current = writable | read_only | denied | failing

table Home                | can_be_written: Bool {
  usual                   | true
  unlistable              | true
  read_only_around_folder | true
  read_only               | false
  read_only_folder        | false
  plain_file              | false
  missing                 | false
  blank                   | false
  unset                   | false
}

fn all_files() -> Map<Text, List<u8>> { main_host().edit_disk(disk => disk.files) }

fn has_folder(path: Str) -> Bool { main_host().edit_disk(disk => disk.is_folder(path)) }

fn set_mode(folder: Path, mode: Int) {
  main_host().run_function(() => {
    io.make_folders(folder) catch e { panic("{e}") }
    file_details.chmod(folder, mode) catch e { panic("{e}") }
  })
}

// Writes earlier rescues, and returns the first name that's left free.
fn take_names(prefix: Str, taken: [Bool]) -> Text {
  for at, is_taken in taken {
    if is_taken { write_file("{prefix}recovered-{at + 1}.draft", "earlier") }
  }

  "{prefix}recovered-{(taken.find(false) else taken.size) + 1}.draft"
}

// Returns the first free name in the home folder.
fn prepare_home(state: Home, taken: [Bool]) -> Text {
  may_have_files = state is not (:read_only | :plain_file | :missing)
  free = take_names("{fallback}/", if may_have_files { taken } else { [] })
  match state {
    :usual | :blank | :unset => set_mode("/home/ann", 0o700)
    :unlistable => set_mode("/home/ann", 0o300)
    :read_only => set_mode("/home/ann", 0o500)
    :read_only_around_folder => {
      set_mode("/home/ann/weave-recovered", 0o700)
      set_mode("/home/ann", 0o500)
    }
    :read_only_folder => set_mode("/home/ann/weave-recovered", 0o500)
    :plain_file => write_file(fallback, "a plain file")
    :missing => {}
  }

  free
}

fn obstruct_current(state: Current, free_name: Str) {
  match state {
    :writable => {}
    :read_only => set_mode(".", 0o500)
    :denied => main_host().edit_disk(disk => disk.denied.push(free_name))
    :failing => main_host().edit_disk(disk => disk.failing_changes.push(0))
  }
}

fn window_after(keys: Str) -> HostProcess {
  window = start_command("", has_terminal: true)
  wait(1s)
  window.type_text(keys)
  wait(1s)
  window
}

fn check_rescue(
  current: Current,
  state: Home,
  signal: SignalKind,
  taken_here: [Bool],
  taken_at_home: [Bool],
) {
  settings: List<Str> = match state {
    :unset => []
    :blank => ["HOME="]
    else => ["HOME=/home/ann"]
  }

  scenarios.run(main.main, autostart: false, settings: settings, scene: () => {
    (free_here, free_at_home) = (take_names("", taken_here), prepare_home(state, taken_at_home))
    var expected = all_files()
    had_fallback = has_folder(fallback)
    window = window_after("am")
    obstruct_current(current, free_here)
    window.signal(signal)
    expect window.wait_for_exit(5s) is not none

    changes = file_of("123412343214321")
    is_at_home = current is not :writable and state.can_be_written
    if current is :writable or is_at_home {
      path = if is_at_home { free_at_home } else { free_here }
      expected[path] = copy changes.bytes
      expect window.terminal_output().contains("your unsaved changes are in {path}")
    } else {
      expect window.terminal_output().contains(changes)
    }

    expect all_files() == expected
    expect has_folder(fallback) == (had_fallback or is_at_home)
    expect has_folder(home) == (state is not :missing)
  })
}

test "changes go to the first folder that can be written, and nothing else changes" with scenarios {
  check_rescue(each(Current.all), each(Home.all), :hup, [], [])
}

test "they take the first free name there" (
  current: Current,
  state: Home,
  taken_here: [Bool; 3],
  taken_at_home: [Bool; 3],
) with scenarios {
  check_rescue(current, state, each(SignalKind.hup, SignalKind.term), taken_here, taken_at_home)
}

test "windows that close together each get a file of their own" with scenarios {
  scenarios.run(main.main, autostart: false, settings: ["HOME={home}"], scene: () => {
    set_mode("/home/ann", 0o700)
    set_mode(".", 0o500)
    shafts = ["2", "3", "4"]
    windows = shafts.map(shaft => window_after(shaft))
    for window in windows { window.signal(:hup) }
    for window in windows { expect window.wait_for_exit(5s) is not none }
    rescued = [1, 2, 3].filter_map(number => read_file("{fallback}/recovered-{number}.draft"))
    expect rescued.sorted() == shafts.map(shaft => file_of("{shaft}2341234"))
  })
}

table Interruption | signal: SignalKind? {
  two_ctrl_cs      | none
  end_of_input     | none
  hangup           | :hup
  sigint           | :int
  sigquit          | :quit
  sigterm          | :term
}

fn interrupt(window: HostProcess, how: Interruption) {
  if how is :two_ctrl_cs { window.type_text("\x03\x03") }
  if how is :end_of_input { window.close_input() }
  if how.signal is some(signal) { window.signal(signal) }
}

// Each comes after a pause, in hundredths of a second.
type Interruptions = List<(u8, Interruption)> where it.size <= 6

fn interrupt_again(window: HostProcess, more: Interruptions) {
  for (pause, how) in more {
    wait(10ms * Int(pause))
    interrupt(window, how)
  }
}

test "once the editor is leaving, nothing stops it from writing one file and naming it" (
  first: Interruption,
  more: Interruptions,
) with scenarios {
  scenarios.run(main.main, autostart: false, scene: () => {
    var expected = all_files()
    window = window_after("am")
    set_disk_fault(:slow(2s))
    interrupt(window, first)
    interrupt_again(window, more)
    expect window.wait_for_exit(10s) is not none

    expected["recovered-1.draft"] = file_of("123412343214321").into_bytes()
    expect all_files() == expected
    expect window.terminal_output().count("your unsaved changes are in recovered-1.draft") == 1
  })
}

type FewKeys = Size where it <= 5

// The editor is kept busy by opening a WIF from a disk that hangs. It's refused, so the draft
// stays.
test "however long the editor is busy, a rescue has every change that the screen showed" (
  typed_ahead: FewKeys,
  busy_seconds: u8?,
  more: Interruptions,
) with scenarios {
  signal: SignalKind = each(:hup, :int, :quit, :term)
  scenarios.run(main.main, autostart: false, scene: () => {
    write_file("slow.wif", "")
    window = window_after(">o{end}\r")
    set_disk_fault(:stalled("slow.wif"))
    window.type_text("d{">".repeat(typed_ahead)}")
    wait(1s)
    window.signal(signal)
    interrupt_again(window, more)
    if busy_seconds is some(seconds) {
      wait(1s * Int(seconds))
      set_disk_fault(:ok)
    }

    expect window.wait_for_exit(5s) is not none
    expect all_files().keys().sorted() == ["recovered-1.draft", "slow.wif"]
    check_has_shafts_shown(window, typed: 1 + typed_ahead)
  })
}

test "so has one that takes any time to write, while keys keep coming" (
  typed_after: FewKeys,
  sync_seconds: u8,
  first: Interruption,
) with scenarios {
  scenarios.run(main.main, autostart: false, scene: () => {
    window = window_after(">")
    set_disk_fault(:slow(1s * Int(sync_seconds)))
    interrupt(window, first)
    for _ in 0..typed_after {
      window.type_text(">")
      wait(100ms)
    }

    expect window.wait_for_exit(1h) is not none
    expect all_files().keys() == ["recovered-1.draft"]
    check_has_shafts_shown(window, typed: 1 + typed_after)
  })
}

// The rescue has to be the first draft after some of the `>`s, including all that were ever shown.
fn check_has_shafts_shown(window: HostProcess, typed: Size) {
  var draft = patterns.first_draft(), allowed = List<Text>()
  for _ in 0..typed {
    draft = draft.with_slot_added(:warp)
    if window.terminal_output().contains(" {draft.shafts} shafts") { allowed.clear() }
    allowed.push(storage.encode(draft))
  }

  expect window.terminal_output().contains(" 5 shafts")
  expect read_file("recovered-1.draft") is some(rescued) and allowed.has(rescued)
}
