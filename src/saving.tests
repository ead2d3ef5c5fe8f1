// These tests save and export from whole copies of the program, on a simulated machine.
import server/scenarios { HostProcess, becomes_true, read_file, start_command, write_file }
import ./bench { end }
import ./main
import ./wif
import ./windows { file_of, rethreaded, screen_of }

table Writing | file: Str     | keys: Str | done: Str  | question: Str {
  save        | "towel.draft" | "s"       | "Saved"    | "changed by another"
  export      | "out.wif"     | "eout\r"  | "Exported" | "is already there"
}

fn Writing.contents(self, threading: Str) -> Text {
  match self {
    :save => file_of(threading)
    :export => wif.encode(rethreaded(threading))
  }
}

fn shows(window: HostProcess, text: Str) -> Bool { screen_of(window).text().contains(text) }

test "the first try in README.md goes as it says" with scenarios {
  scenarios.run(main.main, autostart: false, () => {
    window = start_command("towel", has_terminal: true)
    for (keys, text) in [
      ("", "8 ends × 8 picks"),
      ("am", "4 floats longer than 3"),
      ("n", "pick 1 floats on the back for 4 ends, 14 to 2, across the join"),
      ("\t{end}x", "No float is longer than 3"),
      ("s", "Saved towel.draft."),
    ] {
      window.type_text(keys)
      expect becomes_true(1s, () => shows(window, text))
    }

    window.type_text("q")
    expect window.wait_for_exit(1s) == 0
    reopened = start_command("towel", has_terminal: true)
    expect becomes_true(1s, () => shows(reopened, "14 ends"))
    reopened.signal(:kill)
  })
}

// Two windows open towel.draft, change it in different ways, and write it at the same time.
fn check_later_asks(writing: Writing) {
  scenarios.run(main.main, autostart: false, () => {
    write_file("towel.draft", file_of("1234"))
    windows = List.filled_by(2, _ => start_command("towel.draft", has_terminal: true))
    expect becomes_true(1s, () => windows.all(window => shows(window, "Threading")))
    windows[0].type_text("2{writing.keys}")
    windows[1].type_text("3{writing.keys}")
    expect becomes_true(5s, () => {
      windows.count(window => shows(window, writing.done)) == 1
        and windows.count(window => shows(window, writing.question)) == 1
    })

    is_first_written = shows(windows[0], writing.done)
    expect read_file(writing.file)
      == writing.contents(if is_first_written { "2234" } else { "3234" })
    for window in windows { window.signal(:kill) }
  })
}

test "of two windows that save one file at once, the later has to ask" with scenarios {
  check_later_asks(:save)
}

test "of two windows that export under one new name, the later has to ask" with scenarios {
  check_later_asks(:export)
}

// A window opens a file, changes it and writes over it, while anything may fail.
fn check_old_or_new(writing: Writing, answer: Str = "") {
  scenarios.run(main.main, autostart: false, () => {
    write_file(writing.file, writing.contents("1234"))
    var is_said_done = false
    simulate(() => {
      window = start_command(writing.file, has_terminal: true)
      window.type_text("2{writing.keys}{answer}")
      is_said_done = becomes_true(5s, () => shows(window, writing.done))
      window.signal(:kill)
    })

    scenarios.power_loss()
    contents = read_file(writing.file)
    expect contents == writing.contents("2234")
      or (contents == writing.contents("1234") and not is_said_done)
  })
}

test "a crash or a failing disk leaves the old draft or the new one" with scenarios {
  check_old_or_new(:save)
}

test "a crash or a failing disk leaves the old WIF or the new one" with scenarios {
  check_old_or_new(:export, answer: "y")
}
