// These tests run whole copies of the program on a simulated machine.
import extra/tui
import server/scenarios { HostProcess, becomes_true, read_file, start_command, write_file }
import ./helpers { draft_of }
import ./main
import ./patterns { twill_ties }
import ./storage
import ./wif

fn screen(app: HostProcess) -> Text {
  var pane = tui.Pane.new(80, 24, 0)
  _ = pane.push(app.terminal_output().bytes)
  pane.frame(0).text()
}

fn file_of(threading: Str) -> Text { storage.encode(draft_of(threading, twill_ties, "1234")) }

test "of two windows that save one file at once, the later has to ask" with scenarios {
  scenarios.run(main.main, autostart: false, () => {
    write_file("towel.draft", file_of("1234"))
    windows = List.filled_by(2, _ => start_command("towel.draft", has_terminal: true))
    expect becomes_true(1s, () => windows.all(window => screen(window).contains("Threading")))
    windows[0].type_text("2s")
    windows[1].type_text("3s")
    expect becomes_true(5s, () => {
      windows.count(window => screen(window).contains("Saved")) == 1
        and windows.count(window => screen(window).contains("changed by another")) == 1
    })

    is_first_saved = screen(windows[0]).contains("Saved")
    expect read_file("towel.draft") == file_of(if is_first_saved { "2234" } else { "3234" })
    for window in windows { window.signal(:kill) }
  })
}

test "a crash or a failing disk leaves the old draft or the new one" with scenarios {
  scenarios.run(main.main, autostart: false, () => {
    write_file("towel.draft", file_of("1234"))
    var is_said_saved = false
    simulate(() => {
      window = start_command("towel.draft", has_terminal: true)
      window.type_text("2s")
      is_said_saved = becomes_true(5s, () => screen(window).contains("Saved"))
      window.signal(:kill)
    })

    scenarios.power_loss()
    contents = read_file("towel.draft")
    expect contents == file_of("2234") or (contents == file_of("1234") and not is_said_saved)
  })
}

fn wif_of(threading: Str) -> Text { wif.encode(draft_of(threading, twill_ties, "1234")) }

test "of two windows that export under one new name, the later has to ask" with scenarios {
  scenarios.run(main.main, autostart: false, () => {
    write_file("towel.draft", file_of("1234"))
    windows = List.filled_by(2, _ => start_command("towel.draft", has_terminal: true))
    expect becomes_true(1s, () => windows.all(window => screen(window).contains("Threading")))
    windows[0].type_text("2eout\r")
    windows[1].type_text("3eout\r")
    expect becomes_true(5s, () => {
      windows.count(window => screen(window).contains("Exported")) == 1
        and windows.count(window => screen(window).contains("is already there")) == 1
    })

    is_first_written = screen(windows[0]).contains("Exported")
    expect read_file("out.wif") == wif_of(if is_first_written { "2234" } else { "3234" })
    for window in windows { window.signal(:kill) }
  })
}

test "a crash or a failing disk leaves the old WIF or the new one" with scenarios {
  scenarios.run(main.main, autostart: false, () => {
    write_file("out.wif", wif_of("1234"))
    var is_said_exported = false
    simulate(() => {
      window = start_command("out.wif", has_terminal: true)
      window.type_text("2eout\ry")
      is_said_exported = becomes_true(5s, () => screen(window).contains("Exported"))
      window.signal(:kill)
    })

    scenarios.power_loss()
    contents = read_file("out.wif")
    expect contents == wif_of("2234") or (contents == wif_of("1234") and not is_said_exported)
  })
}
