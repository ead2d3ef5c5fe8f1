// Helpers for the tests that run whole copies of the program on a simulated machine.
import extra/tui { Frame }
import server/scenarios { HostProcess }
import ./draft { Draft }
import ./helpers { draft_of }
import ./patterns { twill_ties }
import ./storage

// Replays all that the program has sent to its terminal, and returns what that now shows.
pub fn screen_of(window: HostProcess) -> Frame {
  var pane = tui.Pane.new(80, 24, 0)
  _ = pane.push(window.terminal_output().bytes)
  pane.frame(0)
}

// The twill that the editor starts on, with another threading.
pub fn rethreaded(threading: Str) -> Draft { draft_of(threading, twill_ties, "12341234") }

// What that draft's file holds.
pub fn file_of(threading: Str) -> Text { storage.encode(rethreaded(threading)) }
