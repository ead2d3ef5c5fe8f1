// Stops the built program in the middle of one key that takes many seconds. Opening such a draft
// takes as long, so this isn't in test/. Build it, and run it in an empty folder with PROGRAM set.
import /test/large

fn main() {
  for threads in [50_000, 100_000] { large.check_rescue_while_busy(threads, "c", patience: 5m) }
}
