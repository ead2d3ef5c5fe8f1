// Stops the built program while it has half a minute's keys to get through.
import ./large

fn main() { large.check_rescue_while_busy(5_000, "c".repeat(300)) }
