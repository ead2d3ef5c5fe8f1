// Interrupts the built program again while it's leaving, with a draft that takes a while to rescue.
import tasks
import ./large { check_rescued, twill, with_shaft_added }

fn main() {
  wif = twill(100_000)
  parting = with_shaft_added(wif).hold("\x03")
  check_rescued(shafts: 5, threads: 100_000)
  if not parting.contains("are in recovered-1.draft") { panic("the file isn't named") }

  for gap in [0ms, 10ms, 30ms, 100ms] {
    for closes in [true, false] {
      var window = with_shaft_added(wif)
      window.press("\x03", "Save your changes?")
      window.press("\x03", "")
      _ = tasks.sleep(gap)
      if closes { window.close() } else { window.hurry() }
      check_rescued(shafts: 5, threads: 100_000)
    }
  }
}
