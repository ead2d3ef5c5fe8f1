import ./helpers { draft_of, drawdown, treadled }
import ./patterns { Pattern, twill_ties }

fn try_draft(threading: Str, tie_up: Str, treadling: Str) -> Draft? {
  Pattern { threading, tie_up, treadling }.try_draft()
}

test "the warp is on top where the treadle lifts its shaft" {
  expect drawdown(draft_of("1212", "#. .#", "12")) == "#.#. .#.#"
  expect drawdown(draft_of("123432", twill_ties, "1234")) == "##...# .##.## ..###. #..#.."
}

test "a pick lifts every shaft that's tied to any of its treadles" {
  expect drawdown(treadled("1234.", twill_ties, "12 13 4 .")) == "###.. ####. #..#. ....."
}

test "shafts and treadles aren't confused on a loom that isn't square" {
  expect drawdown(draft_of("321", "#.. .##", "221")) == "##. ##. ..#"
}

test "an end with no shaft stays down, and a pick with no treadle lifts nothing" {
  expect drawdown(draft_of("1.2", "## ##", "1.2")) == "#.# ... #.#"
}

test "the back shows the yarn that the face hides" {
  draft = draft_of("12", "#. .#", "12")
  expect draft.visible_yarn(:face, 0, 0) == yarn.indigo
  expect draft.visible_yarn(:back, 0, 0) == yarn.natural
  expect draft.visible_yarn(:face, 1, 0) == yarn.natural
  expect draft.visible_yarn(:back, 1, 0) == yarn.indigo
}

test "parts that don't fit together aren't a draft" {
  expect try_draft("13", "#. .#", "12") is none
  expect try_draft("12", "#. .#", "13") is none
  expect try_draft("12", "#. .##", "12") is none
  expect try_draft("", "#. .#", "12") is none
  expect try_draft("12", "#. .#", "") is none
  expect try_draft(".", "", ".") is none
}
