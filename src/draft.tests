import ./helpers { SmallDraft, draft_of, drawdown, treadled }
import ./patterns { Pattern, twill_ties }

fn try_draft(threading: Str, tie_up: Str, treadling: Str) -> Draft? {
  Pattern { threading, tie_up, treadling }.try_draft()
}

test "the warp is on top where the treadle lifts its shaft" {
  expect drawdown(draft_of("1212", "#. .#", "12")) == "#.#. .#.#"
  expect drawdown(draft_of("123432", twill_ties, "1234")) == "##...# .##.## ..###. #..#.."
}

test "a pick lifts every shaft that's tied to any of its treadles" {
  expect drawdown(treadled("1234.", twill_ties, "12 13 4 .")) == "###.. ####. #..#. ....."
}

test "shafts and treadles aren't confused on a loom that isn't square" {
  expect drawdown(draft_of("321", "#.. .##", "221")) == "##. ##. ..#"
}

test "an end with no shaft stays down, and a pick with no treadle lifts nothing" {
  expect drawdown(draft_of("1.2", "## ##", "1.2")) == "#.# ... #.#"
}

test "the back shows the yarn that the face hides" {
  draft = draft_of("12", "#. .#", "12")
  expect draft.visible_yarn(:face, 0, 0) == yarn.indigo
  expect draft.visible_yarn(:back, 0, 0) == yarn.natural
  expect draft.visible_yarn(:face, 1, 0) == yarn.natural
  expect draft.visible_yarn(:back, 1, 0) == yarn.indigo
}

test "parts that don't fit together aren't a draft" {
  expect try_draft("13", "#. .#", "12") is none
  expect try_draft("12", "#. .#", "13") is none
  expect try_draft("12", "#. .##", "12") is none
  expect try_draft("", "#. .#", "12") is none
  expect try_draft("12", "#. .#", "") is none
  expect try_draft(".", "", ".") is none
}

test "without the unused shafts and treadles, the rest close up in their old order" {
  gappy = treadled("52.4", "..... .#.#. ..... ...## .#..#", "5 24 . 2")
  expect gappy.without_unused() == treadled("31.2", "##. .## #.#", "3 12 . 1")
}

test "a tie alone doesn't put a shaft or a treadle in use" {
  expect draft_of("13", "##. ### .##", "13").without_unused() == draft_of("12", "#. .#", "12")
}

test "if no shaft or no treadle is in use, the first stays, with its ties" {
  expect draft_of("..", "#.. .##", "12").without_unused() == draft_of("..", "# .", "12")
  expect draft_of("23", ".#. ..#", "..").without_unused() == draft_of("12", "#.", "..")
}

test "dropping what's unused leaves the cloth, and nothing more to drop" (small: SmallDraft) {
  dropped = small.draft().without_unused()
  expect drawdown(dropped) == drawdown(small.draft())
  expect dropped.without_unused() == dropped
}
