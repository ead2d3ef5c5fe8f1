// These tests add and remove shafts and treadles by typing into the whole view. Those of `z` are in
// dropping.tests.
import system { FakeDisk }
import ./bench { Bench, draft_after, escape, screen_after, twill }
import ./draft { Draft, Side }
import ./helpers { SmallDraft, draft_of, treadled }
import ./patterns { twill_ties }

with Fs, Disk, FileInfo, FileControl = FakeDisk.new()

test "a shaft or a treadle is added empty, and an empty one goes without a question" {
  expect draft_after(">") == draft_of("1234", "##... .##.. ..##. #..#.", "1234")
  expect draft_after(")") == draft_of("1234", "{twill_ties} ....", "1234")
  expect draft_after(">)<(") == twill()
}

test "past the ninth, only every other treadle is numbered" {
  var bench = Bench.new(patterns.first_draft())
  screen = bench.press(")".repeat(8))
  expect screen.contains("12 treadles")
  expect screen.lines().any(line => line.trim_end().ends_with(" 1 2 3 4 5 6 7 8 9  11"))
}

test "removing one that's in use says what would be lost, and waits" {
  screen = screen_after("ar<")
  expect screen.contains("Remove shaft 4?")
  expect screen.contains("2 ends would be left with no shaft.")
  expect screen.contains("2 ties would be lost.")
  expect screen_after("(").contains("1 pick would lose treadle 4.")
  for keys in ["<", "<n", "<{escape}", "<<<", "<\r", "< ", "(", "(n"] {
    expect draft_after(keys) == twill()
  }
}

test "threads alone are work, and so are ties alone" {
  expect screen_after(">5<").contains("1 end would be left")
    and not screen_after(">5<").contains("be lost")
  expect screen_after(">\tK <").contains("1 tie would be lost")
  expect screen_after(")\t\t5(").contains("1 pick would lose treadle 5")
  expect screen_after(")\tL (").contains("1 tie would be lost")
}

test "after yes, only that shaft's or treadle's work goes, and undo brings it back" {
  expect draft_after("<y") == draft_of("123.", "##. .## ..# #..", "1234")
  expect draft_after("(y") == draft_of("1234", "##.. .##. ..##", "123.")
  expect draft_after("<y(yuu") == twill()
  expect screen_after("K<y").contains("shaft 3")
}

test "removing a treadle counts every pick that uses it, and keeps their others" {
  expect screen_after("\t\tLt(").contains("2 picks would lose treadle 4.")
  expect draft_after("\t\tltLt(y") == treadled("1234", "##.. .##. ..##", "12 2 3 .")
}

fn filled_squares(draft: Draft) -> Int {
  (draft.ends + draft.picks).sum(thread => thread.slots.size)
}

fn tie_count(draft: Draft) -> Int { draft.tie_up.sum(ties => ties.count(is_tied => is_tied)) }

// Reads the number that begins a line of the dialog, which is 0 if there's no such line.
fn number_told(screen: Str, phrase: Str) -> Int? {
  line = screen.lines().first_where(line => line.contains(phrase)) else return 0
  (try line.cut_text("│ ").1).cut(' ').0.to_int()
}

test "the question on the screen tells just what a yes takes away" (small: SmallDraft, side: Side) {
  var bench = Bench.new(small.draft())
  for slot in reverse 2..=small.draft().slot_count(side) {
    before = bench.app.editor.draft
    screen = bench.press(if side is :warp { "<" } else { "(" })
    if screen.contains("Remove {if side is :warp { "shaft" } else { "treadle" }} {slot}?") {
      expect bench.app.editor.draft == before
      _ = bench.press("y")
    }

    after = bench.app.editor.draft
    expect after.slot_count(side) == slot - 1
    expect number_told(screen, if side is :warp { "would be left" } else { "would lose" })
      == filled_squares(before) - filled_squares(after)
    expect number_told(screen, "would be lost") == tie_count(before) - tie_count(after)
  }
}

test "the last shaft and treadle stay" {
  expect draft_after("<y<y<y(y(y(y") == draft_of("1...", "#", "1...")
  expect screen_after("<y<y<y<").contains("needs at least one shaft")
}
