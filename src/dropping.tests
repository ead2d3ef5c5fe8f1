// These tests drop unused shafts and treadles by typing into the whole view.
import system { FakeDisk }
import ./bench { Bench, escape, opened }
import ./draft { Draft, Thread }
import ./helpers { SmallDraft, draft_of, drawdown, treadled }
import ./patterns { twill_ties }
import ./samples { wif_of }
import ./status

with Fs, Disk, FileInfo, FileControl = FakeDisk.new()

const bare_loom = "[WEAVING] Shafts=8 | Treadles=6 | [WARP] Threads=4 | [WEFT] Threads=4"
const gaps = """
  [THREADING] 1=1 | 2=3 | 3=5 | 4=7
  [TIEUP] 1=1,3 | 2=3,5 | 4=5,7 | 5=1,7
  [TREADLING] 1=1 | 2=2 | 3=4 | 4=5
  """

// Returns the editor just after it has opened a WIF of the bare loom with these entries.
fn loom_with(entries: Str) -> Bench {
  run_as_written()
  var bench = opened(wif_of("{bare_loom}\n{entries}"))
  expect bench.press("").contains("8 shafts, 6 treadles")
  bench
}

// Whether the editor has this draft's three grids, in any yarns.
fn Bench.has_grids(self, wanted: Draft) -> Bool {
  draft = @app.editor.draft
  draft.ends.map(thread => thread.slots) == wanted.ends.map(thread => thread.slots)
    and draft.picks.map(thread => thread.slots) == wanted.picks.map(thread => thread.slots)
    and draft.tie_up == wanted.tie_up
}

test "z closes every gap, as one step to undo" {
  var bench = loom_with(gaps)
  before = bench.app.editor.draft
  expect bench.says("{"\t".repeat(each(0..4))}z") == "Dropped 4 shafts and 2 treadles."
  expect bench.has_grids(draft_of("1234", twill_ties, "1234"))
  expect bench.press("").starts_with("Untitled *")
  after = bench.app.editor.draft
  expect bench.press("u").starts_with("Untitled  ") and bench.app.editor.draft == before
  expect bench.press("U").starts_with("Untitled *") and bench.app.editor.draft == after
}

test "with nothing to drop, z says so and changes nothing" {
  var bench = Bench.new(patterns.first_draft())
  expect bench.says("z") == "There's nothing to drop." and bench.press("").starts_with("Untitled  ")
  expect bench.says("u") == "There's nothing to undo."
  expect bench.says(">z") == "Dropped 1 shaft and 0 treadles."
  expect bench.app.editor.draft == patterns.first_draft()
  expect bench.says(")uzUz") == "Dropped 0 shafts and 1 treadle."
}

test "picks on several treadles, or on none, follow the new numbers into an export" {
  var bench = loom_with("{gaps} | 2=2,4 | 3=0")
  expect bench.says("zeout\r") == "Exported out.wif."
  expect bench.has_grids(treadled("1234", twill_ties, "1 23 . 4"))
  expect Fs.files["out.wif"].contains("\nShafts=4\nTreadles=4\n")
  expect Fs.files["out.wif"].contains("[TREADLING]\n1=1\n2=2,3\n4=4\n")
}

test "the cursor follows its shaft, or goes to the nearest lower one" {
  (from, to) = each((5, 3), (4, 2), (8, 4))
  var bench = loom_with(gaps)
  expect bench.press("h{"k".repeat(from - 1)}").contains("end 2 of 4, shaft {from}")
  expect bench.press("z").contains("end 2 of 4, shaft {to}")
}

test "with no lower one it goes to the first, and past the last thread it stays there" {
  var bench = Bench.new(draft_of("34", ".... .... ..#. ...#", "34"))
  expect bench.press("k\tlz").contains("Tie-up: treadle 1, shaft 1")
  expect bench.press("u\tJLz").contains("pick 3 (new), treadle 2")
}

test "undo and redo keep the cursor on its shaft and treadle" {
  var bench = loom_with(gaps)
  expect bench.press("\tkkkklllz").contains("Tie-up: treadle 3, shaft 3")
  for _ in 0..2 {
    expect bench.press("u").contains("Tie-up: treadle 4, shaft 5")
    expect bench.press("U").contains("Tie-up: treadle 3, shaft 3")
  }
}

test "the selection stays" {
  var bench = loom_with(gaps)
  expect bench.press("amz").contains("ends 1 to 7 selected")
  expect bench.has_grids(draft_of("1234321", twill_ties, "1234"))
}

test "the place among the floats stays" {
  first = "1/2: pick 1 floats on the back for 4 ends, 6 to 2, across the join"
  second = "2/2: pick 3 floats on the face for 4 ends, 6 to 2, across the join"
  var bench = loom_with(gaps)
  expect bench.press("amn").contains(first)
  screen = bench.press("z")
  expect screen.contains("Dropped") and screen.contains(first) and screen.contains("◆")
  expect bench.press("n").contains(second)
}

test "a loom with nothing on it keeps one shaft and one treadle" {
  var bench = loom_with("")
  expect bench.says("z") == "Dropped 7 shafts and 5 treadles."
  expect bench.has_grids(draft_of("....", ".", "...."))
  expect bench.says("z") == "There's nothing to drop."
}

test "ties on what's unused go only after yes" {
  (ties, told) = each(("1=1,2,3", "1 tie"), ("3=1,7", "2 ties"), ("6=8", "1 tie"))
  var bench = loom_with("{gaps} | [TIEUP] {ties}")
  before = bench.app.editor.draft
  for refusal in ["n", escape, "z \r1<{escape}"] {
    screen = bench.press("z")
    expect screen.contains("│ 4 shafts and 2 treadles would go.")
    expect screen.contains("│ {told} would be lost.")
    expect not bench.press(refusal).contains("Drop") and bench.app.editor.draft == before
  }

  expect bench.says("u") == "There's nothing to undo."
  expect bench.says("zy") == "Dropped 4 shafts and 2 treadles."
  expect bench.has_grids(draft_of("1234", twill_ties, "1234"))
  _ = bench.press("u")
  expect bench.app.editor.draft == before
}

test "z doesn't reach the draft from behind a dialog" {
  var bench = loom_with(gaps)
  _ = bench.press("{each("?", "y", "o", "S", "e")}z")
  expect not bench.app.is_modified()
}

test "the help has z, and all of it fits 80 by 24" {
  var bench = Bench.new(patterns.first_draft())
  screen = bench.press("?")
  for text in ["Keys", "│ z             drop all the unused ones", "Esc close", "╰"] {
    expect screen.contains(text)
  }
}

fn slots_in_use(threads: [Thread]) -> List<Size> {
  used = Set.of(threads.flat_map(thread => thread.slots.list())).keys().sorted()
  if used.is_empty() { [0] } else { used }
}

fn new_number(slot: Size, used: [Size]) -> Size {
  used.find_last_where(other => other <= slot) else 0
}

fn retyped(threads: [Thread], used: [Size]) -> List<Thread> {
  threads.map(thread => Thread(thread.slots.map(slot => new_number(slot, used)), thread.yarn))
}

fn Bench.warning(self) -> Text? {
  status.warning(@app.editor.survey.value, @app.editor.current_float())
}

// These keys move, select and jump.
const wandering = "hjklHJKL\t\tvan"

test "on any draft, and from anywhere in it, z does as a plain model does" (
  small: SmallDraft,
  choices: List<u8>,
) {
  had = small.draft()
  var bench = Bench.new(had)
  for choice in choices.first_items(12) {
    _ = bench.press("{Char(wandering[Int(choice) % wandering.size])}")
  }

  (shafts, treadles) = (slots_in_use(had.ends), slots_in_use(had.picks))
  var tie_up = List.filled(treadles.size, List<Bool>()), lost_ties = 0
  for treadle, ties in had.tie_up {
    for shaft, is_tied in ties {
      if treadles.has(treadle) and shafts.has(shaft) {
        tie_up[new_number(treadle, treadles)].push(is_tied)
      } else if is_tied {
        lost_ties += 1
      }
    }
  }

  (before, warning) = (bench.app.editor, bench.warning())
  screen = bench.press("z")
  if lost_ties > 0 {
    expect screen.contains("│ {lost_ties} tie") and bench.app.editor.draft == had
    _ = bench.press("y")
  }

  (after, has) = (bench.app.editor, bench.app.editor.draft)
  expect bench.app.dialog is none
  expect has.ends == retyped(had.ends, shafts) and has.picks == retyped(had.picks, treadles)
  expect has.tie_up == tie_up and has.max_float == had.max_float
  expect drawdown(has) == drawdown(had) and bench.warning() == warning
  expect after.selection() == before.selection()

  var cursor = copy before.cursor
  cursor.shaft = new_number(cursor.shaft, shafts)
  cursor.treadle = new_number(cursor.treadle, treadles)
  expect after.cursor == cursor
}
