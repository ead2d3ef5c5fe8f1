// These tests type into the whole view.
import random
import system { FakeDisk }
import ./app { App }
import ./bench {
  Bench, down, draft_after, end, escape, home, screen_after, shift_tab, threaded, twill,
}
import ./draft { Draft, Side }
import ./helpers { SmallDraft, draft_of, treadled }
import ./patterns { twill_ties }
import ./storage

with Fs, Disk, FileInfo, FileControl = FakeDisk.new()

test "b turns the cloth over, and w leaves out the yarns" {
  expect screen_after("").contains("4 ends × 4 picks, 4 shafts, 4 treadles · face")
  expect screen_after("bw").contains("· back, weave only")
  expect screen_after("bwbw").contains("· face") and not screen_after("ww").contains("weave only")
}

test "the warning follows every change to the draft or the limit" {
  expect screen_after("").contains("No float is longer than 3")
  expect screen_after("am").contains("2 floats longer than 3: 0 warp, 2 weft")
  expect screen_after("am+").contains("No float is longer than 4")
  expect screen_after("am+u").contains("2 floats longer than 3")
  expect screen_after("--").contains("16 floats longer than 1: 8 warp, 8 weft")
  expect screen_after("---").contains("can't be below 1")
}

test "the largest limit that a file can hold isn't said to be too low" {
  var draft = twill()
  draft.max_float = 1 << 56
  var bench = Bench.new(draft)
  expect bench.press("+").contains("can't go any higher") and bench.app.editor.draft == draft
}

test "n and N jump to each float in turn, and say what it is" {
  first = "1/2: pick 1 floats on the back for 4 ends, 6 to 2, across the join"
  second = "2/2: pick 3 floats on the face for 4 ends, 6 to 2, across the join"
  expect screen_after("amn").contains(first)
    and screen_after("amn").contains("Cloth: end 6, pick 1")
  expect screen_after("amn").contains("◆◆◆◆◆◆[]")
  expect screen_after("amnn").contains(second) and screen_after("amN").contains(second)
  expect screen_after("amnnn").contains(first) and screen_after("amnnN").contains(first)
  expect screen_after(" n").contains("end 1 lies on the back, and never interlaces")
  expect screen_after("n").contains("No float is over the limit.")
}

test "a float stays singled out while it's being mended, until it's gone" {
  expect screen_after("amn\t").contains("◆◆◆◆◆◆◆◆")
  expect not screen_after("amn\t{end}x").contains("◆")
  expect screen_after("amn{escape}").contains("2 floats longer")
}

// Picks 3, 4 and 5 each have two floats, which start at ends 1 and 5.
fn screen_among_floats(keys: Str) -> Text {
  var bench = Bench.new(draft_of("12345678", "....#### ####.... #.#.#.#. .#.#.#.#", "3412134"))
  bench.press(keys)
}

test "deleting the pick of a float doesn't skip a float of the next pick" {
  expect screen_among_floats("nn").contains("2/6: pick 3 floats on the back for 4 ends, 5 to 8")
  expect screen_among_floats("nn{shift_tab}xn")
    .contains("1/4: pick 3 floats on the back for 4 ends, 1 to 4")
}

test "a float stays singled out when the threads before it are renumbered" {
  expect screen_among_floats("nnn{shift_tab}{home}x").contains("3/6: pick 3 floats on the back")
  expect screen_among_floats("nnn{shift_tab}{home}r").contains("3/6: pick 5 floats on the back")
}

test "so it does when the ends before its start are" {
  expect screen_among_floats("nn\t{home}r")
    .contains("2/6: pick 3 floats on the back for 4 ends, 6 to 9")
}

test "of two ends that never interlace, deleting one leaves the other to jump to" {
  for keys in ["iin\txn", "iin\tx\t\t{home}in"] {
    expect screen_after("{end}i{home}{keys}").contains(": end 1 lies on the back")
  }
}

test "undo and redo of a deletion take the place among the floats along" {
  expect screen_among_floats("nn{shift_tab}xu").contains("2/6: pick 3")
  expect screen_among_floats("nnn{shift_tab}{home}xu").contains("3/6: pick 4")
  expect screen_among_floats("nnn{shift_tab}{home}xuU").contains("3/6: pick 3")
}

test "undo of any other edit leaves that place alone" {
  expect screen_among_floats("cnnnu").contains("3/6: pick 4")
}

test "a jump scrolls to show the part of a float that's past the join" {
  var bench = Bench.new(draft_of("1234", twill_ties, "1123412341234123412341234321"))
  screen = bench.press("N")
  expect screen.contains("for 5 picks, 27 to 3, across the join") and screen.count("◆◆") == 4
}

test "a shaft or a treadle is added empty, and an empty one goes without a question" {
  expect draft_after(">") == draft_of("1234", "##... .##.. ..##. #..#.", "1234")
  expect draft_after(")") == draft_of("1234", "{twill_ties} ....", "1234")
  expect draft_after(">)<(") == twill()
}

test "removing one that's in use says what would be lost, and waits" {
  screen = screen_after("ar<")
  expect screen.contains("Remove shaft 4?")
  expect screen.contains("2 ends would be left with no shaft.")
  expect screen.contains("2 ties would be lost.")
  expect screen_after("(").contains("1 pick would lose treadle 4.")
  for keys in ["<", "<n", "<{escape}", "<<<", "<\r", "< ", "(", "(n"] {
    expect draft_after(keys) == twill()
  }
}

test "threads alone are work, and so are ties alone" {
  expect screen_after(">5<").contains("1 end would be left")
    and not screen_after(">5<").contains("be lost")
  expect screen_after(">\tK <").contains("1 tie would be lost")
  expect screen_after(")\t\t5(").contains("1 pick would lose treadle 5")
  expect screen_after(")\tL (").contains("1 tie would be lost")
}

test "after yes, only that shaft's or treadle's work goes, and undo brings it back" {
  expect draft_after("<y") == draft_of("123.", "##. .## ..# #..", "1234")
  expect draft_after("(y") == draft_of("1234", "##.. .##. ..##", "123.")
  expect draft_after("<y(yuu") == twill()
  expect screen_after("K<y").contains("shaft 3")
}

test "removing a treadle counts every pick that uses it, and keeps their others" {
  expect screen_after("\t\tLt(").contains("2 picks would lose treadle 4.")
  expect draft_after("\t\tltLt(y") == treadled("1234", "##.. .##. ..##", "12 2 3 .")
}

fn filled_squares(draft: Draft) -> Int {
  (draft.ends + draft.picks).sum(thread => thread.slots.size)
}

fn tie_count(draft: Draft) -> Int { draft.tie_up.sum(ties => ties.count(is_tied => is_tied)) }

// Reads the number that begins a line of the dialog, which is 0 if there's no such line.
fn number_told(screen: Str, phrase: Str) -> Int? {
  line = screen.lines().first_where(line => line.contains(phrase)) else return 0
  (try line.cut_text("│ ").1).cut(' ').0.to_int()
}

test "the question on the screen tells just what a yes takes away" (small: SmallDraft, side: Side) {
  var bench = Bench.new(small.draft())
  for slot in reverse 2..=small.draft().slot_count(side) {
    before = bench.app.editor.draft
    screen = bench.press(if side is :warp { "<" } else { "(" })
    if screen.contains("Remove {if side is :warp { "shaft" } else { "treadle" }} {slot}?") {
      expect bench.app.editor.draft == before
      _ = bench.press("y")
    }

    after = bench.app.editor.draft
    expect after.slot_count(side) == slot - 1
    expect number_told(screen, if side is :warp { "would be left" } else { "would lose" })
      == filled_squares(before) - filled_squares(after)
    expect number_told(screen, "would be lost") == tie_count(before) - tie_count(after)
  }
}

test "the last shaft and treadle stay" {
  expect draft_after("<y<y<y(y(y(y") == draft_of("1...", "#", "1...")
  expect screen_after("<y<y<y<").contains("needs at least one shaft")
}

fn saved_draft(name: Str) -> Draft? { storage.open("./{name}", name).1 }

test "the first save asks for a name, and later ones don't" {
  run_as_written()
  var bench = Bench.new(twill())
  expect bench.press("4").contains("Untitled *")
  expect bench.press("stowel\r").contains("Saved towel.draft.")
  expect saved_draft("towel.draft") == threaded("4234")
  expect bench.press("3").contains("towel.draft *") and not bench.press("s").contains("*")
  expect saved_draft("towel.draft") == threaded("4334")
  expect bench.press("u").contains("*") and not bench.press("U").contains("*")
}

test "a name that's taken is replaced only after yes" {
  run_as_written()
  _ = screen_after("stowel\r")
  expect screen_after("4Stowel.draft\r").contains("towel.draft is already there.")
  expect screen_after("4Stowel\rn").contains("Untitled *") and saved_draft("towel.draft") == twill()
  _ = screen_after("4Stowel\ry")
  expect saved_draft("towel.draft") == threaded("4234")
}

test "a name can't be blank, or lead out of the folder" {
  for name in ["", " ", "../towel", "a/b"] {
    expect screen_after("s{name}\r").contains("Type a name") and Fs.files.is_empty()
  }
}

fn quits(keys: Str) -> Bool {
  var bench = Bench.new(twill())
  _ = bench.press(keys)
  bench.session.has_quit()
}

test "quitting waits until changes are saved or given up" {
  run_as_written()
  expect quits("q") and quits("4uq") and quits("4qd")
  for keys in ["4q", "4qq", "4\x03", "4q{escape}", "4qs", "4qs{escape}stowel\r"] {
    expect not quits(keys)
  }

  expect quits("4qsscarf\r") and saved_draft("scarf.draft") == threaded("4234")
  expect not quits("3qsscarf\r") and quits("3qsscarf\ry")
  expect saved_draft("scarf.draft") == threaded("3234")
}

test "a save that fails says so, and doesn't quit" {
  run_as_written()
  Fs.free_bytes = 0
  expect screen_after("4qstowel\r").contains("Not saved") and not quits("4qstowel\r")
  expect screen_after("4stowel\r").contains("Untitled *")
}

type NameLength = Size where 1 <= it <= 200

test "whatever a file is called, the screen says if it's saved, and why not" (
  length: NameLength,
  columns: Columns,
  is_wide_letter: Bool,
) {
  run_as_written()
  name = if is_wide_letter { "織".repeat(length.ceil_div(3)) } else { "w".repeat(length) }
  var bench = Bench.new(twill())
  bench.app = App.new(twill(), storage.open("./{name}", name).0)
  bench.session.resize((columns, 24))
  expect not bench.press("w").contains("*") and bench.press("4").lines()[0].contains("*")
  expect not bench.press("s").contains("*")

  bench.session.resize((80, 24))
  Fs.free_bytes = 0
  screen = bench.press("3s")
  expect screen.contains("Not saved") and screen.contains("the disk is full")
  expect screen.lines()[0].contains("*")
}

test "o offers the ready-made drafts, and those saved in the folder" {
  run_as_written()
  Fs.files["notes.txt"] = []
  _ = screen_after("4stowel\r")
  screen = screen_after("o")
  expect screen.contains("Plain weave") and screen.contains("towel.draft")
  expect not screen.contains("notes.txt")
  expect draft_after("o\r") == patterns.all[0].draft()
  expect draft_after("o{down}{down}\r") == patterns.all[2].draft()
  expect draft_after("o{end}\r") == threaded("4234")
  expect screen_after("o{end}\r").starts_with("towel.draft  ")
}

test "opening another draft waits until changes are saved or given up" {
  run_as_written()
  expect draft_after("4o\r") == threaded("4234") and draft_after("4o\r{escape}") == threaded("4234")
  expect draft_after("4o\rd") == patterns.all[0].draft()
  expect draft_after("4o\rstowel\r") == patterns.all[0].draft()
  expect saved_draft("towel.draft") == threaded("4234")
}

test "a ready-made draft isn't saved over the draft that was open before it" {
  run_as_written()
  expect screen_after("4stowel\ro\rs").contains("Save as")
  expect saved_draft("towel.draft") == threaded("4234")
}

test "a damaged file isn't opened, and the current draft stays" {
  run_as_written()
  Fs.files["torn.draft"] = copy `{"shafts":`.bytes
  expect screen_after("o{end}\r").contains("torn.draft isn't a draft")
  expect draft_after("4o{end}\rd") == threaded("4234")
}

test "the help fits a small terminal, and the hints follow the selection" {
  screen = screen_after("?")
  for entries in keys.help {
    for (_, action) in entries { expect screen.contains(action) }
  }

  expect not screen_after("?{escape}").contains("Keys")
  expect screen_after("v").contains("m mirror") and screen_after("vv").contains("? help")
}

// Every key that works on the draft. A y answers yes to a question, or else opens the yarn dialog.
const editing_keys = "hjklHJKL\t\t  12345ttvarmfixcp[]+-nNuU><)(zybw"

test "no key reaches the draft from behind a dialog" {
  run_as_written()
  for opening in ["?", "y", "<", "o", "q", "S", "e"] {
    expect draft_after("4{opening}{editing_keys.replace("y", "").replace("n", "")}")
      == threaded("4234")
  }
}

// Types a generated key, and closes a dialog that would swallow the next ones.
fn Bench.press_any(edit self, choice: u8) {
  _ = @press("{Char(editing_keys[Int(choice) % editing_keys.size])}")
  if @app.dialog is some(:yarn) { _ = @press(escape) }
}

test "whatever is typed, undo goes back through every draft" (
  small: SmallDraft,
  choices: List<u8>,
) {
  var bench = Bench.new(small.draft()), versions: List<Draft> = [small.draft()]
  for choice in choices.first_items(60) {
    key = editing_keys[Int(choice) % editing_keys.size]
    bench.press_any(choice)
    draft = bench.app.editor.draft
    if draft == versions[versions.size - 1] { continue }
    if key == 'u' { _ = versions.pop() } else { versions.push(draft) }
    expect draft == versions[versions.size - 1]
  }

  _ = bench.press(escape)
  for version in reverse versions {
    expect bench.app.editor.draft == version
    _ = bench.press("u")
  }

  expect bench.app.notice == "There's nothing to undo."
}

type Columns = Int where 20 <= it <= 100
type Rows = Int where 8 <= it <= 30

test "whatever is typed, the cursor is on the screen" (
  choices: List<u8>,
  columns: Columns,
  rows: Rows,
) {
  var bench = Bench.new(draft_of("1234".repeat(9), twill_ties, "4321".repeat(5)))
  bench.session.resize((columns, rows))
  for choice in choices.first_items(60) {
    bench.press_any(choice)
    if bench.app.dialog is not none { continue }
    expect bench.frame().cursor is some((column, row))
      and 0 <= column < columns
      and 0 < row < rows - 3
  }
}

test "a long session of arbitrary keys, on screens of any size, can all be undone" {
  var bench = Bench.new(twill()), rng = random.new(7)
  for _ in 0..4000 {
    bench.session.resize((rng.below(60), rng.below(20)))
    bench.press_any(u8(rng.below(256)))
  }

  expect bench.app.is_modified()
  _ = bench.press(escape + "u".repeat(4000))
  expect bench.app.editor.draft == twill()
}
