// These tests set the limit on floats, and jump between them, by typing into the whole view.
import system { FakeDisk }
import ./bench { Bench, end, escape, home, screen_after, shift_tab, twill }
import ./helpers { draft_of }
import ./patterns { twill_ties }

with Fs, Disk, FileInfo, FileControl = FakeDisk.new()

test "the warning follows every change to the draft or the limit" {
  expect screen_after("").contains("No float is longer than 3")
  expect screen_after("am").contains("2 floats longer than 3: 0 warp, 2 weft")
  expect screen_after("am+").contains("No float is longer than 4")
  expect screen_after("am+u").contains("2 floats longer than 3")
  expect screen_after("--").contains("16 floats longer than 1: 8 warp, 8 weft")
  expect screen_after("---").contains("can't be below 1")
}

test "the largest limit that a file can hold isn't said to be too low" {
  var draft = twill()
  draft.max_float = 1 << 56
  var bench = Bench.new(draft)
  expect bench.press("+").contains("can't go any higher") and bench.app.editor.draft == draft
}

test "n and N jump to each float in turn, and say what it is" {
  first = "1/2: pick 1 floats on the back for 4 ends, 6 to 2, across the join"
  second = "2/2: pick 3 floats on the face for 4 ends, 6 to 2, across the join"
  expect screen_after("amn").contains(first)
    and screen_after("amn").contains("Cloth: end 6, pick 1")
  expect screen_after("amn").contains("◆◆◆◆◆◆[]")
  expect screen_after("amnn").contains(second) and screen_after("amN").contains(second)
  expect screen_after("amnnn").contains(first) and screen_after("amnnN").contains(first)
  expect screen_after(" n").contains("end 1 lies on the back, and never interlaces")
  expect screen_after("n").contains("No float is over the limit.")
}

test "a float stays singled out while it's being mended, until it's gone" {
  expect screen_after("amn\t").contains("◆◆◆◆◆◆◆◆")
  expect not screen_after("amn\t{end}x").contains("◆")
  expect screen_after("amn{escape}").contains("2 floats longer")
}

// Picks 3, 4 and 5 each have two floats, which start at ends 1 and 5.
fn screen_among_floats(keys: Str) -> Text {
  var bench = Bench.new(draft_of("12345678", "....#### ####.... #.#.#.#. .#.#.#.#", "3412134"))
  bench.press(keys)
}

test "deleting the pick of a float doesn't skip a float of the next pick" {
  expect screen_among_floats("nn").contains("2/6: pick 3 floats on the back for 4 ends, 5 to 8")
  expect screen_among_floats("nn{shift_tab}xn")
    .contains("1/4: pick 3 floats on the back for 4 ends, 1 to 4")
}

test "a float stays singled out when the threads before it are renumbered" {
  expect screen_among_floats("nnn{shift_tab}{home}x").contains("3/6: pick 3 floats on the back")
  expect screen_among_floats("nnn{shift_tab}{home}r").contains("3/6: pick 5 floats on the back")
}

test "so it does when the ends before its start are" {
  expect screen_among_floats("nn\t{home}r")
    .contains("2/6: pick 3 floats on the back for 4 ends, 6 to 9")
}

test "of two ends that never interlace, deleting one leaves the other to jump to" {
  for keys in ["iin\txn", "iin\tx\t\t{home}in"] {
    expect screen_after("{end}i{home}{keys}").contains(": end 1 lies on the back")
  }
}

test "undo and redo of a deletion take the place among the floats along" {
  expect screen_among_floats("nn{shift_tab}xu").contains("2/6: pick 3")
  expect screen_among_floats("nnn{shift_tab}{home}xu").contains("3/6: pick 4")
  expect screen_among_floats("nnn{shift_tab}{home}xuU").contains("3/6: pick 3")
}

test "undo of any other edit leaves that place alone" {
  expect screen_among_floats("cnnnu").contains("3/6: pick 4")
}

test "a jump scrolls to show the part of a float that's past the join" {
  var bench = Bench.new(draft_of("1234", twill_ties, "1123412341234123412341234321"))
  screen = bench.press("N")
  expect screen.contains("for 5 picks, 27 to 3, across the join") and screen.count("◆◆") == 4
}
