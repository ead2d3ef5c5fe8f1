// These tests save, open and quit by typing into the whole view. Those of WIFs are in
// exchange.tests.
import system { FakeDisk }
import ./app { App }
import ./bench { Bench, Columns, down, draft_after, end, escape, screen_after, threaded, twill }
import ./draft { Draft }
import ./patterns
import ./storage

with Fs, Disk, FileInfo, FileControl = FakeDisk.new()

fn saved_draft(name: Str) -> Draft? { storage.open("./{name}", name).1 }

test "the first save asks for a name, and later ones don't" {
  run_as_written()
  var bench = Bench.new(twill())
  expect bench.press("4").contains("Untitled *")
  expect bench.press("stowel\r").contains("Saved towel.draft.")
  expect saved_draft("towel.draft") == threaded("4234")
  expect bench.press("3").contains("towel.draft *") and not bench.press("s").contains("*")
  expect saved_draft("towel.draft") == threaded("4334")
  expect bench.press("u").contains("*") and not bench.press("U").contains("*")
}

test "a name that's taken is replaced only after yes" {
  run_as_written()
  _ = screen_after("stowel\r")
  expect screen_after("4Stowel.draft\r").contains("towel.draft is already there.")
  expect screen_after("4Stowel\rn").contains("Untitled *") and saved_draft("towel.draft") == twill()
  _ = screen_after("4Stowel\ry")
  expect saved_draft("towel.draft") == threaded("4234")
}

test "a name can't be blank, or lead out of the folder" {
  for name in ["", " ", "../towel", "a/b"] {
    expect screen_after("s{name}\r").contains("Type a name") and Fs.files.is_empty()
  }
}

fn quits(keys: Str) -> Bool {
  var bench = Bench.new(twill())
  _ = bench.press(keys)
  bench.session.has_quit()
}

test "quitting waits until changes are saved or given up" {
  run_as_written()
  expect quits("q") and quits("4uq") and quits("4qd")
  for keys in ["4q", "4qq", "4\x03", "4q{escape}", "4qs", "4qs{escape}stowel\r"] {
    expect not quits(keys)
  }

  expect quits("4qsscarf\r") and saved_draft("scarf.draft") == threaded("4234")
  expect not quits("3qsscarf\r") and quits("3qsscarf\ry")
  expect saved_draft("scarf.draft") == threaded("3234")
}

test "a save that fails says so, and doesn't quit" {
  run_as_written()
  Fs.free_bytes = 0
  expect screen_after("4qstowel\r").contains("Not saved") and not quits("4qstowel\r")
  expect screen_after("4stowel\r").contains("Untitled *")
}

type NameLength = Size where 1 <= it <= 200

test "whatever a file is called, the screen says if it's saved, and why not" (
  length: NameLength,
  columns: Columns,
  is_wide_letter: Bool,
) {
  run_as_written()
  name = if is_wide_letter { "織".repeat(length.ceil_div(3)) } else { "w".repeat(length) }
  var bench = Bench.new(twill())
  bench.app = App.new(twill(), storage.open("./{name}", name).0)
  bench.session.resize((columns, 24))
  expect not bench.press("w").contains("*") and bench.press("4").lines()[0].contains("*")
  expect not bench.press("s").contains("*")

  bench.session.resize((80, 24))
  Fs.free_bytes = 0
  screen = bench.press("3s")
  expect screen.contains("Not saved") and screen.contains("the disk is full")
  expect screen.lines()[0].contains("*")
}

test "o offers the ready-made drafts, and those saved in the folder" {
  run_as_written()
  Fs.files["notes.txt"] = []
  _ = screen_after("4stowel\r")
  screen = screen_after("o")
  expect screen.contains("Plain weave") and screen.contains("towel.draft")
  expect not screen.contains("notes.txt")
  expect draft_after("o\r") == patterns.all[0].draft()
  expect draft_after("o{down}{down}\r") == patterns.all[2].draft()
  expect draft_after("o{end}\r") == threaded("4234")
  expect screen_after("o{end}\r").starts_with("towel.draft  ")
}

test "opening another draft waits until changes are saved or given up" {
  run_as_written()
  expect draft_after("4o\r") == threaded("4234") and draft_after("4o\r{escape}") == threaded("4234")
  expect draft_after("4o\rd") == patterns.all[0].draft()
  expect draft_after("4o\rstowel\r") == patterns.all[0].draft()
  expect saved_draft("towel.draft") == threaded("4234")
}

test "a ready-made draft isn't saved over the draft that was open before it" {
  run_as_written()
  expect screen_after("4stowel\ro\rs").contains("Save as")
  expect saved_draft("towel.draft") == threaded("4234")
}

test "a damaged file isn't opened, and the current draft stays" {
  run_as_written()
  Fs.files["torn.draft"] = copy `{"shafts":`.bytes
  expect screen_after("o{end}\r").contains("torn.draft isn't a draft")
  expect draft_after("4o{end}\rd") == threaded("4234")
}
