// These tests open and export WIFs by typing into the whole view.
import system { FakeDisk }
import ./app { App }
import ./bench { Bench, end, escape, open_last, opened, up }
import ./patterns
import ./samples { damaged_samples, green, red, sample, sample_draft, untidy_sample, wrong_entries }
import ./storage

with Fs, Disk, FileInfo, FileControl = FakeDisk.new()

test "a WIF opens untitled, with its floats flagged, and is saved under a new name" {
  run_as_written()
  var bench = opened(sample())
  screen = bench.press("")
  expect screen.starts_with("Untitled  ") and screen.contains("No float is longer than 3")
  expect screen.contains("4 ends × 4 picks, 4 shafts, 3 treadles")
  expect bench.press("-n").contains("1/2: pick 3 floats on the back for 3 ends, 1 to 3")
  expect bench.press("n").contains("2/2: pick 4 floats on the face for 3 ends, 1 to 3")
  expect bench.press("+s").contains("Save as") and bench.press("towel\r").contains("Saved")
  expect storage.open_listed("towel.draft").1 == sample_draft()
  expect Fs.files["sample.wif"] == sample().bytes
}

test "o lists a WIF whatever the case of its name" {
  run_as_written()
  Fs.files["SAMPLE.WIF"] = untidy_sample()
  var bench = Bench.new(patterns.first_draft())
  expect bench.press("o").contains("SAMPLE.WIF")
  _ = bench.press("{end}\r")
  expect bench.app.editor.draft == sample_draft()
}

test "a WIF isn't saved to the file that was open before it, even if that's new" {
  run_as_written()
  Fs.files["sample.wif"] = sample().into_bytes()
  var bench = Bench.new(patterns.first_draft())
  bench.app = App.new(patterns.first_draft(), storage.open("a.draft", "a.draft").0)
  expect bench.press("{each("", "s")}{open_last}s").contains("Save as")
}

// Entries that have the sample converted, each with what the screen then says.
const conversions: List<(Text, Text)> = [
  ("[WEAVING] Rising Shed=no", "it's now a lift plan of the shafts that rise."),
  ("[WEAVING] Rising Shed=no | [TREADLING] 2=2 | 3=0", "its tie-up was inverted."),
  ("[TREADLING] 1= | 2= | 3= | 4= | [LIFTPLAN] 1=1", "Opened as a lift plan"),
]

test "the screen says which conversion was made" {
  run_as_written()
  (entries, told) = each(conversions)
  var bench = opened(sample(entries))
  expect bench.press("").contains(told)
}

test "a WIF that's refused leaves my changes, unsaved" {
  run_as_written()
  var bench = Bench.new(patterns.first_draft())
  _ = bench.press("sa\r4")
  changed = bench.app.editor.draft
  wrong_samples = wrong_entries.map(((entry, reason)) => (sample(entry), reason))
  for (contents, reason) in wrong_samples + damaged_samples {
    Fs.files["sample.wif"] = copy contents.bytes
    screen = bench.press("{open_last}d")
    expect screen.contains(reason) and screen.starts_with("a.draft *")
    expect bench.app.editor.draft == changed
  }

  _ = bench.press(open_last)
  _ = Fs.files.swap_remove("sample.wif")
  expect bench.press("d").contains("no such file") and bench.app.editor.draft == changed
}

test "after a save on the way to a WIF, the bottom line has one whole message" {
  run_as_written()
  (entries, title, told) = each(
    (
      "[WEAVING] Rising Shed=no",
      "Untitled",
      "The WIF has a sinking shed, so it's now a lift plan of the shafts that rise.",
    ),
    (
      "[THREADING] 4=5",
      "towel.draft",
      "Not opened: [THREADING] 4 has 5, which isn't from 1 to 4 (sample.wif)",
    ),
    ("", "Untitled", "Saved towel.draft."),
  )

  Fs.files["sample.wif"] = sample(entries).into_bytes()
  var bench = Bench.new(patterns.first_draft())
  expect bench.says("stowel\r>o{end}{up}\rs") == told
  expect storage.open_listed("towel.draft").1 == patterns.first_draft().with_slot_added(:warp)
  expect bench.press("").starts_with("{title}  ")
}

// Every kind of file that `o` can open or refuse. One with no contents goes once it's been listed.
fn files_to_open() -> List<(Text, Text?)> {
  converted = conversions.map(((entries, _)) => sample(entries))
  refused = wrong_entries.map(((entry, _)) => sample(entry)) + damaged_samples.map(pair => pair.0)
  var files = List<(Text, Text?)>()
  for name in ["z.wif", "z.draft"] {
    files.push((name, none))
    for contents in [sample(), storage.encode(sample_draft()), ""] + converted + refused {
      files.push((name, contents))
    }
  }

  files
}

// Returns the editor after some keys, with the last file in `o`'s list chosen but not yet opened.
fn about_to_open(keys: Str, name: Str, contents: Text?) -> Bench {
  Fs.files[name] = copy (contents else "").bytes
  var bench = Bench.new(patterns.first_draft())
  _ = bench.press("{keys}o{end}")
  if contents is none { _ = Fs.files.swap_remove(name) }
  bench
}

test "however it's saved on the way, opening says just what it would have, or else the save does" {
  run_as_written()
  (name, contents) = each(files_to_open())
  var unchanged = about_to_open("", name, contents)
  usual = unchanged.says("\r")
  expected = if unchanged.app.notice.is_empty() { "Saved a.draft." } else { usual }

  // The draft has a file already, or gets a new one, or replaces one.
  (before, answers) = each(("sa\r>", "s"), (">", "sa\r"), ("sa\ro\r>", "sa\ry"))
  var changed = about_to_open(before, name, contents)
  expect changed.says("\r{answers}") == expected
}

test "a draft that was saved under a name ending in .wif still opens" {
  run_as_written()
  var draft = sample_draft()
  draft.max_float = 7
  expect opened(storage.encode(draft)).app.editor.draft == draft
}

test "removing a treadle of the sample keeps the others, and can be undone" {
  run_as_written()
  var bench = opened(sample())
  question = bench.press("(")
  expect question.contains("2 picks would lose treadle 3.")
  expect question.contains("1 tie would be lost.")
  expect bench.press("yn").contains("1/2: end 4 lies on the back, and never interlaces")
  expect bench.press("n").contains("2/2: pick 4 lies on the face, and never interlaces")
  expect bench.app.editor.draft == sample_draft("##.. ..#.", "1 2 12 .")
  _ = bench.press("u")
  expect bench.app.editor.draft == sample_draft()
}

test "an exported draft opens again, and exporting isn't saving" {
  run_as_written()
  var bench = opened(sample())
  screen = bench.press("ameout\r")
  expect screen.contains("Exported out.wif.") and screen.starts_with("Untitled *")

  written = Fs.files["out.wif"].utf8_lossy()
  expect written.contains("[THREADING]\n1=1\n2=2\n3=3\n4=4\n5=3\n6=2\n7=1\n")
  expect written.contains("[TREADLING]\n1=1\n2=2,3\n")
  for line in ["Range=0,255", "Entries=3", "THREADING=true"] { expect written.lines().has(line) }

  (reopened, _) = storage.open_wif("out.wif", "out.wif")
  expect reopened == bench.app.editor.draft
  expect reopened.ends.map(thread => thread.yarn) == [red, green, red, red, red, green, red]
  expect bench.press("q").contains("Save your changes?")
  expect bench.press("{escape}u").starts_with("Untitled  ")
}

test "a draft keeps its own file after an export" {
  run_as_written()
  var bench = opened(sample())
  expect bench.press("stowel\reout\r").starts_with("towel.draft  ")
  expect bench.press("2s").contains("Saved towel.draft.")
  expect storage.open_wif("out.wif", "out.wif").0 == sample_draft()
}

test "an export replaces a file only after yes" {
  run_as_written()
  var bench = opened(sample())
  expect bench.press("ame{each("sample", " sample.wif ")}\r")
    .contains("sample.wif is already there.")
  _ = bench.press(each(escape, "n", "\r{escape}"))
  expect Fs.files.size == 1 and Fs.files["sample.wif"] == sample().bytes
  expect bench.press("esample\ry").starts_with("Untitled *")
  expect storage.open_wif("sample.wif", "sample.wif").0 == bench.app.editor.draft
}

test "an export's name keeps its own .wif, and can't be blank or lead out of the folder" {
  run_as_written()
  var bench = Bench.new(patterns.first_draft())
  for name in ["", " ", ".WIF", "../towel", "a/b"] {
    expect bench.press("e{name}\r").contains("Type a name") and Fs.files.is_empty()
    _ = bench.press(escape)
  }

  _ = bench.press("eOUT.Wif\retowel.draft\r")
  expect Fs.files.keys().sorted() == ["OUT.Wif", "towel.draft.wif"]
}

test "an export that fails says why, and leaves the old file" {
  run_as_written()
  var bench = opened(sample())
  Fs.free_bytes = 0
  expect bench.press("am{each("esample\ry", "eout\r")}").contains("Not exported: the disk is full")
  expect Fs.files.size == 1 and Fs.files["sample.wif"] == sample().bytes
}

test "a draft that's too large to open again isn't exported" {
  run_as_written()
  wide = sample("[WEAVING] Shafts=256")
  var bench = opened(wide)
  expect bench.press(">e{each("sample", "out")}\r").contains("256 shafts or treadles.")
  expect Fs.files.size == 1 and Fs.files["sample.wif"] == wide.bytes
}
