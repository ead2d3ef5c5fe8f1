// These tests run the real main on a fake terminal. Time is simulated, so waiting takes no time.
import ./samples { damaged_samples, sample, sample_draft, wrong_entries }

with main

test "q quits, and the terminal is put back" {
  // If the q were lost, the program would rightly keep running.
  run_as_written()
  Stdin.after(2s, "q")
  expect main() == 0 and Terminal.mode is :normal
  expect Stdout.out.contains("quit")
}

test "a terminal with no colors starts with the weave alone" {
  run_as_written()
  Env.vars["TERM"] = "xterm-256color"
  Env.vars["NO_COLOR"] = "1"
  Stdin.after(1s, "q")
  expect main() == 0 and Stdout.out.contains("weave only")
}

test "Ctrl-C isn't a success" {
  run_as_written()
  Stdin.after(1s, "\x03")
  expect main() == 130
}

test "the terminal is put back after SIGTERM" {
  run_as_written()  // If the signal were lost, the program would rightly keep running.
  Signals.after(1s, :term)
  _ = main()
  expect Terminal.mode is :normal and Signals.exit_signal == :term
}

test "it says so if there's no terminal" {
  Terminal.attached = false
  expect main() == 1 and Log.lines.any(line => line.contains("can't use the terminal"))
}

test "a file that's named is created by saving, and reopened by the next run" {
  run_as_written()
  Env.arguments = ["towel.draft"]
  Stdin.after(1s, "arsq")
  expect main() == 0
  Stdout.out.clear()
  Stdin.after(1s, "q")
  expect main() == 0 and Stdout.out.contains("16 ends")
}

// Runs the program on a name until these keys end it, and returns all that it drew.
fn shown_for(name: Str, keys: Str) -> Text {
  Env.arguments = [name]
  Stdout.out.clear()
  Stdin.after(1s, keys)
  expect main() == 0
  Stdout.out.utf8_lossy()
}

test "what was saved as towel opens as towel, unless a file has just that name" {
  run_as_written()
  Stdin.after(1s, "amstowel\rq")
  expect main() == 0
  shown = shown_for("towel", "q")
  expect shown.contains("towel.draft") and shown.contains("15 ends")

  mirrored = Fs.files["towel.draft"]
  Fs.files["towel"] = storage.encode(patterns.first_draft()).into_bytes()
  expect shown_for("towel", "arsq").contains("8 ends")
  expect storage.open_listed("towel").1.ends.size == 16 and Fs.files["towel.draft"] == mirrored
}

test "a new name gets .draft, unless it has a slash" {
  run_as_written()
  expect shown_for("scarf", "sq").contains("scarf.draft")
  expect Fs.files.keys() == ["scarf.draft"] and storage.list_drafts() == [:draft("scarf.draft")]
  _ = shown_for("./shawl", "sq")
  expect Fs.files.keys().sorted() == ["scarf.draft", "shawl"]
}

// A name is made of pieces that could be mistaken for an extension.
type NamePieces = List<u8> where it.size <= 3

fn name_of(pieces: NamePieces) -> Text {
  likely = [".draft", ".DRAFT", ".wif", ".Wif", "draft", ".", ".v2", " b", "é"]
  "a" + pieces.map(piece => likely[Int(piece) % likely.size]).join("")
}

test "a name means the same file on the command line as in Save as" (pieces: NamePieces) {
  run_as_written()
  name = name_of(pieces)
  if name.lower_ascii().ends_with(".wif") { return }  // On the command line, that's a WIF.

  Stdin.after(1s, "ams{name}\rq")
  expect main() == 0
  expect shown_for(name, "2sq").contains("15 ends")
  expect Fs.files.size == 1 and storage.list_drafts() == [:draft(Fs.files.keys()[0])]
}

test "a draft opens and is saved under its exact name, whatever that is" (pieces: NamePieces) {
  run_as_written()
  (name, other) = (each("", "drafts/") + name_of(pieces), storage.encode(patterns.first_draft()))
  Fs.files[name] = storage.encode(sample_draft()).into_bytes()
  Fs.files["{name}.draft"] = copy other.bytes

  // One with a WIF's name opens untitled.
  is_untitled = name.lower_ascii().ends_with(".wif")
  expect shown_for(name, if is_untitled { "q" } else { ">sq" }).contains("4 ends")
  expect is_untitled
    or Fs.files[name] == storage.encode(sample_draft().with_slot_added(:warp)).bytes
  expect Fs.files.size == 2 and Fs.files["{name}.draft"] == other.bytes
}

test "a long path doesn't hide that the file is new, that it's unsaved, or why" {
  run_as_written()
  Env.arguments = ["documents/weaving/guild-exhibition-2027/tea-towels/rosepath-in-blue.draft"]
  Stdin.after(1s, "2")
  Stdin.after(2s, "s")
  Stdin.after(3s, "qd")
  expect main() == 0
  expect Stdout.out.contains(each("is new", "*", "no such file or folder"))
}

test "a file that isn't a draft is left alone" {
  run_as_written()
  Env.arguments = ["list.txt"]
  Fs.files["list.txt"] = copy "shopping list".bytes
  Stdin.after(1s, "sq")
  expect main() == 1 and Fs.files["list.txt"] == "shopping list"
  expect Log.lines.any(line => line.contains("list.txt isn't a draft"))
}

test "a folder isn't opened, and its name doesn't get .draft" {
  run_as_written()
  Env.arguments = ["towel"]
  Fs.folders["towel"] = true
  expect main() == 1 and Log.lines == [`weave: Can't open "towel": it's a folder`]
  expect Fs.files.is_empty() and Fs.folders.keys() == ["towel"]
}

test "two names are a mistake on the command line" {
  Env.arguments = ["a", "b"]
  expect main() == 2
}

test "a WIF that's named opens untitled, and saving doesn't touch it" {
  run_as_written()
  name = each("sample.wif", "SAMPLE.Wif")
  Env.arguments = [name]
  Fs.files[name] = sample().into_bytes()
  Stdin.after(1s, "ssample\rq")
  expect main() == 0 and Stdout.out.contains("Untitled")
  expect storage.open_listed("sample.draft").1 == sample_draft()
    and Fs.files[name] == sample().bytes
}

test "a conversion is told on the first screen" {
  run_as_written()
  Env.arguments = ["sample.wif"]
  Fs.files["sample.wif"] = sample("[WEAVING] Rising Shed=no").into_bytes()
  Stdin.after(1s, "q")
  expect main() == 0 and Stdout.out.contains("sinking")
}

test "a WIF that's refused or missing gives its reason, and exits with 1" {
  run_as_written()
  (entry, reason) = each(wrong_entries)
  Env.arguments = ["sample.wif"]
  Fs.files["sample.wif"] = sample(entry).into_bytes()
  expect main() == 1 and Log.lines.any(line => line.contains(reason))
  Env.arguments = ["missing.wif"]
  expect main() == 1
    and Log.lines.any(line => line.contains("no such file or folder (missing.wif)"))
}

test "so does one that has lost a heading" {
  run_as_written()
  (contents, reason) = each(damaged_samples)
  Env.arguments = ["sample.wif"]
  Fs.files["sample.wif"] = copy contents.bytes
  Stdin.after(1s, "q")
  expect main() == 1 and Log.lines.any(line => line.contains(reason))
}

test "so does one in UTF-16, or with only carriage returns to end its lines" {
  run_as_written()
  utf16 = concat([[0xff, 0xfe], sample().bytes.flat_map(byte => [byte, 0].list())])
  Env.arguments = ["a.wif"]
  Fs.files["a.wif"] = each(utf16, sample().replace("\n", "\r").into_bytes())
  expect main() == 1 and Log.lines == ["weave: Not opened: [WEAVING] Shafts is missing (a.wif)"]
}

test "a ready-made draft can be saved under a new name from the command line" {
  run_as_written()
  Env.arguments = ["towel.draft"]
  Stdin.after(1s, "o\rsq")
  expect main() == 0 and storage.open_listed("towel.draft").1 == patterns.all[0].draft()
}
