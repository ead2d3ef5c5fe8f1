// Drafts in files.
import file_changes { Snapshot }
import file_details
import io
import json
import settings
import ./draft { Draft }
import ./wif { Conversion }

part file_names

pub fn encode(draft: Draft) -> Text {
  // What's saved reads back as exactly the same draft.
  claim decode(result) == draft

  json.encode(draft)
}

fn decode(contents: [u8]) -> Draft { json.decode_saved<Draft>(contents) }

// A file, and what it held when this program last read or wrote it.
pub type DraftFile { path: Path, pub readonly name: Text, seen: Frozen<Snapshot> }

pub data FileProblem { message: Text }

// The file holds something that this program hasn't seen, and that saving would destroy.
pub data WouldReplace {}

// Returns a file in the current folder to save a draft in, from a name that the weaver has typed.
pub fn DraftFile.named(typed: Str) -> DraftFile {
  name = draft_name(typed)
  DraftFile { path: "./{name}", name, seen: Frozen.of(Snapshot { bytes: none }) }
}

// Returns the file and its draft, which is none if there's no such file yet.
pub fn open(path: Path, name: Str) -> (DraftFile, Draft?) {
  seen = file_changes.snapshot(path) catch e { fail cant_open(e) }
  draft = seen.bytes.map(contents => decode(contents)) catch e {
    fail FileProblem { message: "{name} isn't a draft: {e}" }
  }

  (DraftFile { path, name, seen: Frozen.of(seen) }, draft)
}

fn cant_open(reason: io.Error) -> FileProblem { FileProblem { message: "Can't open {reason}" } }

// Returns whether the file was there when this program last looked.
pub fn DraftFile.exists(self) -> Bool { @seen.bytes is not none }

// The file is replaced in one step, so a crash leaves either the old draft or the new one.
pub fn DraftFile.save(edit self, draft: Draft, may_replace: Bool) {
  // Without consent, it replaces only what this program last read or wrote.
  claim before Snapshot.replace_if_unchanged(replaced, _, written, _) {
    decode(written) == draft and (may_replace or replaced.bytes == old @seen.bytes)
  }

  claim if succeeds { Snapshot.replace_if_unchanged returned _ }
  claim never uses files except [file_changes.snapshot, Snapshot.replace_if_unchanged]

  contents = encode(draft).into_bytes()
  {
    expected = if may_replace { file_changes.snapshot(@path) } else { @seen.value }
    expected.replace_if_unchanged(@path, contents)
  } catch e {
    if e.reason is :changed { fail WouldReplace {} }

    // The name comes last, since a long one is cut off at the edge of the screen.
    fail FileProblem { message: "Not saved: {e.reason} ({@name})" }
  }

  @seen = Frozen.of(Snapshot { bytes: contents })
}

// This gives no DraftFile, so saving can't touch the WIF.
pub fn open_wif(path: Path, name: Str) -> (Draft, Conversion?) {
  contents = io.read(path) catch e {
    fail FileProblem { message: "Not opened: {e.reason} ({name})" }
  }

  wif.decode(contents) catch fault {
    // An earlier version saved its own format under any name that the command line gave.
    saved = decode(contents) catch _ {
      fail FileProblem { message: "Not opened: {fault.message} ({name})" }
    }

    (saved, none)
  }
}

// Writes a WIF in the current folder. That takes one step, so a failure leaves any old file whole.
pub fn export(draft: Draft, name: Str, may_replace: Bool) {
  // What's written opens as the same draft, and without consent it only takes a name that's free.
  claim before io.save_new(_, written, _) { wif.opens_as(written, draft) }
  claim before io.save(_, written, _) { may_replace and wif.opens_as(written, draft) }
  claim if succeeds { io.save_new returned _ or io.save returned _ }
  claim never uses files except [io.save_new, io.save]

  contents = wif.encode(draft) catch _ {
    fail FileProblem {
      message: "Not exported: the most is 100,000 ends or picks, and 256 shafts or treadles.",
    }
  }

  path: Path = "./{name}"
  {
    if may_replace { io.save(path, contents) } else { io.save_new(path, contents) }
  } catch e {
    if e.reason is :exists and not may_replace { fail WouldReplace {} }
    fail FileProblem { message: "Not exported: {e.reason} ({name})" }
  }
}

pub fn open_listed(name: Str) -> (DraftFile, Draft) {
  (file, draft) = open("./{name}", name)
  (file, draft else fail FileProblem { message: "{name} is no longer there." })
}

// Saves a draft in a new file, in the current folder or else in the home folder's weave-recovered,
// and returns where it is.
pub fn rescue(draft: Draft) -> Text {
  // A draft counts as rescued only once it's in a file that reads back the same.
  claim before io.save_new(_, written, _) { decode(written) == draft }
  claim if succeeds { io.save_new returned _ }

  // It makes a folder, or gives up, only after a save has failed.
  claim before file_details.make_folder(_, _, _) { save_recovered failed _ }
  claim if fails { save_recovered failed _ and rescue_to_home failed _ }

  save_recovered(".", draft) catch here {
    rescue_to_home(draft) catch at_home { fail FileProblem { message: "{here}; {at_home}" } }
  }
}

fn rescue_to_home(draft: Draft) -> Text {
  folder = settings.path("HOME/weave-recovered") else fail settings.invalid("HOME", "it isn't set")

  // io.make_folders would create a missing home folder too.
  file_details.make_folder(folder, 0o777) catch io.Error { reason: :exists, .. } {}
  "{folder}/{save_recovered(folder, draft)}"
}

// Saves a draft under the first name that isn't taken, and returns that name.
fn save_recovered(folder: Path, draft: Draft) -> Text {
  var attempt = 1
  loop {
    name = "recovered-{attempt}{draft_extension}"
    io.save_new("{folder}/{name}", encode(draft)) catch io.Error { reason: :exists, .. } {
      attempt += 1
      continue
    }

    return name
  }
}
