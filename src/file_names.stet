// What a name means: which file it stands for, and whether that's read as a draft or as a WIF. A
// name comes from the command line, from the current folder, or from a dialog.
part of storage

// This ending counts only in lower case, and a WIF's in any.
const draft_extension = ".draft"
const wif_extension = ".wif"

// The name of a file to open, and how it's to be read.
pub type Name = draft(Text) | wif(Text)

fn Name.of(name: Str) -> Name {
  if is_wif(name) { :wif(name) } else { :draft(name) }
}

fn is_wif(name: Str) -> Bool { name.lower_ascii().ends_with(wif_extension) }

fn has_extension(name: Str) -> Bool { name.ends_with(draft_extension) or is_wif(name) }

// Returns the file that the command line means. A bare name gets .draft, as it does in "Save as",
// unless it's there just as it's typed.
pub fn from_command_line(path: Path, typed: Str) -> (Path, Name) {
  is_bare = not typed.has('/') and not has_extension(typed)
  if is_bare and not is_there(path) and path.name() is some(stem) {
    // The path is made from `stem`, which keeps any bytes that aren't UTF-8. It spells the ending
    // out, since with the constant, `stet needs` can't tell that it stays in this folder.
    ("./{stem}.draft", :draft("{typed}{draft_extension}"))
  } else {
    (path, Name.of(typed))
  }
}

fn is_there(path: Path) -> Bool {
  io.exists(path) catch e { fail cant_open(e) }
}

// Returns the names of the drafts and WIFs in the current folder.
pub fn list_drafts() -> List<Name> {
  names = io.list_names(".") catch e { fail FileProblem { message: "Can't list the drafts: {e}" } }
  names.filter(name => has_extension(name)).map(name => Name.of(name))
}

// Returns the name to save under, from what the weaver has typed.
fn draft_name(typed: Str) -> Text {
  joined_name(typed.trim().trim_suffix(draft_extension), draft_extension)
}

// Returns the name to export under, from what the weaver has typed.
pub fn wif_name(typed: Str) -> Text {
  name = typed.trim()
  if not is_wif(name) { return joined_name(name, wif_extension) }
  stem_size = name.size - wif_extension.size
  joined_name(name[..stem_size], name[stem_size..])
}

fn joined_name(stem: Str, ending: Str) -> Text {
  name = "{stem}{ending}"
  path: Path = "./{name}"
  if stem.is_empty() or not path.is_valid() {
    fail FileProblem { message: "Type a name with no slash in it." }
  }

  name
}
