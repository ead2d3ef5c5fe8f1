// Writing a draft as WIF 1.1.
part of wif

// The draft has more threads, shafts or treadles than a WIF that can be opened.
pub data TooLarge {}

// Whether the WIF opens with this draft's threading, tie-up, treadling and yarns.
pub fn opens_as(contents: [u8], draft: Draft) -> Bool {
  (opened, _) = decode(contents) catch _ { return false }
  opened.ends == draft.ends and opened.tie_up == draft.tie_up and opened.picks == draft.picks
}

pub fn encode(draft: Draft) -> Text {
  claim fails
    == (draft.ends.size > 100_000
      or draft.picks.size > 100_000
      or draft.shafts > 256
      or draft.treadles > 256)
  claim if succeeds { opens_as(result, draft) }

  if max(draft.ends.size, draft.picks.size) > max_threads { fail TooLarge {} }
  if max(draft.shafts, draft.treadles) > max_slots { fail TooLarge {} }
  contents = text_of(draft)

  // The proof rests on this check, since nothing is proved of the text itself.
  if not opens_as(contents, draft) { panic("the WIF wouldn't open as the same draft") }
  contents
}

// The date and the developers are those of the format, and are the same in every WIF 1.1.
const header = """
  [WIF]
  Version=1.1
  Date=April 20, 1997
  Developers=wif@mhsoft.com
  Source Program=weave
  """

fn text_of(draft: Draft) -> Text {
  yarns = Set.of(draft.ends.map(end => end.yarn) + draft.picks.map(pick => pick.yarn))
  parts: List<(Text, Text)> = [
    ("COLOR PALETTE", "Entries={yarns.size}\nRange=0,255\n"),
    ("WEAVING", "Shafts={draft.shafts}\nTreadles={draft.treadles}\nRising Shed=true\n"),
    ("WARP", "Threads={draft.ends.size}\nColor={color_number(yarns, draft.ends[0])}\n"),
    ("WEFT", "Threads={draft.picks.size}\nColor={color_number(yarns, draft.picks[0])}\n"),
    ("COLOR TABLE", numbered(yarns.keys(), color => "{color.red},{color.green},{color.blue}")),
    ("WARP COLORS", numbered(draft.ends, end => "{color_number(yarns, end)}")),
    ("WEFT COLORS", numbered(draft.picks, pick => "{color_number(yarns, pick)}")),
    ("THREADING", numbered(draft.ends, end => listed(end.slots))),
    ("TIEUP", numbered(draft.tie_up, ties => listed(tied_shafts(ties)))),
    ("TREADLING", numbered(draft.picks, pick => listed(pick.slots))),
  ]

  var text = "{header}\n\n[CONTENTS]\n"
  for (name, _) in parts { text.add("{name}=true\n") }
  for (name, entries) in parts { text.add("\n[{name}]\n{entries}") }
  text
}

fn color_number(yarns: Set<Yarn>, thread: Thread) -> Int {
  (yarns.position(thread.yarn) else panic("every yarn is in the table")) + 1
}

fn tied_shafts(ties: [Bool]) -> List<Size> {
  List.filled_by(ties.size, shaft => Size(shaft)).filter(shaft => ties[shaft])
}

fn listed(slots: [Size]) -> Text { slots.map(slot => "{slot + 1}").join(",") }

// Writes an entry for each item whose value isn't empty.
fn numbered<T>(items: [T], value_of: fn(T) -> Text) -> Text {
  var entries = ""
  for at, item in items {
    value = value_of(item)
    if not value.is_empty() { entries.add("{at + 1}={value}\n") }
  }

  entries
}
