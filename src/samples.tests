// WIFs for tests to open.
import ./draft { Draft, Thread }
import ./helpers { treadled }
import ./yarn { Yarn }

// In a sketch, ` | ` stands for a line break, and there's one after each `]` too.
pub fn wif_of(lines: Str) -> Text { lines.replace(" | ", "\n").replace("] ", "]\n") + "\n" }

pub const sketch = """
  [WIF] Version=1.1
  [WEAVING] Shafts=4 | Treadles=3
  [WARP] Threads=4 | Color=1
  [WEFT] Threads=4 | Color=2
  [COLOR PALETTE] Entries=3 | Range=0,999
  [COLOR TABLE] 1=999,0,0 | 2=999,999,999 | 3=0,500,250
  [WARP COLORS] 2=3
  [THREADING] 1=1 | 2=2 | 3=3 | 4=4
  [TIEUP] 1=1,2 | 2=3 | 3=4
  [TREADLING] 1=1 | 2=2,3 | 3=1,2 | 4=3
  """

// Adds entries to the sample. They take the place of any that have the same keys.
pub fn sample(added: Str = "") -> Text { wif_of("{sketch}\n{added}") }

// Each entry spoils the sample, and comes with the reason that's given.
pub const wrong_entries: List<(Text, Text)> = [
  ("[THREADING] 2=2,3", "[THREADING] 2 puts an end on several shafts"),
  ("[TIEUP] 3=5", "[TIEUP] 3 has 5, which isn't from 1 to 4"),
  ("[WARP COLORS] 2=4", "[WARP COLORS] 2 has color 4, which isn't in the table"),
  ("[WARP] Threads=100001", "[WARP] Threads isn't from 1 to 100,000"),
]

// Puts some notes and then `typed` in place of one of the sample's headings.
pub fn sample_with_heading(name: Str, typed: Str) -> Text {
  sample().replace("[{name}]", "[NOTES]\n1=x\n{typed}")
}

// WIFs that have lost a heading, each with the reason that's given.
pub const damaged_samples: List<(Text, Text)> = [
  (sample_with_heading("WARP COLORS", "[WARP COLORS"), "[WARP COLORS] line 21 lacks its closing ]"),
  (sample_with_heading("TIEUP", "[ tieup"), "[TIEUP] line 28 lacks its closing ]"),
  (
    sample("[CONTENTS] NOTES=true | LIFTPLAN=true | weft colors=Yes | TREADLING=false"),
    "[WEFT COLORS] is missing, though CONTENTS lists it",
  ),
]

// The sample in reverse order and lower case, with all that a reader has to ignore.
pub fn untidy_sample() -> List<u8> {
  reversed = wif_of(sketch.lines().reversed().join("\n")).lower_ascii()
  spaced = reversed.replace("=", " = ").replace(",", " , ").replace("\n", "\r\n")
  concat(["\u{feff}", spaced, "[notes]\r\n", [0xe9], "\r\n"])
}

pub const red = Yarn { red: 255, green: 0, blue: 0 }
pub const green = Yarn { red: 0, green: 128, blue: 64 }
pub const white = Yarn { red: 255, green: 255, blue: 255 }

// Returns a draft in the sample's yarns. The shorthand is that of `treadled`.
pub fn sample_draft(
  tie_up: Str = "##.. ..#. ...#",
  treadling: Str = "1 23 12 3",
  threading: Str = "1234",
) -> Draft {
  plain = treadled(threading, tie_up, treadling)
  ends = List.filled_by(4, end => Thread(plain.ends[end].slots, if end == 1 { green } else { red }))
  picks = plain.picks.map(pick => Thread(pick.slots, white))
  plain.spliced(:warp, 0, 4, ends).spliced(:weft, 0, 4, picks)
}
