import ./helpers { drawdown }
import ./samples { green, red, sample, sample_draft, sketch, untidy_sample, white, wif_of }
import ./sections { Fault }

fn opened(contents: [u8]) -> Draft { decode(contents) }

fn refusal(contents: [u8]) -> Text {
  _ = decode(contents) catch Fault(fault) { return fault.message }
  "it opened"
}

// Returns the sample without some of its text.
fn sample_without(cut: Str) -> Text {
  expect sketch.contains(cut)
  wif_of(sketch.replace(cut, ""))
}

test "the sample opens as the cloth that it describes" {
  draft = opened(sample())
  expect draft == sample_draft() and draft.max_float == 3
  expect drawdown(draft) == "##.. ..## ###. ...#"
}

test "order, case, spaces, carriage returns and a byte order mark don't matter" {
  expect opened(untidy_sample()) == sample_draft()
  expect opened(sample("\n\t; 1=4\n [ Threading ] ; again\n\t04 =\t4 ")) == sample_draft()
}

test "other sections and keys are ignored, whatever they hold" (junk: List<u8>) {
  line = junk.filter(byte => byte != '\n')
  others = concat(["[NOTES]\n1=", line, "\nx", line, "\n[THREADING]\nx", line, "=", line, "\n"])
  expect opened(concat(["x", line, "\n", sample(), others])) == sample_draft()
}

test "of a repeated key the last counts, even if an earlier one is wrong" {
  expect opened(sample("[THREADING] 1=x | 01=9 | 1=2,2")) == sample_draft(threading: "2234")
  expect opened(sample("[WEAVING] shafts=0 | Shafts=4 | [TREADLING] 2=3,2,3")) == sample_draft()
}

test "an entry that's missing, empty or 0 means none" {
  emptied = sample("[THREADING] 1= | 3=0 | [TIEUP] 2=0 | 3= | [TREADLING] 1=0 | 4=")
  expect opened(emptied) == sample_draft("##.. .... ....", ". 23 12 .", ".2.4")
  expect opened(sample_without(" | 4=4")) == sample_draft(threading: "123.")
  expect opened(sample_without("[TIEUP] 1=1,2 | 2=3 | 3=4")) == sample_draft(".... .... ....")
}

fn yarns(draft: Draft) -> List<Yarn> { (draft.ends + draft.picks).map(thread => thread.yarn) }

test "a thread has its own color, or else its side's, or else indigo or natural" {
  (indigo, natural) = (yarn.indigo, yarn.natural)
  expect yarns(opened(sample("[WARP COLORS] 2=0 | 3= | 4=2 | [WEFT COLORS] 1=3")))
    == [red, red, red, white, green, white, white, white]
  expect yarns(opened(wif_of(sketch.replace(" | Color=1", "").replace(" | Color=2", ""))))
    == [indigo, green, indigo, indigo, natural, natural, natural, natural]
}

fn scaled(range: Str, levels: Str) -> Text {
  colors = "[COLOR PALETTE] {range} | [COLOR TABLE] 1={levels}"
  counts = "[WEAVING] Shafts=1 | Treadles=1 | [WEFT] Threads=1 | [WARP] Threads=1 | Color=1"
  color = opened(wif_of("{counts} | {colors}")).ends[0].yarn
  "{color.red},{color.green},{color.blue}"
}

test "colors are scaled from their range, and halves are rounded up" {
  expect scaled("Entries=1", "0,7,255") == "0,7,255"
  expect scaled("Range=0,510", "1,3,5") == "1,2,3"
  expect scaled("Range=10,12", "10,11,12") == "0,128,255"
  expect scaled("Range=0,65535", "128,129,65535") == "0,1,255"
  (low, high) = (Int.min_value(), Int.max_value())
  expect scaled("Range={low},{high}", "{low},0,{high}") == "0,128,255"
}

test "a wrong entry is refused by its section and key" {
  for (section, key, values) in [
    ("WEAVING", "Shafts", "0 -1 257 x 4,4 4.0 "),
    ("WEAVING", "Treadles", "0 257 x "),
    ("WARP", "Threads", "0 100001 99999999999999999999 "),
    ("WEFT", "Threads", "0 100001"),
    ("WARP", "Color", "4 -1 x 1,2"),
    ("WEFT", "Color", "4"),
    ("COLOR PALETTE", "Range", "0 5,5 9,0 0,1,2 x,9 "),
    ("COLOR TABLE", "4", "1000,0,0 0,-1,0 0,0,1000 1,2 1,2,3,4 red "),
    ("COLOR TABLE", "0", "0,0,0"),
    ("WARP COLORS", "2", "4 x"),
    ("WARP COLORS", "5", "1"),
    ("WEFT COLORS", "0", "1"),
    ("THREADING", "2", "2,3 5 -1 x 2,0 2,"),
    ("THREADING", "5", "1 0"),
    ("THREADING", "-1", "1"),
    ("THREADING", "99999999999999999999", "1"),
    ("TIEUP", "3", "5 1,5 1;2"),
    ("TIEUP", "4", "1"),
    ("TREADLING", "1", "4 1,,2"),
    ("TREADLING", "5", "1"),
  ] {
    for value in values.split(' ') {
      expect refusal(sample("[{section}] {key}={value}")).starts_with("[{section}] {key} ")
    }
  }
}

test "so is a missing count, and a line that may be damaged" {
  expect refusal("") == "[WEAVING] Shafts is missing"
  expect refusal(sample_without(" | Treadles=3")) == "[WEAVING] Treadles is missing"
  expect refusal(sample_without("[WEFT] Threads=4 | Color=2")) == "[WEFT] Threads is missing"
  expect refusal(sample() + each("4 3", "[TIEUP", "[TIEUP] 1=1"))
    == "[TREADLING] line 36 isn't key=value"
}

test "the largest counts are accepted" {
  draft = opened(sample("[WEAVING] Shafts=256 | Treadles=256 | [WARP] Threads=100000"))
  expect (draft.shafts, draft.treadles, draft.ends.size) == (256, 256, 100_000)
  expect opened(sample("[WEFT] Threads=100000")).picks.size == 100_000
}
