import random { Rng }
import ./helpers { SmallDraft, draft_of, drawdown, is_lifted, random_draft }
import ./samples { green, red, sample, sample_draft, sketch, untidy_sample, white, wif_of }
import ./sections { Fault }

fn opened(contents: [u8]) -> Draft { decode(contents).0 }

fn refusal(contents: [u8]) -> Text {
  _ = decode(contents) catch Fault(fault) { return fault.message }
  "it opened"
}

// Returns the sample without some of its text.
fn sample_without(cut: Str) -> Text {
  expect sketch.contains(cut)
  wif_of(sketch.replace(cut, ""))
}

test "the sample opens as the cloth that it describes" {
  (draft, conversion) = decode(sample())
  expect draft == sample_draft() and conversion is none and draft.max_float == 3
  expect drawdown(draft) == "##.. ..## ###. ...#"
}

test "order, case, spaces, carriage returns and a byte order mark don't matter" {
  expect opened(untidy_sample()) == sample_draft()
  expect opened(sample("\n\t; 1=4\n [ Threading ] ; again\n\t04 =\t4 ")) == sample_draft()
}

test "other sections and keys are ignored, whatever they hold" (junk: List<u8>) {
  line = junk.filter(byte => byte != '\n')
  others = concat(["[NOTES]\n1=", line, "\nx", line, "\n[THREADING]\nx", line, "=", line, "\n"])
  expect opened(concat(["x", line, "\n", sample(), others])) == sample_draft()
}

test "of a repeated key the last counts, even if an earlier one is wrong" {
  expect opened(sample("[THREADING] 1=x | 01=9 | 1=2,2")) == sample_draft(threading: "2234")
  expect opened(sample("[WEAVING] shafts=0 | Shafts=4 | [TREADLING] 2=3,2,3")) == sample_draft()
}

test "an entry that's missing, empty or 0 means none" {
  emptied = sample("[THREADING] 1= | 3=0 | [TIEUP] 2=0 | 3= | [TREADLING] 1=0 | 4=")
  expect opened(emptied) == sample_draft("##.. .... ....", ". 23 12 .", ".2.4")
  expect opened(sample_without(" | 4=4")) == sample_draft(threading: "123.")
  expect opened(sample_without("[TIEUP] 1=1,2 | 2=3 | 3=4")) == sample_draft(".... .... ....")
}

fn yarns(draft: Draft) -> List<Yarn> { (draft.ends + draft.picks).map(thread => thread.yarn) }

test "a thread has its own color, or else its side's, or else indigo or natural" {
  (indigo, natural) = (yarn.indigo, yarn.natural)
  expect yarns(opened(sample("[WARP COLORS] 2=0 | 3= | 4=2 | [WEFT COLORS] 1=3")))
    == [red, red, red, white, green, white, white, white]
  expect yarns(opened(wif_of(sketch.replace(" | Color=1", "").replace(" | Color=2", ""))))
    == [indigo, green, indigo, indigo, natural, natural, natural, natural]
}

fn scaled(range: Str, levels: Str) -> Text {
  colors = "[COLOR PALETTE] {range} | [COLOR TABLE] 1={levels}"
  counts = "[WEAVING] Shafts=1 | Treadles=1 | [WEFT] Threads=1 | [WARP] Threads=1 | Color=1"
  color = opened(wif_of("{counts} | {colors}")).ends[0].yarn
  "{color.red},{color.green},{color.blue}"
}

test "colors are scaled from their range, and halves are rounded up" {
  expect scaled("Entries=1", "0,7,255") == "0,7,255"
  expect scaled("Range=0,510", "1,3,5") == "1,2,3"
  expect scaled("Range=10,12", "10,11,12") == "0,128,255"
  expect scaled("Range=0,65535", "128,129,65535") == "0,1,255"
  (low, high) = (Int.min_value(), Int.max_value())
  expect scaled("Range={low},{high}", "{low},0,{high}") == "0,128,255"
}

test "a wrong entry is refused by its section and key" {
  for (section, key, values) in [
    ("WEAVING", "Shafts", "0 -1 257 x 4,4 4.0 "),
    ("WEAVING", "Treadles", "0 257 x "),
    ("WEAVING", "Rising Shed", "maybe 2 "),
    ("WARP", "Threads", "0 100001 99999999999999999999 "),
    ("WEFT", "Threads", "0 100001"),
    ("WARP", "Color", "4 -1 x 1,2"),
    ("WEFT", "Color", "4"),
    ("COLOR PALETTE", "Range", "0 5,5 9,0 0,1,2 x,9 "),
    ("COLOR TABLE", "4", "1000,0,0 0,-1,0 0,0,1000 1,2 1,2,3,4 red "),
    ("COLOR TABLE", "0", "0,0,0"),
    ("WARP COLORS", "2", "4 x"),
    ("WARP COLORS", "5", "1"),
    ("WEFT COLORS", "0", "1"),
    ("THREADING", "2", "2,3 5 -1 x 2,0 2,"),
    ("THREADING", "5", "1 0"),
    ("THREADING", "-1", "1"),
    ("THREADING", "99999999999999999999", "1"),
    ("TIEUP", "3", "5 1,5 1;2"),
    ("TIEUP", "4", "1"),
    ("TREADLING", "1", "4 1,,2"),
    ("TREADLING", "5", "1"),
  ] {
    for value in values.split(' ') {
      expect refusal(sample("[{section}] {key}={value}")).starts_with("[{section}] {key} ")
    }
  }
}

test "so is a missing count, and a line that may be damaged" {
  expect refusal("") == "[WEAVING] Shafts is missing"
  expect refusal(sample_without(" | Treadles=3")) == "[WEAVING] Treadles is missing"
  expect refusal(sample_without("[WEFT] Threads=4 | Color=2")) == "[WEFT] Threads is missing"
  expect refusal(sample() + each("4 3", "[NOTES", "[TIEUP] 1=1"))
    == "[TREADLING] line 36 isn't key=value"
  expect refusal(sample() + "[TIEUP") == "[TIEUP] line 36 lacks its closing ]"
}

test "other text that begins with [ stays ignored in the notes" {
  expect opened(sample() + "[NOTES]\n[see page 4\n[warp is linen\n[1] a book\n") == sample_draft()
}

fn missing(name: Str) -> Text { "[{name}] is missing, though CONTENTS lists it" }

test "an export that has lost a section is refused, but not one that's cut inside its last" {
  export = encode(sample_draft())
  expect refusal(export.cut_text("[TREADLING]").0) == missing("TREADLING")
  expect refusal(export.cut_text("[TIEUP]").0) == missing("TIEUP")
  expect refusal(export.replace("[WARP COLORS]\n1=1\n2=2\n3=1\n4=1\n", ""))
    == missing("WARP COLORS")
  expect opened(export.cut_text("[TREADLING]").0 + "[TREADLING]\n")
    == sample_draft(treadling: ". . . .")
}

test "CONTENTS decides nothing else, and isn't itself checked" {
  listed = "[CONTENTS] NOTES=true | LIFTPLAN=true | WEFT COLORS=false | TREADLING=false"
  expect opened(sample("{listed} | {each("", "stray", "WEFT COLORS=maybe", "[CONTENTS")}"))
    == sample_draft()
}

test "the largest counts are accepted" {
  draft = opened(sample("[WEAVING] Shafts=256 | Treadles=256 | [WARP] Threads=100000"))
  expect (draft.shafts, draft.treadles, draft.ends.size) == (256, 256, 100_000)
  expect opened(sample("[WEFT] Threads=100000")).picks.size == 100_000
}

const direct = "#... .#.. ..#. ...#"
const lift_plan = "[LIFTPLAN] 1=1,2 | 2=2,3 | 3=3,4 | 4=1,4"
const no_treadling = "[TREADLING] 1= | 2=0 | 3=0 | 4=0"

test "a lift plan gets a treadle for each shaft, whatever the WIF says of treadles" {
  loom = sketch.cut_text("[TIEUP]").0.replace("Treadles=3", each("Treadles=0", "Treadles=x", ""))
  unused = each("", "[TIEUP] 1=4 | 9=x | stray", no_treadling)
  expect decode(wif_of("{loom}{lift_plan} | {unused}"))
    == (sample_draft(direct, "12 23 34 14"), Conversion.lift_plan)
}

test "a lift plan is ignored if the treadling has picks, or if it has none itself" {
  expect decode(sample("{lift_plan} | {each("", "9=x")}")) == (sample_draft(), none)
  expect opened(sample("{no_treadling} | [LIFTPLAN] 1=0")) == sample_draft(treadling: ". . . .")
}

test "a lift plan's numbers are checked" {
  expect refusal(sample("{no_treadling} | [LIFTPLAN] 1=5")).starts_with("[LIFTPLAN] 1 ")
  expect refusal(sample("{no_treadling} | [LIFTPLAN] 5=1")).starts_with("[LIFTPLAN] 5 ")
}

test "a shed that's said to rise needs no conversion" {
  expect decode(sample("[WEAVING] Rising Shed={each("true", "Yes", "ON", "1")}"))
    == (sample_draft(), none)
}

test "a sinking shed becomes a lift plan if a pick has several treadles" {
  expect decode(sample("[WEAVING] Rising Shed={each("false", "no", "Off", "0")}"))
    == (sample_draft(direct, "34 12 4 123"), Conversion.inverted_lift_plan)
}

test "otherwise its tie-up is inverted" {
  expect decode(sample("[WEAVING] Rising Shed=no | [TREADLING] 1=1 | 2=2 | 3=0 | 4=3"))
    == (sample_draft("..## ##.# ###.", "1 2 . 3"), Conversion.inverted_tie_up)
}

test "a sinking lift plan stays a lift plan, and a pick on none stays on none" {
  expect decode(sample("[WEAVING] Rising Shed=no | {no_treadling} | [LIFTPLAN] 1=1 | 2=4 | 3=0"))
    == (sample_draft(direct, "234 123 . ."), Conversion.inverted_lift_plan)
}

// Returns `count` lists, each of up to `most` numbers from 1 to `highest`, in any order.
fn random_lists(edit rng: Rng, count: Size, most: Size, highest: Size) -> List<List<Int>> {
  List.filled_by(count, _ => List.filled_by(rng.below(most + 1), _ => 1 + rng.below(highest)))
}

fn entries(edit rng: Rng, lists: [List<Int>]) -> Text {
  var lines = List<Text>()
  for at, list in lists {
    listed = list.map(number => "{number}").join(",")
    lines.push(
      if list.is_empty() {
        ["", "{at + 1}=", "{at + 1}=0"][rng.below(3)]
      } else {
        "{at + 1}={listed}"
      }
    )
  }

  rng.shuffle(edit lines)
  lines.join(" | ")
}

test "any WIF opens as the cloth that a loom would weave from it" (seed: u32, is_rising: Bool) {
  var rng = random.new(seed)
  (shafts, treadles, ends, picks) =
    (1 + rng.below(12), 1 + rng.below(12), 1 + rng.below(9), 1 + rng.below(9))
  threading = random_lists(edit rng, ends, 1, shafts)
  tie_up = random_lists(edit rng, treadles, 4, shafts)
  treadling = random_lists(edit rng, picks, rng.below(4), treadles)
  lifts = random_lists(edit rng, picks, rng.below(4), shafts)
  var parts: List<Text> = [
    "[WEAVING] Shafts={shafts} | Treadles={treadles} | Rising Shed={is_rising}",
    "[WARP] Threads={ends} | [WEFT] Threads={picks}",
    "[THREADING] {entries(edit rng, threading)}",
    "[TIEUP] {entries(edit rng, tie_up)}",
    "[TREADLING] {entries(edit rng, treadling)}",
    "[LIFTPLAN] {entries(edit rng, lifts)}",
  ]

  rng.shuffle(edit parts)
  draft = opened(wif_of(parts.join(" | ")))
  expect (draft.shafts, draft.ends.size, draft.picks.size) == (shafts, ends, picks)
  is_treadled = treadling.any(pressed => not pressed.is_empty())
  for pick in 0..picks {
    is_thrown = not (if is_treadled { treadling } else { lifts })[pick].is_empty()
    moved = if is_treadled {
      treadling[pick].flat_map(treadle => tie_up[treadle - 1])
    } else {
      lifts[pick]
    }

    for end in 0..ends {
      expect is_lifted(draft, end, pick)
        == (is_thrown and threading[end].any(shaft => moved.has(shaft) == is_rising))
    }
  }
}

test "a damaged WIF is refused or opens, and never panics" (damage: List<(u16, u8)>) {
  var contents = sample("[WEAVING] Rising Shed=no | {lift_plan}").into_bytes()
  likely = "0123456789=,[]\n-"
  for (at, byte) in damage.first_items(6) {
    contents[Int(at) % contents.size] = if byte < 200 {
      likely[Int(byte) % likely.size]
    } else {
      byte
    }
  }

  message = refusal(contents)
  expect message == "it opened" or message.starts_with("[")
}

const names_read = "WEAVING,WARP,WEFT,COLOR PALETTE,COLOR TABLE,WARP COLORS,WEFT COLORS,"
  + "THREADING,TIEUP,TREADLING,LIFTPLAN"

test "a heading that has lost its ] is refused by its name and line, wherever it stands" {
  whole = sample("{lift_plan} | [NOTES] 1=x | [CONTENTS] WARP=true")
  lines = whole.lines()
  for name in names_read.split(',') {
    for typed in ["[{name}", " \t[ {name.lower_ascii()} \r"] {
      for at in 0..=lines.size {
        var damaged = copy lines
        damaged.insert(at, typed)
        expect refusal(damaged.join("\n")) == "[{name}] line {at + 1} lacks its closing ]"
      }
    }
  }
}

test "an export that's cut anywhere before its last section is refused" (seed: u32) {
  var rng = random.new(seed)
  export = encode(random_draft(edit rng))
  last_heading_end = export.cut_last(']').0.size
  for _ in 0..20 {
    expect refusal(export.bytes[..rng.below(last_heading_end + 1)]) != "it opened"
  }
}

test "CONTENTS refuses just the WIFs that lack a section that it lists and the cloth needs" (
  seed: u32,
) {
  var rng = random.new(seed)
  (yes, no) = (["true", "Yes", "ON", "1"], ["false", "0", "", "maybe"])

  // Each section is whole, or only a heading, or gone.
  var body = "", contents = "[CONTENTS] NOTES=true", whole = List<Text>(), lost = List<Text>()
  sketched = "{sketch}\n[WEFT COLORS] 1=3\n{lift_plan}"
  for section in sketched.lines() {
    name = section[1..].cut(']').0
    is_listed = rng.below(4) > 0
    contents.add(" | {name.lower_ascii()}={(if is_listed { yes } else { no })[rng.below(4)]}")
    match rng.below(if name is "TIEUP" | "TREADLING" | "LIFTPLAN" { 3 } else { 20 }) {
      0 => if is_listed { lost.push(name) }
      1 => body.add("[{name}]\n")
      else => {
        body.add("{section}\n")
        whole.push(name)
      }
    }
  }

  needed = lost.filter(name => match name[..] {
    "WIF" => false
    "LIFTPLAN" => not whole.has("TREADLING")
    "TIEUP" | "TREADLING" => whole.has("TREADLING") or not whole.has("LIFTPLAN")
    else => true
  })

  (plain, listed) = (wif_of(body), wif_of(each("{contents} | {body}", "{body}{contents}")))
  if needed.is_empty() {
    expect refusal(listed) == refusal(plain)
    if refusal(plain) == "it opened" { expect decode(listed) == decode(plain) }
  } else {
    expect needed.any(name => refusal(listed) == missing(name))
  }
}

test "a draft is written with every section that it needs, and each yarn once" {
  expected = """
    [WIF] Version=1.1 | Date=April 20, 1997 | Developers=wif@mhsoft.com | Source Program=weave

    [CONTENTS] COLOR PALETTE=true | WEAVING=true | WARP=true | WEFT=true | COLOR TABLE=true
    WARP COLORS=true | WEFT COLORS=true | THREADING=true | TIEUP=true | TREADLING=true

    [COLOR PALETTE] Entries=3 | Range=0,255

    [WEAVING] Shafts=4 | Treadles=3 | Rising Shed=true

    [WARP] Threads=4 | Color=1

    [WEFT] Threads=4 | Color=3

    [COLOR TABLE] 1=255,0,0 | 2=0,128,64 | 3=255,255,255

    [WARP COLORS] 1=1 | 2=2 | 3=1 | 4=1

    [WEFT COLORS] 1=3 | 2=3 | 3=3 | 4=3

    [THREADING] 1=1 | 2=2 | 4=4

    [TIEUP] 1=1,2 | 3=4

    [TREADLING] 1=1 | 2=2,3 | 3=1,2
    """

  expect encode(sample_draft("##.. .... ...#", "1 23 12 .", "12.4")) == wif_of(expected)
}

test "what's written opens as the same draft, with a limit of 3" (small: SmallDraft, seed: u32) {
  var rng = random.new(seed)
  for written in [small.draft(), random_draft(edit rng), draft_of(".", ".", ".")] {
    var expected = written
    expected.max_float = 3
    expect decode(encode(written)) == (expected, none)
  }
}

fn draft_sized(ends: Size, picks: Size, shafts: Size, treadles: Size) -> Draft {
  draft_of("1".repeat(ends), "{"#".repeat(shafts)} ".repeat(treadles), "1".repeat(picks))
}

test "a draft is written just if it's small enough to open again" {
  largest = draft_sized(100_000, 100_000, 256, 256)
  expect opened(encode(largest)) == largest
  expect encode(draft_sized(100_001, 1, 1, 1)) fails TooLarge {}
  expect encode(draft_sized(1, 100_001, 1, 1)) fails TooLarge {}
  expect encode(draft_sized(1, 1, 257, 1)) fails TooLarge {}
  expect encode(draft_sized(1, 1, 1, 257)) fails TooLarge {}
}
