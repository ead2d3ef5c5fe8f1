// Drafts in WIF, the format that weavers trade them in. Its numbers start at 1.
import ./draft { Draft, Positive, Slots, Thread, lift_plan_ties, weaves_as_sunk }
import ./sections { Fault, Section, Sections }
import ./yarn { Yarn }

part wif_writing

const max_threads = 100_000
const max_slots = 256

// What was done to a WIF to make a draft of it, which has a tie-up and a rising shed.
pub table Conversion | message: Str {
  lift_plan          | "Opened as a lift plan, with one treadle tied to each shaft."
  inverted_tie_up    | "The WIF has a sinking shed, so its tie-up was inverted."
  inverted_lift_plan | "The WIF has a sinking shed, so it's now a lift plan of the shafts that rise."
}

// The section that has a WIF's picks. If both have some, the treadling counts.
type PickSection = treadling | lift_plan | neither

fn pick_section(wif: Sections) -> PickSection {
  if wif.lists_any("TREADLING") { return :treadling }
  if wif.lists_any("LIFTPLAN") { :lift_plan } else { :neither }
}

// Fails with a `Fault` if the WIF is refused.
pub fn decode(contents: [u8]) -> (Draft, Conversion?) {
  wif = Sections.parse(contents)
  picks = pick_section(wif)
  check_contents(wif, picks)
  is_lift_plan = picks is :lift_plan
  weaving = wif.section("WEAVING")
  listed = read_draft(wif, weaving, is_lift_plan)
  with_rising_shed(listed, has_rising_shed(weaving), is_lift_plan)
}

// Refuses a WIF that lacks a section that its CONTENTS lists, unless its picks are given in the
// other way.
fn check_contents(wif: Sections, picks: PickSection) {
  for name in sections.read_names {
    is_listed = wif.get("CONTENTS", name) is some(value) and truth(value) == true
    matters = match name[..] {
      "LIFTPLAN" => picks is not :treadling
      "TIEUP" | "TREADLING" => picks is not :lift_plan
      else => true
    }

    if is_listed and matters and not wif.has_heading(name) {
      fail Fault(name, "is missing, though CONTENTS lists it")
    }
  }
}

fn truth(value: Str) -> Bool? {
  match value {
    "TRUE" | "YES" | "ON" | "1" => true
    "FALSE" | "NO" | "OFF" | "0" => false
    else => none
  }
}

// `listed` is the draft with the shafts that the WIF lists, whether those rise or sink.
fn with_rising_shed(listed: Draft, is_rising: Bool, is_lift_plan: Bool) -> (Draft, Conversion?) {
  claim if is_rising { result.0 == listed } else { weaves_as_sunk(listed, result.0) }

  if is_rising {
    return (listed, if is_lift_plan { Conversion.lift_plan } else { none })
  }

  if is_lift_plan or listed.picks.any(pick => pick.slots.size > 1) {
    return (listed.as_inverted_lift_plan(), Conversion.inverted_lift_plan)
  }

  (listed.with_ties_inverted(), Conversion.inverted_tie_up)
}

fn has_rising_shed(weaving: Section) -> Bool {
  truth(weaving.get("Rising Shed") else "TRUE") else fail weaving.unreadable("Rising Shed")
}

fn read_draft(wif: Sections, weaving: Section, is_lift_plan: Bool) -> Draft {
  shafts = read_count(weaving, "Shafts", max_slots)
  tie_up = if is_lift_plan {
    lift_plan_ties(shafts)
  } else {
    treadles = read_count(weaving, "Treadles", max_slots)
    read_grid(wif.section("TIEUP"), treadles, shafts).map(tied => ties_to(tied, shafts))
  }

  colors = read_color_table(wif)
  warp = read_yarns(wif, "WARP", colors, yarn.indigo)
  weft = read_yarns(wif, "WEFT", colors, yarn.natural)
  threading = read_threading(wif.section("THREADING"), warp.size, shafts)
  picks = wif.section(if is_lift_plan { "LIFTPLAN" } else { "TREADLING" })
  treadling = read_grid(picks, weft.size, tie_up.size)
  Draft.of(threads_of(threading, warp), tie_up, threads_of(treadling, weft))
    else panic("each number was checked against its count")
}

fn threads_of(slots: [Slots], yarns: [Yarn]) -> List<Thread> {
  List.filled_by(yarns.size, at => Thread(slots[at], yarns[at]))
}

fn ties_to(tied: [Size], shafts: Size) -> List<Bool> {
  List.filled_by(shafts, shaft => tied.has(shaft))
}

fn read_count(section: Section, key: Str, most: Positive) -> Positive {
  [count] = (section.numbers_if_present(key) else fail section.fault(key, "is missing"))
    else fail section.unreadable(key)

  if not 1 <= count <= most {
    fail section.fault(key, "isn't from 1 to {most.with_commas()}")
  }

  count
}

// Reads the shafts or treadles of each of `count` threads or treadles.
fn read_grid(section: Section, count: Size, slot_count: Size) -> List<Slots> {
  var grid = List.filled(count, Slots([]))
  for number in section.numbered_keys(count) {
    var listed = section.numbers_or_empty("{number}").sorted()
    listed.dedup()
    if listed.first_where(slot => not 1 <= slot <= slot_count) is some(outside) {
      fail section.fault("{number}", "has {outside}, which isn't from 1 to {slot_count}")
    }

    // allow(slow-guard): it goes through the list once more.
    grid[number - 1] = listed.map(slot => Size(slot - 1))
  }

  grid
}

fn read_threading(section: Section, ends: Size, shafts: Size) -> List<Slots> {
  threading = read_grid(section, ends, shafts)
  if threading.find_where(slots => slots.size > 1) is some(end) {
    fail section.fault("{end + 1}", "puts an end on several shafts")
  }

  threading
}

data Range { low: Int, high: Int } where low < high

// Scales a level of red, green or blue to the range from 0 to 255.
fn Range.scale(self, level: Int) -> u8 {
  require @low <= level <= @high

  // It's the nearest, and the higher one if two are as near.
  spec error = 2 * (result * (@high - @low) - 255 * (level - @low))
  claim @low - @high < error <= @high - @low

  span = i128(@high) - @low
  u8((2 * 255 * (i128(level) - @low) + span) / (2 * span))
}

fn read_range(palette: Section) -> Range {
  [low, high] =
    (palette.numbers_if_present("Range") else [0, 255]) else fail palette.unreadable("Range")
  if low >= high { fail palette.fault("Range", "doesn't go from low to high") }
  Range { low, high }
}

fn read_color_table(wif: Sections) -> Map<Int, Yarn> {
  range = read_range(wif.section("COLOR PALETTE"))
  section = wif.section("COLOR TABLE")
  Map.of(section.numbered_keys(Int.max_value()), number => {
    key = "{number}"
    [red, green, blue] = section.numbers_or_empty(key) else fail section.unreadable(key)
    if not [red, green, blue].all(level => range.low <= level <= range.high) {
      fail section.fault(key, "is outside the Range of {range.low} to {range.high}")
    }

    (number, Yarn { red: range.scale(red), green: range.scale(green), blue: range.scale(blue) })
  })
}

fn read_color(section: Section, key: Str, colors: Map<Int, Yarn>) -> Yarn? {
  listed = section.numbers_or_empty(key)
  if listed.size > 1 { fail section.unreadable(key) }
  color = try listed.first()
  colors.get(color) else fail section.fault(key, "has color {color}, which isn't in the table")
}

// Reads the yarn of each thread of the warp or the weft.
fn read_yarns(wif: Sections, side: Str, colors: Map<Int, Yarn>, plain: Yarn) -> List<Yarn> {
  // allow(slow-guard): each name is only compared with the few that are read.
  (section, by_thread) = (wif.section(side), wif.section("{side} COLORS"))
  count = read_count(section, "Threads", max_threads)
  usual = read_color(section, "Color", colors) else plain
  var yarns = List.filled(count, usual)
  for thread in by_thread.numbered_keys(count) {
    yarns[thread - 1] = read_color(by_thread, "{thread}", colors) else usual
  }

  yarns
}
