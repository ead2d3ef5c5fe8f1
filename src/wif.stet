// Drafts in WIF, the format that weavers trade them in. Its numbers start at 1.
import ./draft { Draft, Positive, Slots, Thread }
import ./sections { Section, Sections }
import ./yarn { Yarn }

const max_threads = 100_000
const max_slots = 256

// Fails with a `sections.Fault` if the WIF is refused.
pub fn decode(contents: [u8]) -> Draft {
  var wif = Sections.parse(contents)
  weaving = wif.section("WEAVING")
  shafts = read_count(weaving, "Shafts", max_slots)
  treadles = read_count(weaving, "Treadles", max_slots)
  colors = read_color_table(edit wif)
  warp = read_yarns(edit wif, "WARP", colors, yarn.indigo)
  weft = read_yarns(edit wif, "WEFT", colors, yarn.natural)
  threading = read_threading(wif.section("THREADING"), warp.size, shafts)
  tie_up = read_grid(wif.section("TIEUP"), treadles, shafts)
  treadling = read_grid(wif.section("TREADLING"), weft.size, treadles)
  ties = tie_up.map(tied => ties_to(tied, shafts))
  Draft.of(threads_of(threading, warp), ties, threads_of(treadling, weft))
    else panic("each number was checked against its count")
}

fn threads_of(slots: [Slots], yarns: [Yarn]) -> List<Thread> {
  List.filled_by(yarns.size, at => Thread(slots[at], yarns[at]))
}

fn ties_to(tied: [Size], shafts: Size) -> List<Bool> {
  List.filled_by(shafts, shaft => tied.has(shaft))
}

fn read_count(section: Section, key: Str, most: Positive) -> Positive {
  [count] = (section.numbers(key) else fail section.fault(key, "is missing"))
    else fail section.unreadable(key)

  if not 1 <= count <= most {
    fail section.fault(key, "isn't from 1 to {most.with_commas()}")
  }

  count
}

// Reads the shafts or treadles of each of `count` threads or treadles.
fn read_grid(section: Section, count: Size, slot_count: Size) -> List<Slots> {
  var grid = List.filled(count, Slots([]))
  for number in section.numbered_keys(count) {
    var listed = section.list("{number}").sorted()
    listed.dedup()
    if listed.first_where(slot => not 1 <= slot <= slot_count) is some(outside) {
      fail section.fault("{number}", "has {outside}, which isn't from 1 to {slot_count}")
    }

    // allow(slow-guard): it goes through the list once more.
    grid[number - 1] = listed.map(slot => Size(slot - 1))
  }

  grid
}

fn read_threading(section: Section, ends: Size, shafts: Size) -> List<Slots> {
  threading = read_grid(section, ends, shafts)
  if threading.find_where(slots => slots.size > 1) is some(end) {
    fail section.fault("{end + 1}", "puts an end on several shafts")
  }

  threading
}

data Range { low: Int, high: Int } where low < high

// Scales a level of red, green or blue to the range from 0 to 255.
fn Range.scale(self, level: Int) -> u8 {
  require @low <= level <= @high

  // It's the nearest, and the higher one if two are as near.
  spec error = 2 * (result * (@high - @low) - 255 * (level - @low))
  claim @low - @high < error <= @high - @low

  span = i128(@high) - @low
  u8((2 * 255 * (i128(level) - @low) + span) / (2 * span))
}

fn read_range(palette: Section) -> Range {
  [low, high] = (palette.numbers("Range") else [0, 255]) else fail palette.unreadable("Range")
  if low >= high { fail palette.fault("Range", "doesn't go from low to high") }
  Range { low, high }
}

fn read_color_table(edit wif: Sections) -> Map<Int, Yarn> {
  range = read_range(wif.section("COLOR PALETTE"))
  section = wif.section("COLOR TABLE")
  Map.of(section.numbered_keys(Int.max_value()), number => {
    key = "{number}"
    [red, green, blue] = section.list(key) else fail section.unreadable(key)
    if not [red, green, blue].all(level => range.low <= level <= range.high) {
      fail section.fault(key, "is outside the Range of {range.low} to {range.high}")
    }

    (number, Yarn { red: range.scale(red), green: range.scale(green), blue: range.scale(blue) })
  })
}

fn read_color(section: Section, key: Str, colors: Map<Int, Yarn>) -> Yarn? {
  listed = section.list(key)
  if listed.size > 1 { fail section.unreadable(key) }
  color = try listed.first()
  colors.get(color) else fail section.fault(key, "has color {color}, which isn't in the table")
}

// Reads the yarn of each thread of the warp or the weft.
fn read_yarns(edit wif: Sections, side: Str, colors: Map<Int, Yarn>, plain: Yarn) -> List<Yarn> {
  (section, by_thread) = (wif.section(side), wif.section("{side} COLORS"))
  count = read_count(section, "Threads", max_threads)
  usual = read_color(section, "Color", colors) else plain
  var yarns = List.filled(count, usual)
  for thread in by_thread.numbered_keys(count) {
    yarns[thread - 1] = read_color(by_thread, "{thread}", colors) else usual
  }

  yarns
}
