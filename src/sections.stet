// The text of a WIF, which is made of `[SECTION]` lines that are each followed by `key=value`
// lines. Case doesn't matter in it, so everything is kept in capitals.

// Why a WIF is refused. The message begins with the section that's at fault, and any key.
pub data Fault { message: Text }

pub fn Fault.new(section: Str, reason: Str) -> Fault { Fault { message: "[{section}] {reason}" } }

pub type Section {
  name: Text,
  has_heading: Bool = false,
  values: Map<Text, Text> = Map(),
  // The number of the first line that isn't `key=value`.
  stray_line: Size? = none,
}

// Each section that's read is here, and is empty if the text doesn't have it.
pub type Sections { by_name: Map<Text, Section> }

// The sections that a draft is read from. CONTENTS isn't one, since it's never checked itself.
pub const read_names: List<Text> = [
  "COLOR PALETTE", "WEAVING", "WARP", "WEFT", "COLOR TABLE", "WARP COLORS", "WEFT COLORS",
  "THREADING", "TIEUP", "TREADLING", "LIFTPLAN",
]

fn is_read(name: Str) -> Bool { read_names.any(known => known == name) }

const byte_order_mark = "\u{feff}"

pub fn Sections.parse(contents: [u8]) -> Sections {
  // Any bytes that aren't UTF-8 are in text that's ignored, or in a value that can't be read.
  text = contents.utf8_lossy().trim_prefix(byte_order_mark).replace("\r", "").upper_ascii()
  var by_name = Map.of(read_names, known => (known, Section { name: known })), name = ""
  for at, spaced in text.lines() {
    line = spaced.trim()
    if line.is_empty() or line.starts_with(";") { continue }
    if heading(line) is some(next) {
      name = next
      by_name.get_or_insert_by(name, () => Section { name }).has_heading = true
      continue
    }

    if line.strip_prefix("[") is some(rest) and is_read(rest.trim()) {
      fail Fault(rest.trim(), "line {at + 1} lacks its closing ]")
    }

    edit section = by_name.get_or_insert_by(name, () => Section { name })
    if line.cut('=') is (key, some(value)) and not line.starts_with("[") {
      section.values[plain_key(key.trim())] = value.trim()
    } else if section.stray_line is none {
      section.stray_line = at + 1
    }
  }

  Sections { by_name }
}

fn heading(line: Str) -> Str? {
  (name, after) = (try line.strip_prefix("[")).cut(']')
  rest = (try after).trim()
  if rest.is_empty() or rest.starts_with(";") { name.trim() } else { none }
}

// 01 and 1 are the same key.
fn plain_key(key: Str) -> Text {
  if key.to_int() is some(number) { "{number}" } else { key }
}

pub fn Sections.has_heading(self, name: Str) -> Bool {
  @by_name.get(name) is some(section) and section.has_heading
}

// Looks up one entry, whatever else its section holds.
pub fn Sections.get(self, name: Str, key: Str) -> Str? { (try @by_name.get(name)).get(key) }

// Returns a section to be read, and refuses one that has a stray line.
pub fn Sections.section(self, name: Str) -> read Section {
  from self
  require is_read(name)

  section = @by_name.get(name) else panic("every section that's read is there")
  if section.stray_line is some(line) { fail section.fault("line {line}", "isn't key=value") }
  section
}

pub fn Section.fault(self, key: Str, reason: Str) -> Fault { Fault(@name, "{key} {reason}") }

pub fn Section.get(self, key: Str) -> Str? { (try @values.get(key.upper_ascii()))[..] }

// Reads a list of numbers just as it's written, so 0 is a number, and an empty value is refused.
pub fn Section.numbers_if_present(self, key: Str) -> List<Int>? {
  (try @get(key)).split(',').map(item => item.trim().to_int() else fail @unreadable(key))
}

pub fn Section.unreadable(self, key: Str) -> Fault { @fault(key, "has a value that can't be read") }

fn means_none(value: Str) -> Bool { value.is_empty() or value.to_int() == 0 }

// Reads a list of numbers, which is empty if the entry is missing, empty or 0.
pub fn Section.numbers_or_empty(self, key: Str) -> List<Int> {
  if means_none(@get(key) else "") { [] } else { @numbers_if_present(key) else [] }
}

// This includes numbers that are too long to read.
fn is_number(key: Str) -> Bool {
  digits = key.strip_prefix("-") else key.trim_prefix("+")
  not digits.is_empty() and digits.bytes.all(byte => byte.is_digit())
}

// Whether a section has a numbered entry that's neither empty nor 0.
pub fn Sections.lists_any(self, name: Str) -> Bool {
  section = @by_name.get(name) else return false
  section.values.any((key, value) => is_number(key) and not means_none(value))
}

// Returns the keys that are numbers, which have to be from 1 to `count`.
pub fn Section.numbered_keys(self, count: Int) -> List<Int> {
  var numbers = List<Int>()
  for key, _ in @values {
    if not is_number(key) { continue }
    number = key.to_int() else fail @fault(key.first_bytes(20), "is out of range")
    if number < 1 { fail @fault(key, "is below 1") }
    if number > count {
      fail @fault(key, "is above the count of {count.with_commas()}")
    }

    numbers.push(number)
  }

  numbers
}
