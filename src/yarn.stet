// The colors of yarn.
import colors

pub data Yarn { red: u8, green: u8, blue: u8 }

pub const natural = Yarn { red: 238, green: 228, blue: 204 }
pub const gold = Yarn { red: 226, green: 174, blue: 56 }
pub const rust = Yarn { red: 196, green: 98, blue: 42 }
pub const madder = Yarn { red: 164, green: 40, blue: 48 }
pub const sky = Yarn { red: 136, green: 184, blue: 220 }
pub const indigo = Yarn { red: 44, green: 66, blue: 128 }
pub const moss = Yarn { red: 78, green: 112, blue: 58 }
pub const charcoal = Yarn { red: 52, green: 52, blue: 58 }

const black = Yarn { red: 0, green: 0, blue: 0 }
const white = Yarn { red: 255, green: 255, blue: 255 }

// The yarns that are always on the shelf.
pub const stock: List<(Text, Yarn)> = [
  ("natural", natural),
  ("gold", gold),
  ("rust", rust),
  ("madder", madder),
  ("rose", Yarn { red: 226, green: 150, blue: 160 }),
  ("plum", Yarn { red: 112, green: 56, blue: 116 }),
  ("indigo", indigo),
  ("sky", sky),
  ("teal", Yarn { red: 36, green: 132, blue: 132 }),
  ("moss", moss),
  ("walnut", Yarn { red: 110, green: 76, blue: 50 }),
  ("charcoal", charcoal),
]

pub fn Yarn.name(self) -> Text {
  for (name, yarn) in stock {
    if yarn == self { return name }
  }

  "#{@red.hex(2)}{@green.hex(2)}{@blue.hex(2)}"
}

// Reads the name of a stock yarn, or any opaque color of CSS, such as "#8a5a2b" or "salmon".
pub fn Yarn.parse(text: Str) -> Yarn? {
  wanted = text.trim().lower_ascii()
  for (name, yarn) in stock {
    if name == wanted { return yarn }
  }

  color = try (colors.parse(wanted) else colors.parse("#{wanted}"))
  if color.alpha() != 255 { return none }
  Yarn { red: color.red(), green: color.green(), blue: color.blue() }
}

// How much light a color gives, from 0 to 1, as the web's accessibility guidelines define it.
fn Yarn.luminance(self) -> F64 {
  0.2126 * colors.srgb_to_linear(F64(@red) / 255.0)
    + 0.7152 * colors.srgb_to_linear(F64(@green) / 255.0)
    + 0.0722 * colors.srgb_to_linear(F64(@blue) / 255.0)
}

// Black and white contrast equally with a color of this luminance.
const middle_luminance = 0.179

// Returns black or white, whichever is easier to read on this yarn.
pub fn Yarn.ink(self) -> Yarn {
  if @luminance() > middle_luminance { black } else { white }
}
