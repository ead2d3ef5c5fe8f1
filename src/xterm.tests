// A plain model of the colors that xterm shows, and of how well two of them can be told apart.
import extra/tui { Color, Style }
import ./yarn { Yarn }

pub type Rgb = (Int, Int, Int)

const first_sixteen = [
  0x000000, 0xcd0000, 0x00cd00, 0xcdcd00, 0x0000ee, 0xcd00cd, 0x00cdcd, 0xe5e5e5,
  0x7f7f7f, 0xff0000, 0x00ff00, 0xffff00, 0x5c5cff, 0xff00ff, 0x00ffff, 0xffffff,
]

fn cube_level(step: Int) -> Int {
  if step == 0 { 0 } else { 55 + 40 * step }
}

pub fn numbered(number: Int) -> Rgb {
  if first_sixteen.get(number) is some(hex) { return (hex >> 16, (hex >> 8) & 255, hex & 255) }
  if number >= 232 {
    gray = 8 + 10 * (number - 232)
    return (gray, gray, gray)
  }

  at = number - 16
  (cube_level(at / 36), cube_level(at / 6 % 6), cube_level(at % 6))
}

// How a terminal with 24-bit color is sent a yarn.
pub fn color_of(yarn: Yarn) -> Color { :rgb(yarn.red, yarn.green, yarn.blue) }

pub fn shown(color: Color) -> Rgb {
  named: List<Color> = [:black, :red, :green, :yellow, :blue, :magenta, :cyan, :white]
  match color {
    :rgb(red, green, blue) => (Int(red), Int(green), Int(blue))
    :numbered(number) => numbered(number)
    else => numbered(named.find(color) else panic("the usual colors depend on the theme"))
  }
}

fn light(channel: Int) -> F64 {
  level = F64(channel) / 255.0
  if level <= 0.04045 { level / 12.92 } else { ((level + 0.055) / 1.055).pow(2.4) }
}

fn luminance(color: Color) -> F64 {
  (red, green, blue) = shown(color)
  0.2126 * light(red) + 0.7152 * light(green) + 0.0722 * light(blue)
}

// The contrast ratio of WCAG 2, which asks for 4.5 in text.
pub fn contrast(style: Style) -> F64 {
  expect not style.dim and not style.bold  // A terminal may change the color for either.
  (text, ground) = (luminance(style.color) + 0.05, luminance(style.background) + 0.05)
  if text > ground { text / ground } else { ground / text }
}
