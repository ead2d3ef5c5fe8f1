// The colors that stand in for yarns on a terminal with only 16 or 256, as xterm shows them.
import colors { ColorSupport }
import extra/tui { Color }
import ./yarn { Yarn }

// The color to send to a terminal, and the yarn that it then looks like.
pub data Shade { color: Color, looks_like: Yarn }

pub fn shade(yarn: Yarn, support: ColorSupport) -> Shade {
  number = match support {
    :ansi16 => nearest_of_16(yarn)
    :ansi256 => nearest_of_256(yarn)
    :true_color | :no_color | :plain => return Shade {
      color: :rgb(yarn.red, yarn.green, yarn.blue),
      looks_like: yarn,
    }
  }

  Shade { color: :numbered(u8(number)), looks_like: numbered[number] }
}

const first_16 = [
  0x000000, 0xcd0000, 0x00cd00, 0xcdcd00, 0x0000ee, 0xcd00cd, 0x00cdcd, 0xe5e5e5,
  0x7f7f7f, 0xff0000, 0x00ff00, 0xffff00, 0x5c5cff, 0xff00ff, 0x00ffff, 0xffffff,
]

// After those come a cube, with every mix of these levels, and then 24 grays, from 8 to 238.
const cube_levels: [u8; 6] = [0, 95, 135, 175, 215, 255]
const cube_start = 16
const grays_start = 232

const numbered: List<Yarn> = List.filled_by(256, number => color_numbered(number))

fn color_numbered(number: Size) -> Yarn {
  if first_16.get(number) is some(hex) {
    return Yarn { red: u8.wrap(hex >> 16), green: u8.wrap(hex >> 8), blue: u8.wrap(hex) }
  }

  if number < grays_start {
    at = number - cube_start
    return Yarn {
      red: cube_levels[at / 36],
      green: cube_levels[at / 6 % 6],
      blue: cube_levels[at % 6],
    }
  }

  level = u8(8 + 10 * (number - grays_start))
  Yarn { red: level, green: level, blue: level }
}

fn squared_distance(yarn: Yarn, number: Int) -> Int {
  shown = numbered[number]
  (Int(yarn.red) - shown.red).pow(2)
    + (Int(yarn.green) - shown.green).pow(2)
    + (Int(yarn.blue) - shown.blue).pow(2)
}

fn nearer(yarn: Yarn, first: Int, second: Int) -> Int {
  if squared_distance(yarn, first) <= squared_distance(yarn, second) { first } else { second }
}

// Chooses between the yarn's hue and a gray.
fn nearest_of_16(yarn: Yarn) -> Int {
  low: Int = min(yarn.red, min(yarn.green, yarn.blue))
  high: Int = max(yarn.red, max(yarn.green, yarn.blue))

  // A hue's number has a bit for each strong channel, and adding 8 brightens it.
  var hue = 0
  for bit, channel in [yarn.red, yarn.green, yarn.blue] {
    if channel > (low + high) / 2 { hue += 1 << bit }
  }

  colored = nearer(yarn, hue, hue + 8)
  gray = nearer(yarn, nearer(yarn, 0, 8), nearer(yarn, 7, 15))

  // The hues are so vivid that a gray is nearer to most yarns, even moss and indigo. So the more
  // color a yarn has, the more that counts against the gray.
  lost_color = (2 * (high - low)).pow(2)
  if squared_distance(yarn, gray) + lost_color < squared_distance(yarn, colored) {
    gray
  } else {
    colored
  }
}

fn nearest_level(channel: Int) -> Int {
  cube_levels.find_min_by(level => (channel - level).abs()) else panic("there are six levels")
}

fn nearest_of_256(yarn: Yarn) -> Int {
  in_cube = 36 * nearest_level(yarn.red) + 6 * nearest_level(yarn.green) + nearest_level(yarn.blue)
  mean = (Int(yarn.red) + yarn.green + yarn.blue) / 3
  in_grays = ((mean - 3) / 10).clamp(0, 23)
  nearer(yarn, cube_start + in_cube, grays_start + in_grays)
}
