fn light(channel: u8) -> F64 {
  level = F64(channel) / 255.0
  if level <= 0.04045 { level / 12.92 } else { ((level + 0.055) / 1.055).pow(2.4) }
}

// The contrast ratio of WCAG 2, which asks for 4.5 in text.
fn contrast(first: Yarn, second: Yarn) -> F64 {
  a = 0.2126 * light(first.red) + 0.7152 * light(first.green) + 0.0722 * light(first.blue) + 0.05
  b = 0.2126 * light(second.red) + 0.7152 * light(second.green) + 0.0722 * light(second.blue) + 0.05
  if a > b { a / b } else { b / a }
}

test "a mark is readable on yarn of any color" {
  for red in 0..=255 by 15 {
    for green in 0..=255 by 3 {
      for blue in 0..=255 by 15 {
        yarn = Yarn { red: u8(red), green: u8(green), blue: u8(blue) }
        expect contrast(yarn, yarn.ink()) >= 4.5
      }
    }
  }
}

test "a yarn is found by its name" (yarn: Yarn) { expect Yarn.parse(yarn.name()) == yarn }

test "a color can be typed in several ways" {
  expect Yarn.parse(" Indigo ") == indigo
  expect Yarn.parse("salmon") == Yarn { red: 250, green: 128, blue: 114 }
  expect Yarn.parse("8A5A2B") == Yarn { red: 138, green: 90, blue: 43 }
  for text in ["", "transparent", "#12", "tweed"] { expect Yarn.parse(text) is none }
}
