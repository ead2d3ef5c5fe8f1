import extra/tui { Style }
import ./xterm { color_of }

test "a mark is readable on yarn of any color" {
  for red in 0..=255 by 15 {
    for green in 0..=255 by 3 {
      for blue in 0..=255 by 15 {
        yarn = Yarn { red: u8(red), green: u8(green), blue: u8(blue) }
        expect xterm.contrast(Style { color: color_of(yarn.ink()), background: color_of(yarn) })
          >= 4.5
      }
    }
  }
}

test "a yarn is found by its name" (yarn: Yarn) { expect Yarn.parse(yarn.name()) == yarn }

test "a color can be typed in several ways" {
  expect Yarn.parse(" Indigo ") == indigo
  expect Yarn.parse("salmon") == Yarn { red: 250, green: 128, blue: 114 }
  expect Yarn.parse("8A5A2B") == Yarn { red: 138, green: 90, blue: 43 }
  for text in ["", "transparent", "#12", "tweed"] { expect Yarn.parse(text) is none }
}
