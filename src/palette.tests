import ./patterns
import ./sheet
import ./xterm { Rgb }

fn for_many_yarns(check: fn(Yarn)) {
  for red in 0..=255 by 15 {
    for green in 0..=255 by 5 {
      for blue in 0..=255 by 15 {
        check(Yarn { red: u8(red), green: u8(green), blue: u8(blue) })
      }
    }
  }
}

fn seen(yarn: Yarn, support: ColorSupport) -> Rgb { xterm.shown(shade(yarn, support).color) }

fn gap(yarn: Yarn, shown: Rgb) -> Int {
  (shown.0 - yarn.red).pow(2) + (shown.1 - yarn.green).pow(2) + (shown.2 - yarn.blue).pow(2)
}

test "a mark can be read on every color that can stand in for a yarn" {
  (support, first, stop) = each((ColorSupport.ansi16, 0, 16), (ColorSupport.ansi256, 16, 256))
  for number in first..stop {
    (red, green, blue) = xterm.numbered(number)
    style = sheet.on_yarn(Yarn { red: u8(red), green: u8(green), blue: u8(blue) }, support)
    expect style.background == :numbered(u8(number)) and xterm.contrast(style) >= 4.5
  }
}

test "with 256 colors, a yarn is shown in the nearest of the 240 that themes leave alone" {
  fixed = List.filled_by(240, at => xterm.numbered(16 + at))
  for_many_yarns(yarn => {
    expect gap(yarn, seen(yarn, :ansi256)) == fixed.map(shown => gap(yarn, shown)).min()
  })
}

test "with 16 colors, a yarn is shown in the nearest gray, or else keeps its hue" {
  grays = [0, 127, 229, 255].map(level => (level, level, level))
  for_many_yarns(yarn => {
    shown = seen(yarn, :ansi16)
    channels =
      [(Int(yarn.red), shown.0), (Int(yarn.green), shown.1), (Int(yarn.blue), shown.2)].sorted()
    vividness = channels[2].0 - channels[0].0
    if grays.has(shown) {
      expect vividness < 128 and gap(yarn, shown) == grays.map(gray => gap(yarn, gray)).min()
    } else {
      expect vividness > 32 and channels.map(channel => channel.1).is_sorted()
    }
  })
}

test "the yarns of each ready-made draft look different with few colors" {
  support = each(ColorSupport.ansi16, ColorSupport.ansi256)
  for pattern in patterns.all {
    yarns = pattern.warp + pattern.weft
    expect Set.of(yarns.map(yarn => seen(yarn, support))).size == 2
  }
}
