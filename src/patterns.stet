// The ready-made drafts.
import ./draft { Draft, Thread }
import ./yarn { Yarn }

// A draft in shorthand. The threading and the treadling have a digit for each thread, counted from
// 1, or a dot for a thread with no shaft or treadle. The tie-up has a word for each treadle, with a
// # for each shaft that it lifts. The yarns are used in turn.
pub data Pattern {
  title: Text = "",
  threading: Text,
  tie_up: Text,
  treadling: Text,
  warp: List<Yarn> = [yarn.indigo],
  weft: List<Yarn> = [yarn.natural],
}

pub const twill_ties = "##.. .##. ..## #..#"
const checks: List<Yarn> = List.filled(4, yarn.charcoal) + List.filled(4, yarn.natural)

pub const all: List<Pattern> = [
  Pattern { title: "Plain weave", threading: "1234", tie_up: "#.#. .#.#", treadling: "1212" },
  Pattern { title: "2/2 twill", threading: "12341234", tie_up: twill_ties, treadling: "12341234" },
  Pattern {
    title: "3/1 twill (denim)",
    threading: "12341234",
    tie_up: "###. .### #.## ##.#",
    treadling: "12341234",
    weft: [yarn.sky],
  },
  Pattern {
    title: "Herringbone twill",
    threading: "1234123421432143",
    tie_up: twill_ties,
    treadling: "1234",
    warp: [yarn.moss],
  },
  Pattern {
    title: "Goose-eye twill",
    threading: "12341234321432",
    tie_up: twill_ties,
    treadling: "12341234321432",
    warp: [yarn.madder],
    weft: [yarn.gold],
  },
  Pattern {
    title: "Houndstooth twill",
    threading: "12341234",
    tie_up: twill_ties,
    treadling: "12341234",
    warp: checks,
    weft: checks,
  },
  Pattern {
    title: "Eight-shaft twill",
    threading: "12345678",
    tie_up: "###..#.. .###..#. ..###..# #..###.. .#..###. ..#..### #..#..## ##..#..#",
    treadling: "12345678",
    warp: [yarn.rust],
  },
]

fn threads_of(slots: Str, yarns: [Yarn]) -> List<Thread> {
  List.filled_by(
    slots.size,
    at => Thread(
      if slots[at] == '.' { [] } else { [Size(Int(slots[at]) - Int('1'))] },
      yarns[at % yarns.size],
    ),
  )
}

// Returns none if the parts don't fit together.
pub fn Pattern.try_draft(self) -> Draft? {
  tie_up = @tie_up.words().map(word => word.bytes.map(mark => mark == '#'))
  Draft.of(threads_of(@threading, @warp), tie_up, threads_of(@treadling, @weft))
}

pub fn Pattern.draft(self) -> Draft { @try_draft() else panic("a pattern isn't a valid draft") }

// What the editor shows when it isn't given a saved draft.
pub fn first_draft() -> Draft { all[1].draft() }
