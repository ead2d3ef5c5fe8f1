// Short ways to write drafts in tests, and a plain model of their cloth.
import random { Rng }
import ./draft { Draft, Thread }
import ./patterns { Pattern }
import ./yarn

pub fn draft_of(threading: Str, tie_up: Str, treadling: Str) -> Draft {
  Pattern { threading, tie_up, treadling }.draft()
}

// The treadling has a word for each pick, with a digit for each of its treadles, or a dot for none.
pub fn treadled(threading: Str, tie_up: Str, treadling: Str) -> Draft {
  loom = draft_of(threading, tie_up, ".")
  picks = treadling.words()
    .map(word => Thread(word.trim_prefix(".").bytes.map(digit => Size(digit - '1')), yarn.natural))
  loom.spliced(:weft, 0, 1, picks)
}

// Returns a word for each pick, with a # where the warp is on top.
pub fn drawdown(draft: Draft) -> Text {
  List
    .filled_by(draft.picks.size, pick => {
      var row = ""
      for end in 0..draft.ends.size {
        row.add(if draft.is_warp_up(end, pick) { "#" } else { "." })
      }

      row
    })
    .join(" ")
}

// Weaves the cloth from the three grids, and counts the crossings that are like this one in a
// straight line through it, looking as far as the limit each way.
pub fn stretch_through(draft: Draft, end: Int, pick: Int, across: Int, down: Int) -> Int {
  var length = 1
  for direction in [-1, 1] {
    for distance in 1..=draft.max_float {
      step = direction * distance
      if is_lifted(draft, end + across * step, pick + down * step) != is_lifted(draft, end, pick) {
        break
      }

      length += 1
    }
  }

  length
}

pub fn is_lifted(draft: Draft, end: Int, pick: Int) -> Bool {
  for shaft in draft.ends[end.floor_mod(draft.ends.size)].slots {
    for treadle in draft.picks[pick.floor_mod(draft.picks.size)].slots {
      if draft.tie_up[treadle][shaft] { return true }
    }
  }

  false
}

type SmallCount = Size where 1 <= it <= 12
type SmallLimit = Size where 1 <= it <= 5
type SmallThreads = List<(u8, yarn.Yarn)> where it.size >= 1

// What a test generates to get a draft with up to 12 shafts and 12 treadles.
pub data SmallDraft {
  shafts: SmallCount,
  treadles: SmallCount,
  ends: SmallThreads,
  picks: SmallThreads,
  // Each of these chooses a pick, and one more treadle to press in it.
  presses: List<(u8, u8)>,
  tie_up: [[Bool; 12]; 12],
  max_float: SmallLimit,
}

// The slot after the last stands for having none.
fn threads_of(choices: SmallThreads, slot_count: SmallCount) -> List<Thread> {
  choices.first_items(40).map(((choice, color)) => {
    slot = Int(choice) % (slot_count + 1)
    Thread(if slot < slot_count { [slot] } else { [] }, color)
  })
}

fn press(edit pick: Thread, treadle: Size) {
  if not pick.slots.has(treadle) { pick = Thread((pick.slots + [treadle]).sorted(), pick.yarn) }
}

pub fn SmallDraft.draft(self) -> Draft {
  ends = threads_of(@ends, @shafts)
  var picks = threads_of(@picks, @treadles)
  for (pick, treadle) in @presses {
    press(edit picks[Int(pick) % picks.size], Int(treadle) % @treadles)
  }

  tie_up = @tie_up[..@treadles].map(ties => ties[..@shafts].list())
  var draft = Draft.of(ends, tie_up, picks) else panic("the draft isn't valid")
  draft.max_float = @max_float
  draft
}

fn random_byte(edit rng: Rng) -> u8 { u8(rng.below(256)) }

fn random_threads(edit rng: Rng, slot_count: Size, has_gaps: Bool) -> List<Thread> {
  List.filled_by(
    1 + rng.below(if rng.below(2) == 0 { 8 } else { 120 }),
    _ => Thread(
      if has_gaps and rng.below(8) == 0 { [] } else { [rng.below(slot_count)] },
      yarn.Yarn {
        red: random_byte(edit rng),
        green: random_byte(edit rng),
        blue: random_byte(edit rng),
      },
    ),
  )
}

// Generated values lean toward the small. These drafts are often larger than a screen, and hardly
// any two of their threads have one color.
pub fn random_draft(edit rng: Rng) -> Draft {
  (shafts, treadles, has_gaps) = (1 + rng.below(12), 1 + rng.below(12), rng.below(3) == 0)
  ends = random_threads(edit rng, shafts, has_gaps)
  var picks = random_threads(edit rng, treadles, has_gaps)
  for _ in 0..rng.below(3) * picks.size {
    press(edit picks[rng.below(picks.size)], rng.below(treadles))
  }

  tie_up = List.filled_by(treadles, _ => List.filled_by(shafts, _ => rng.below(2) == 0))
  var draft = Draft.of(ends, tie_up, picks) else panic("the draft isn't valid")
  draft.max_float = 1 + rng.below(if rng.below(2) == 0 { 5 } else { 30 })
  draft
}
