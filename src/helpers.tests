// Short ways to write drafts in tests.
import ./draft { Draft, Thread }
import ./yarn

// Each digit is a shaft or a treadle, counted from 1, and a dot is a thread that has none.
fn threads_of(slots: Str, color: yarn.Yarn) -> List<Thread> {
  slots.bytes.map(digit => Thread {
    slot: if digit == '.' { none } else { Size(Int(digit) - Int('1')) },
    yarn: color,
  })
}

// The tie-up has a word for each treadle, with a # for each shaft that it lifts.
pub fn try_draft(threading: Str, tie_up: Str, treadling: Str) -> Draft? {
  ties = tie_up.words().map(word => word.bytes.map(mark => mark == '#'))
  Draft.of(threads_of(threading, yarn.indigo), ties, threads_of(treadling, yarn.natural))
}

pub fn draft_of(threading: Str, tie_up: Str, treadling: Str) -> Draft {
  try_draft(threading, tie_up, treadling) else panic("the test's draft isn't valid")
}

pub const twill_ties = "##.. .##. ..## #..#"

// Returns a word for each pick, with a # where the warp is on top.
pub fn drawdown(draft: Draft) -> Text {
  List
    .filled_by(draft.picks.size, pick => {
      var row = ""
      for end in 0..draft.ends.size {
        row.add(if draft.is_warp_up(end, pick) { "#" } else { "." })
      }

      row
    })
    .join(" ")
}

type SmallSlot = Size where it <= 3
type SmallLimit = Size where 1 <= it <= 5

// What a test generates to get a draft with 3 shafts and 4 treadles.
pub data SmallDraft {
  ends: List<(SmallSlot, yarn.Yarn)>,
  picks: List<(SmallSlot?, yarn.Yarn)>,
  tie_up: [[Bool; 3]; 4],
  max_float: SmallLimit,
}

pub fn SmallDraft.draft(self) -> Draft {
  first = [Thread { slot: 0, yarn: yarn.indigo }]
  ends = @ends.first_items(20)
    .map(((slot, color)) => Thread { slot: if slot < 3 { slot } else { none }, yarn: color })
  picks = @picks.first_items(20).map(((slot, color)) => Thread { slot, yarn: color })
  tie_up = @tie_up.map(ties => ties.list())
  var draft = Draft.of(ends + first, tie_up, picks + first) else panic("the draft isn't valid")
  draft.max_float = @max_float
  draft
}
