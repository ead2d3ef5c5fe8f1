// Short ways to write drafts in tests.
import ./draft { Draft, Thread }
import ./patterns { Pattern }
import ./yarn

pub fn draft_of(threading: Str, tie_up: Str, treadling: Str) -> Draft {
  Pattern { threading, tie_up, treadling }.draft()
}

// Returns a word for each pick, with a # where the warp is on top.
pub fn drawdown(draft: Draft) -> Text {
  List
    .filled_by(draft.picks.size, pick => {
      var row = ""
      for end in 0..draft.ends.size {
        row.add(if draft.is_warp_up(end, pick) { "#" } else { "." })
      }

      row
    })
    .join(" ")
}

type SmallCount = Size where 1 <= it <= 12
type SmallLimit = Size where 1 <= it <= 5
type SmallThreads = List<(u8, yarn.Yarn)> where it.size >= 1

// What a test generates to get a draft with up to 12 shafts and 12 treadles.
pub data SmallDraft {
  shafts: SmallCount,
  treadles: SmallCount,
  ends: SmallThreads,
  picks: SmallThreads,
  tie_up: [[Bool; 12]; 12],
  max_float: SmallLimit,
}

// The slot after the last stands for having none.
fn threads_of(choices: SmallThreads, slot_count: SmallCount) -> List<Thread> {
  choices.first_items(40).map(((choice, color)) => {
    slot = Int(choice) % (slot_count + 1)
    Thread { slot: if slot < slot_count { slot } else { none }, yarn: color }
  })
}

pub fn SmallDraft.draft(self) -> Draft {
  (ends, picks) = (threads_of(@ends, @shafts), threads_of(@picks, @treadles))
  tie_up = @tie_up[..@treadles].map(ties => ties[..@shafts].list())
  var draft = Draft.of(ends, tie_up, picks) else panic("the draft isn't valid")
  draft.max_float = @max_float
  draft
}
