// Short ways to write drafts in tests.
import ./draft { Draft, Thread }
import ./patterns { Pattern }
import ./yarn

pub fn draft_of(threading: Str, tie_up: Str, treadling: Str) -> Draft {
  Pattern { threading, tie_up, treadling }.draft()
}

// Returns a word for each pick, with a # where the warp is on top.
pub fn drawdown(draft: Draft) -> Text {
  List
    .filled_by(draft.picks.size, pick => {
      var row = ""
      for end in 0..draft.ends.size {
        row.add(if draft.is_warp_up(end, pick) { "#" } else { "." })
      }

      row
    })
    .join(" ")
}

type SmallSlot = Size where it <= 3
type SmallLimit = Size where 1 <= it <= 5

// What a test generates to get a draft with 3 shafts and 4 treadles.
pub data SmallDraft {
  ends: List<(SmallSlot, yarn.Yarn)>,
  picks: List<(SmallSlot?, yarn.Yarn)>,
  tie_up: [[Bool; 3]; 4],
  max_float: SmallLimit,
}

pub fn SmallDraft.draft(self) -> Draft {
  first = [Thread { slot: 0, yarn: yarn.indigo }]
  ends = @ends.first_items(20)
    .map(((slot, color)) => Thread { slot: if slot < 3 { slot } else { none }, yarn: color })
  picks = @picks.first_items(20).map(((slot, color)) => Thread { slot, yarn: color })
  tie_up = @tie_up.map(ties => ties.list())
  var draft = Draft.of(ends + first, tie_up, picks + first) else panic("the draft isn't valid")
  draft.max_float = @max_float
  draft
}
