// Drafts as they were saved when a pick had one treadle at most.
part of draft

data ThreadV1 { slot: Size?, yarn: Yarn }

fn ThreadV1.fits(self, slot_count: Size) -> Bool {
  if @slot is some(slot) { slot < slot_count } else { true }
}

fn ThreadV1.upgraded(self) -> Thread {
  claim result.yarn == @yarn and result.slots.size <= 1 and result.slots.first() == @slot

  Thread(if @slot is some(slot) { [slot] } else { [] }, @yarn)
}

type DraftV1 {
  shafts: Positive,
  treadles: Positive,
  ends: List<ThreadV1>,
  picks: List<ThreadV1>,
  tie_up: List<List<Bool>>,
  max_float: Positive,
}
  claim @ends.size >= 1 and @picks.size >= 1, "must have at least one end and one pick"
  claim every end in @ends { end.fits(@shafts) }, "has an end on a shaft that isn't there"
  claim every pick in @picks { pick.fits(@treadles) }, "has a pick on a treadle that isn't there"
  claim @tie_up.size == @treadles and every ties in @tie_up { ties.size == @shafts },
    "has a tie-up of the wrong size"

pub DraftV1 is Json

fn DraftV1.upgraded(self) -> Draft {
  Draft {
    shafts: @shafts,
    treadles: @treadles,
    ends: @ends.map(end => end.upgraded()),
    picks: @picks.map(pick => pick.upgraded()),
    tie_up: @tie_up,
    max_float: @max_float,
  }
}
