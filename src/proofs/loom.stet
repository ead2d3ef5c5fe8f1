part of draft

// Counts the ends that are on a shaft, and the picks that have a treadle.
pub spec fn Draft.placed_threads(self) -> Int {
  @ends.count(end => end.slot is not none) + @picks.count(pick => pick.slot is not none)
}

pub spec fn Draft.tie_count(self) -> Int { @tie_up.sum(ties => ties.count(is_tied => is_tied)) }

// The harm that must never happen: the weaver agrees to lose less than really goes. This counts
// the work in the whole draft, before and after.
pub proof fn loss_is_what_goes(before: Draft, side: Side, after: Draft) {
  require before.slot_count(side) > 1, after == before.without_last_slot(side)
  claim before.loss(side).threads == before.placed_threads() - after.placed_threads()
  claim before.loss(side).ties == before.tie_count() - after.tie_count()
}
