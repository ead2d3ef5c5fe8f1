part of draft

// Counts the filled squares of the threading and the treadling.
pub spec fn Draft.filled_squares(self) -> Int {
  @ends.sum(end => end.slots.size) + @picks.sum(pick => pick.slots.size)
}

pub spec fn Draft.tie_count(self) -> Int { @tie_up.sum(ties => ties.count(is_tied => is_tied)) }

// The harm that must never happen: the weaver agrees to lose less than really goes. This counts
// the work in the whole draft, before and after.
pub proof fn loss_is_what_goes(before: Draft, side: Side, after: Draft) {
  require before.slot_count(side) > 1, after == before.without_last_slot(side)
  claim before.loss(side).threads == before.filled_squares() - after.filled_squares()
  claim before.loss(side).ties == before.tie_count() - after.tie_count()

  spec last = before.slot_count(side) - 1
  prove every at, thread in before.threads(side) {
    thread.slots.size == after.threads(side)[at].slots.size + Int(thread.slots.has(last))
  } by {
    slot_is_listed_once(thread.slots, last)
  }
}

proof fn slot_is_listed_once(slots: Slots, slot: Size) {
  claim slots.size == slots.filter(other => other != slot).size + Int(slots.has(slot))

  prove every j in 0..slots.size {
    every i in 0..j { slots[i] < slots[j] }
  }
}
