// Dropping the shafts and treadles that no thread uses.
part of draft

// A shaft or a treadle stays if a thread is on it. If none is in use, the first stays.
pub spec fn Draft.needs(self, side: Side, slot: Size) -> Bool {
  @threads(side).any(thread => thread.slots.has(slot))
    or (slot == 0 and @threads(side).all(thread => thread.slots.is_empty()))
}

fn mark(edit is_used: [Bool], slots: [Size]) {
  claim every slot, is_marked in is_used { is_marked == ((old is_used)[slot] or slots.has(slot)) }

  for slot in slots { is_used[slot] = true }
}

// Returns the shafts or treadles that stay. Each one's place in the list is its new number.
pub fn Draft.kept_slots(self, side: Side) -> Slots {
  claim every slot: Size { result.has(slot) == @needs(side, slot) }
  claim 1 <= result.size <= @slot_count(side) and every slot in result { slot < @slot_count(side) }

  var is_used = List.filled(@slot_count(side), false)
  for at, thread in @threads(side) {
    invariant is_used.size == @slot_count(side) and every slot, is_marked in is_used {
      is_marked == @threads(side)[..at].any(earlier => earlier.slots.has(slot))
    }

    mark(edit is_used, thread.slots)
  }

  used = List.filled_by(is_used.size, slot => Size(slot)).filter(slot => is_used[slot])

  // Every thread's slots are listed, so if the list is empty, every thread is on none.
  prove every slot, is_marked in is_used { used.has(slot) == is_marked }
  prove every thread in @threads(side) {
    every slot in thread.slots { is_used[slot] }
  }

  if used.is_empty() { [0] } else { used }
}

// Returns a slot's new number. One that isn't kept gets that of the nearest lower one that is, or
// else the first.
pub fn renumbered(slot: Size, kept: Slots) -> Size {
  claim result == 0 or (result < kept.size and kept[result] <= slot)
  claim every at in result + 1..kept.size { kept[at] > slot }
  claim if kept.has(slot) { kept[result] == slot }

  max(kept.partition_point(other => other <= slot) - 1, 0)
}

// Whether the threads have the same places, yarns and slots, if those are numbered as in `kept`.
pub spec fn are_renumbered(had: [Thread], has: [Thread], kept: [Size]) -> Bool {
  has.size == had.size and every at, thread in has {
    thread.yarn == had[at].yarn
      and thread.slots.size == had[at].slots.size
      and every nth, slot in thread.slots { slot < kept.size and kept[slot] == had[at].slots[nth] }
  }
}

fn Thread.closed_up(self, kept: Slots) -> Thread {
  claim result.yarn == @yarn and result.slots.size == @slots.size
  claim every nth, slot in result.slots {
    if kept.has(@slots[nth]) { slot < kept.size and kept[slot] == @slots[nth] }
  }

  Thread(@slots.map(slot => renumbered(slot, kept)), @yarn)
}

fn Draft.ties_between(self, treadles: [Size], shafts: [Size]) -> List<List<Bool>> {
  treadles.map(treadle => shafts.map(shaft => @tie_up[treadle][shaft]))
}

pub fn Draft.without_unused(self) -> Draft {
  spec old_shafts = @kept_slots(:warp)
  spec old_treadles = @kept_slots(:weft)
  claim result.shafts == old_shafts.size and result.treadles == old_treadles.size
  claim result.max_float == @max_float
  claim are_renumbered(@ends, result.ends, old_shafts)
  claim are_renumbered(@picks, result.picks, old_treadles)
  claim every treadle, old_treadle in old_treadles {
    every shaft, old_shaft in old_shafts {
      result.has_tie(treadle, shaft) == @has_tie(old_treadle, old_shaft)
    }
  }

  (shafts, treadles) = (@kept_slots(:warp), @kept_slots(:weft))
  Draft {
    shafts: shafts.size,
    treadles: treadles.size,
    ends: @ends.map(end => end.closed_up(shafts)),
    picks: @picks.map(pick => pick.closed_up(treadles)),
    tie_up: @ties_between(treadles, shafts),
    max_float: @max_float,
  }
}

// What `without_unused` takes away. A shaft or a treadle that no thread uses may still have ties.
pub data Unused { shafts: Size, treadles: Size, ties: Size }

pub fn Unused.describe(self) -> Text {
  "{@shafts.with_noun("shaft", "shafts")} and {@treadles.with_noun("treadle", "treadles")}"
}

fn count_ties(tie_up: [List<Bool>]) -> Int { tie_up.sum(ties => ties.count(is_tied => is_tied)) }

pub fn Draft.unused(self) -> Unused {
  claim if @without_unused() returns left {
    result.shafts == @shafts - left.shafts
      and result.treadles == @treadles - left.treadles
      and result.ties == @tie_count() - left.tie_count()
  }

  (shafts, treadles) = (@kept_slots(:warp), @kept_slots(:weft))
  Unused {
    shafts: @shafts - shafts.size,
    treadles: @treadles - treadles.size,
    ties: count_ties(@tie_up) - count_ties(@ties_between(treadles, shafts)),
  }
}
