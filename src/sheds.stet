// Drafts for a loom whose treadles sink their shafts, turned into drafts for one that lifts them.
part of draft

// Whether `rising` weaves the cloth that `sinking` does if its tied shafts sink and the rest rise.
// A thread on none still isn't woven.
pub spec fn weaves_as_sunk(sinking: Draft, rising: Draft) -> Bool {
  rising.ends == sinking.ends
    and rising.picks.size == sinking.picks.size
    and every pick in 0..sinking.picks.size {
      rising.picks[pick].yarn == sinking.picks[pick].yarn and every end in 0..sinking.ends.size {
        is_woven = sinking.ends[end].slots.size > 0 and sinking.picks[pick].slots.size > 0
        rising.is_warp_up(end, pick) == (is_woven and not sinking.is_warp_up(end, pick))
      }
    }
}

// With several treadles to a pick this wouldn't do, since each would lift what another sinks.
pub fn Draft.with_ties_inverted(self) -> Draft {
  require @picks.all(pick => pick.slots.size <= 1)
  claim weaves_as_sunk(self, result) and result.picks == @picks

  Draft { ..self, tie_up: @tie_up.map(ties => ties.map(is_tied => not is_tied)) }
}

// Each shaft has a treadle of its own, which is tied to it alone.
pub fn lift_plan_ties(shafts: Size) -> List<List<Bool>> {
  claim result.size == shafts and every treadle, ties in result {
    ties.size == shafts and every shaft, is_tied in ties { is_tied == (shaft == treadle) }
  }

  List.filled_by(shafts, treadle => List.filled_by(shafts, shaft => shaft == treadle))
}

// Returns a lift plan of the shafts that each pick's treadles aren't tied to.
pub fn Draft.as_inverted_lift_plan(self) -> Draft {
  claim weaves_as_sunk(self, result) and result.tie_up == lift_plan_ties(@shafts)

  picks = @picks.map(pick => Thread(@untied_shafts(pick.slots), pick.yarn))
  Draft { ..self, treadles: @shafts, tie_up: lift_plan_ties(@shafts), picks }
}

// A pick on none stays on none.
fn Draft.untied_shafts(self, treadles: [Size]) -> Slots {
  require treadles.all(treadle => treadle < @treadles)
  claim every shaft: Size {
    result.has(shaft)
      == (treadles.size > 0
        and shaft < @shafts
        and not treadles.any(treadle => @tie_up[treadle][shaft]))
  }

  if treadles.is_empty() { return [] }
  List
    .filled_by(@shafts, shaft => Size(shaft))
    .filter(shaft => not treadles.any(treadle => @tie_up[treadle][shaft]))
}
