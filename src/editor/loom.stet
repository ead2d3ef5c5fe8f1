// Adding and removing shafts and treadles.
part of editor

pub fn Editor.add_slot(edit self, side: Side) {
  claim @draft == (old @draft).with_slot_added(side)

  @change(@draft.with_slot_added(side))
}

// Removes the last shaft or treadle, if what it holds is just what the weaver has agreed to lose.
// Otherwise it changes nothing, and returns what they have to be asked about.
pub fn Editor.remove_slot(edit self, side: Side, agreed: Loss) -> Loss? {
  claim fails == ((old @draft).slot_count(side) == 1)
  claim if succeeds and agreed == (old @draft).loss(side) {
    result is none and @draft == (old @draft).without_last_slot(side)
  } else {
    @draft == old @draft and (fails or result == @draft.loss(side))
  }

  // Nothing is ever lost without asking.
  claim if agreed == Loss {} { keeps_work(old @draft, @draft) }

  if @draft.slot_count(side) == 1 { fail Refusal.last_slot }
  loss = @draft.loss(side)
  if loss != agreed { return loss }
  @change(@draft.without_last_slot(side))
  none
}

// Returns what's unused, and drops it if it has just as many ties as the weaver has agreed to lose.
// Otherwise it changes nothing, and they have to be asked.
pub fn Editor.drop_unused(edit self, agreed_ties: Size) -> Unused {
  spec had = old @draft
  claim fails == (had.unused().shafts == 0 and had.unused().treadles == 0)
  claim if succeeds { result == had.unused() }
  claim if succeeds and agreed_ties == had.unused().ties {
    @draft == had.without_unused()
      and @cursor.shaft == renumbered(old @cursor.shaft, had.kept_slots(:warp))
      and @cursor.treadle == renumbered(old @cursor.treadle, had.kept_slots(:weft))
  } else {
    identical(self, old self)
  }

  claim if (old self).is_inside() {
    @selection() == (old self).selection()
      and @cursor == Cursor { ..old @cursor, shaft: @cursor.shaft, treadle: @cursor.treadle }
  }

  unused = @draft.unused()
  if unused.shafts == 0 and unused.treadles == 0 { fail Refusal.nothing_to_drop }
  if unused.ties != agreed_ties { return unused }
  cursor = Cursor {
    ..@cursor,
    shaft: renumbered(@cursor.shaft, @draft.kept_slots(:warp)),
    treadle: renumbered(@cursor.treadle, @draft.kept_slots(:weft)),
  }

  @change_with_cursor(@draft.without_unused(), cursor)
  unused
}
