// Adding and removing shafts and treadles.
part of editor

pub fn Editor.add_slot(edit self, side: Side) {
  claim @draft == (old @draft).with_slot_added(side)

  @change(@draft.with_slot_added(side))
}

// What came of a command that takes something away. Unless the weaver has agreed to just the work
// that would go with it, nothing changes, and they have to be asked.
pub type Removal<T> = done(T) | must_ask(T)

// Removes the last shaft or treadle.
pub fn Editor.remove_slot(edit self, side: Side, agreed: Loss) -> Removal<Loss> {
  claim fails == ((old @draft).slot_count(side) == 1)
  claim if succeeds and agreed == (old @draft).loss(side) {
    result == :done(agreed) and @draft == (old @draft).without_last_slot(side)
  } else {
    @draft == old @draft and (fails or result == :must_ask(@draft.loss(side)))
  }

  // Nothing is ever lost without asking.
  claim if agreed == Loss {} { keeps_work(old @draft, @draft) }

  if @draft.slot_count(side) == 1 { fail Refusal.last_slot }
  loss = @draft.loss(side)
  if loss != agreed { return :must_ask(loss) }
  @change(@draft.without_last_slot(side))
  :done(loss)
}

// Drops the shafts and treadles that no thread uses. The only work on those is their ties.
pub fn Editor.drop_unused(edit self, agreed_ties: Size) -> Removal<Unused> {
  spec had = old @draft
  claim fails == (had.unused().shafts == 0 and had.unused().treadles == 0)
  claim if succeeds and agreed_ties == had.unused().ties {
    result == :done(had.unused())
      and @draft == had.without_unused()
      and @cursor.shaft == renumbered(old @cursor.shaft, had.kept_slots(:warp))
      and @cursor.treadle == renumbered(old @cursor.treadle, had.kept_slots(:weft))
  } else {
    identical(self, old self) and (fails or result == :must_ask(had.unused()))
  }

  claim if (old self).is_inside() {
    @selection() == (old self).selection()
      and @cursor == Cursor { ..old @cursor, shaft: @cursor.shaft, treadle: @cursor.treadle }
  }

  unused = @draft.unused()
  if unused.shafts == 0 and unused.treadles == 0 { fail Refusal.nothing_to_drop }
  if unused.ties != agreed_ties { return :must_ask(unused) }
  cursor = Cursor {
    ..@cursor,
    shaft: renumbered(@cursor.shaft, @draft.kept_slots(:warp)),
    treadle: renumbered(@cursor.treadle, @draft.kept_slots(:weft)),
  }

  @change_with_cursor(@draft.without_unused(), cursor)
  :done(unused)
}
