// Filling and clearing the squares of the threading, the tie-up and the treadling.
part of editor

// The place after the last thread has no slots yet.
fn Editor.slots_of(self, side: Side, thread: Size) -> Slots {
  claim if thread < @draft.threads(side).size {
    result == @draft.threads(side)[thread].slots
  } else {
    result.is_empty()
  }

  if @draft.threads(side).get(thread) is some(found) { found.slots } else { [] }
}

// Fills or clears the square under the cursor. Filling one clears the thread's others.
pub fn Editor.toggle(edit self) {
  claim fails == (old @cursor.grid is :cloth)
  claim if old @cursor.grid is :tie_up {
    toggles_only_tie(old @draft, @draft, old @cursor.treadle, old @cursor.shaft)
  }

  claim if (old self).square() is some((side, thread, slot)) {
    had = (old self).slots_of(side, thread)
    sets_only_slots(
      old @draft,
      @draft,
      side,
      thread,
      if had.has(slot) { had.filter(other => other != slot) } else { [slot] },
    )
  }

  if @cursor.grid is :tie_up {
    return @change(@draft.with_tie_toggled(@cursor.treadle, @cursor.shaft))
  }

  side = @cursor.grid.side else fail Refusal.not_in_cloth
  (thread, slot) = (@cursor.at(thread_axis(side)), @cursor.at(slot_axis(side)))
  slots = @slots_of(side, thread)
  @change(
    @draft.with_slots(
      side,
      thread,
      if slots.has(slot) { without_slot(slots, slot) } else { [slot] },
    )
  )
}

// Presses or releases the treadle under the cursor, and leaves the pick's others as they are.
pub fn Editor.toggle_treadle(edit self) {
  claim succeeds == (old @cursor.grid is :treadling)
  claim if succeeds {
    pick = old @cursor.pick
    (had, has) = ((old self).slots_of(:weft, pick), @slots_of(:weft, pick))
    sets_only_slots(old @draft, @draft, :weft, pick, has) and every treadle: Size {
      (has.has(treadle) != had.has(treadle)) == (treadle == old @cursor.treadle)
    }
  }

  if @cursor.grid is not :treadling { fail Refusal.needs_treadling }
  (had, treadle) = (@slots_of(:weft, @cursor.pick), @cursor.treadle)
  pressed = if had.has(treadle) { without_slot(had, treadle) } else { with_slot(had, treadle) }
  @change(@draft.with_slots(:weft, @cursor.pick, pressed))
}

// Puts the cursor's thread on this shaft or treadle alone, and goes on to the next thread.
pub fn Editor.type_slot(edit self, slot: Size) {
  claim if (old self).square() is some((side, thread, _)) and slot < (old @draft).slot_count(side) {
    succeeds and sets_only_slots(old @draft, @draft, side, thread, [slot])
  } else {
    fails
  }

  side = @side()
  if slot >= @draft.slot_count(side) { fail Refusal.no_such_slot }
  thread = @cursor.at(thread_axis(side))
  @change(@draft.with_slots(side, thread, [slot]))
  @anchor = none
  @cursor.go_to(slot_axis(side), slot, @draft)
  @go_to_thread(side, thread + 1)
}
