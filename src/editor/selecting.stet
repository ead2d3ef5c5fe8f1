// Selecting threads, and which ones a command works on.
part of editor

pub fn Editor.selection(self) -> Selection? {
  claim (result is none) == (@anchor is none or @square() is none)

  // It has the threads from the anchor to the cursor, in either direction, and no others.
  claim if result is some(selected)
      and @anchor is some(anchor)
      and @square() is some((side, here, _)) {
    selected.side == side and every thread in 0..@draft.threads(side).size {
      if anchor < @draft.threads(side).size {
        (selected.start <= thread < selected.stop)
          == (anchor <= thread <= here or here <= thread <= anchor)
      }
    }
  }

  side = try @cursor.grid.side
  anchor = try @anchor
  here = min(@cursor.at(thread_axis(side)), @draft.threads(side).size - 1)
  Selection { side, start: min(anchor, here), stop: max(anchor, here) + 1 }
}

// The threads that a command works on: the selection, or else the one under the cursor.
pub spec fn Editor.chosen(self) -> Selection? {
  if @selection() is some(selection) { return selection }
  (side, thread, _) = try @square()
  if thread == @draft.threads(side).size { return none }
  Selection { side, start: thread, stop: thread + 1 }
}

fn Editor.target(self) -> Selection {
  claim if succeeds { @chosen() == result } else { @chosen() is none }

  if @selection() is some(selection) { return selection }
  side = @side()
  here = @cursor.at(thread_axis(side))
  if here == @draft.threads(side).size { fail Refusal.no_thread_here }
  Selection { side, start: here, stop: here + 1 }
}

pub fn Editor.deselect(edit self) {
  @anchor = none
  @visited = none
}

pub fn Editor.toggle_selecting(edit self) {
  @anchor = if @anchor is none { @target().start } else { none }
}

pub fn Editor.select_all(edit self) {
  side = @side()
  @anchor = 0
  @go_to_thread(side, @draft.threads(side).size - 1)
}
