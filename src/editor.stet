// A draft that's being edited, and what the weaver can do to it. This module knows nothing about
// the screen or about files.
//
// This file has the state, the cursor and the claims about every command. The other commands are in
// editor/.
import ./cursor { Cursor }
import ./draft {
  Draft, Loss, Positive, Side, Slots, Thread, Unused, keeps_work, sets_only_slots, toggles_only_tie,
  differs_only_in, renumbered, with_slot, without_slot,
}
import ./floats { Float, Shift, Survey, Way, is_within_limit }
import ./grids { slot_axis, thread_axis }
import ./selection { Selection }
import ./yarn as yarns { Yarn }

part editor/jumps
part editor/loom
part editor/selecting
part editor/shelf
part editor/squares
part editor/threads
part editor/undo
part proofs/editor

// Why a key did nothing.
pub table Refusal   | message: Str {
  not_in_cloth      | "The cloth follows the other three grids. Tab goes to them."
  needs_threads     | "That works in the threading or the treadling. Tab goes to them."
  needs_treadling   | "That works in the treadling. Tab goes to it."
  no_such_slot      | "The loom doesn't have that shaft or treadle."
  no_thread_here    | "There's no thread here yet. Space or a digit adds one."
  too_short_to_turn | "Select two threads or more first: press v, and move."
  too_many_threads  | "That would make more than 100,000 ends or picks."
  last_thread       | "A draft needs at least one end and one pick."
  lowest_limit      | "The limit can't be below 1, which is plain weave."
  highest_limit     | "The limit can't go any higher."
  no_floats         | "No float is over the limit."
  last_slot         | "A loom needs at least one shaft and one treadle."
  nothing_to_drop   | "There's nothing to drop."
  nothing_to_undo   | "There's nothing to undo."
  nothing_to_redo   | "There's nothing to redo."
}

pub type Editor {
  pub readonly draft: Draft,
  // The draft's floats, which take too long to find afresh at every key.
  pub readonly survey: Frozen<Survey>,
  pub readonly cursor: Cursor = Cursor {},
  // The yarn that the weaver colors threads with.
  pub readonly yarn: Yarn = yarns.madder,
  // The thread where the selection began. It reaches from there to the cursor.
  anchor: Size? = none,
  // The float that the weaver last jumped to, which may have been mended since.
  visited: Float? = none,
  past: List<Step> = [],
  future: List<Step> = [],
}
  // The warnings are always those of the draft as it is now.
  claim @survey.draft.value == @draft

  // A command that changes the draft is one step to undo, on top of all the earlier ones. One that
  // doesn't leaves both undo and redo alone.
  claim every pub method except [undo, redo] {
    if @draft == old @draft {
      @undoable() == (old self).undoable() and @redoable() == (old self).redoable()
    } else {
      @undoable() == (old self).undoable() + [old @draft] and @redoable().is_empty()
    }
  }

  // Moving, selecting, jumping and choosing a yarn leave the draft alone. Each of the other
  // commands claims just what it does to it.
  claim every pub method except [
    toggle,
    toggle_treadle,
    type_slot,
    repeat,
    mirror,
    flip,
    delete,
    insert,
    color,
    adjust_max_float,
    add_slot,
    remove_slot,
    drop_unused,
    undo,
    redo,
  ] { @draft == old @draft }

  // A key that's held down can't multiply the draft until the editor freezes. Past this size, a
  // command adds one thread at most.
  claim every pub method except [undo, redo] {
    every side: Side {
      @draft.threads(side).size <= max((old @draft).threads(side).size + 1, 100_000)
    }
  }

  // A command that's refused changes nothing.
  claim every pub method {
    if fails { identical(self, old self) }
  }

  // The cursor and the selection never leave the draft. A private helper may see them outside it.
  claim every pub method {
    if (old self).is_inside() { @is_inside() }
  }

  // Only these commands renumber threads, and each claims what that does to the weaver's place
  // among the floats.
  claim every pub method except [repeat, mirror, delete, insert, undo, redo] {
    every side: Side {
      (had, has) = ((old @draft).threads(side), @draft.threads(side))
      has.size == had.size or has[..has.size - 1] == had
    }
  }

  // No other edit changes that place, so mending a float doesn't lose it.
  claim every pub method except [jump, deselect, repeat, mirror, delete, insert, undo, redo] {
    @visited == old @visited
  }

  // Undo can bring it back, along with the draft whose numbers it uses.
  claim every pub method except [undo] {
    if @draft != old @draft { @past.last()?.visited == old @visited }
  }

// The place after the last thread counts as inside, in the grid where a thread can be added there.
pub spec fn Editor.is_inside(self) -> Bool {
  @cursor.shaft < @draft.shafts
    and @cursor.treadle < @draft.treadles
    and @cursor.end < @draft.ends.size + Int(@cursor.grid is :threading)
    and @cursor.pick < @draft.picks.size + Int(@cursor.grid is :treadling)
    and if @anchor is some(anchor) {
      @square() is some((side, _, _)) and anchor < @draft.threads(side).size
    } else {
      true
    }
}

pub fn Editor.new(take draft: Draft) -> Editor {
  claim result.draft == draft and result.undoable().is_empty() and result.redoable().is_empty()
  claim result.is_inside()

  Editor { draft, survey: Frozen.of(Survey.of(draft)) }
}

pub fn Editor.move(edit self, right: Int, down: Int) { @cursor.move(right, down, @draft) }

pub fn Editor.go_to_edge(edit self, is_last: Bool) { @cursor.go_to_edge(is_last, @draft) }

pub fn Editor.switch_grid(edit self, steps: Int) {
  @anchor = none
  @cursor.switch_grid(steps, @draft)
}

// The side, thread and slot of the cursor's square, if it's in the threading or the treadling. This
// doesn't use the tables in grids.stet, so that the claims check those too.
pub spec fn Editor.square(self) -> (Side, Size, Size)? {
  match @cursor.grid {
    :threading => (Side.warp, @cursor.end, @cursor.shaft)
    :treadling => (Side.weft, @cursor.pick, @cursor.treadle)
    :tie_up | :cloth => none
  }
}

// Returns the side whose threads the cursor is among.
fn Editor.side(self) -> Side { @cursor.grid.side else fail Refusal.needs_threads }

fn Editor.go_to_thread(edit self, side: Side, thread: Size) {
  @cursor.go_to(thread_axis(side), thread, @draft)
}
