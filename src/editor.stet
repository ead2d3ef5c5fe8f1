// A draft that's being edited, and what the weaver can do to it. This module knows nothing about
// the screen or about files.
import ./cursor { Cursor }
import ./draft { Draft, Side }
import ./grids { slot_axis, thread_axis }

part proofs/editor

// Why a key did nothing.
pub table Refusal | message: Str {
  not_in_cloth    | "The cloth follows the other three grids. Tab goes to them."
  needs_threads   | "That works in the threading or the treadling. Tab goes to them."
  no_such_slot    | "The loom doesn't have that shaft or treadle."
  nothing_to_undo | "There's nothing to undo."
  nothing_to_redo | "There's nothing to redo."
}

// A version of the draft, and where the change that led away from it was made.
data Version { draft: Frozen<Draft>, cursor: Cursor }

pub type Editor {
  pub readonly draft: Draft,
  pub readonly cursor: Cursor = Cursor {},
  past: List<Version> = [],
  future: List<Version> = [],
}

pub fn Editor.new(take draft: Draft) -> Editor { Editor { draft } }

pub fn Editor.move(edit self, right: Int, down: Int) { @cursor.move(right, down, @draft) }

pub fn Editor.go_to_edge(edit self, is_last: Bool) { @cursor.go_to_edge(is_last, @draft) }

pub fn Editor.switch_grid(edit self, steps: Int) { @cursor.switch_grid(steps, @draft) }

// Every edit goes through here, so that it can be undone.
fn Editor.change(edit self, take next: Draft) {
  claim @draft == next

  if next == @draft { return }
  @past.push(Version { draft: Frozen.of(replace(edit @draft, next)), cursor: @cursor })
  @future.clear()
  @cursor.fit(@draft)
}

// Goes to a version, and returns the one that it has left.
fn Editor.restore(edit self, version: Version) -> Version {
  left = Version {
    draft: Frozen.of(replace(edit @draft, version.draft.value)),
    cursor: version.cursor,
  }

  @cursor = version.cursor
  @cursor.fit(@draft)
  left
}

pub fn Editor.undo(edit self) {
  version = @past.pop() else fail Refusal.nothing_to_undo
  left = @restore(version)
  @future.push(left)
}

pub fn Editor.redo(edit self) {
  version = @future.pop() else fail Refusal.nothing_to_redo
  left = @restore(version)
  @past.push(left)
}

// Returns the side whose threads the cursor is among.
fn Editor.side(self) -> Side { @cursor.grid.side else fail Refusal.needs_threads }

// Fills or clears the square under the cursor. A thread has one filled square at most, so filling
// another one moves it.
pub fn Editor.toggle(edit self) {
  if @cursor.grid is :tie_up {
    return @change(@draft.with_tie_toggled(@cursor.treadle, @cursor.shaft))
  }

  side = @cursor.grid.side else fail Refusal.not_in_cloth
  (thread, slot) = (@cursor.at(thread_axis(side)), @cursor.at(slot_axis(side)))
  is_filled = @draft.threads(side).get(thread) is some(current) and current.slot == slot
  @change(@draft.with_slot(side, thread, if is_filled { none } else { slot }))
}

// Puts the cursor's thread on this shaft or treadle, and goes on to the next thread.
pub fn Editor.type_slot(edit self, slot: Size) {
  side = @side()
  if slot >= @draft.slot_count(side) { fail Refusal.no_such_slot }
  thread = @cursor.at(thread_axis(side))
  @change(@draft.with_slot(side, thread, slot))
  @cursor.go_to(slot_axis(side), slot, @draft)
  @cursor.go_to(thread_axis(side), thread + 1, @draft)
}
