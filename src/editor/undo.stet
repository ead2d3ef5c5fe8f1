// Changing the draft, and undoing and redoing those changes.
part of editor

// A version of the draft, where the change that led away from it was made, and the weaver's place
// among its floats. `cursor_back` is the cursor's place in the draft on the other side of that
// change, whose shafts and treadles may have other numbers.
data Version { draft: Frozen<Draft>, cursor: Cursor, cursor_back: Cursor, visited: Float? }

// The drafts that undo can bring back, with the next one last.
pub spec fn Editor.undoable(self) -> [Draft] { @past.map(version => version.draft.value) }

// The same for redo.
pub spec fn Editor.redoable(self) -> [Draft] { @future.map(version => version.draft.value) }

// Returns the draft that was there.
fn Editor.swap_draft(edit self, take next: Draft) -> Frozen<Draft> {
  left = @survey.draft
  (@draft, @survey) = (next, Frozen.of(Survey.of(next)))
  left
}

// Every edit goes through here, so that it can be undone. One that renumbers shafts or treadles
// gives the cursor's new numbers.
fn Editor.change(edit self, take next: Draft, next_cursor: Cursor? = none) {
  claim @draft == next

  if next == @draft { return }
  left = @swap_draft(next)
  cursor = next_cursor else @cursor
  @past.push(Version { draft: left, cursor: @cursor, cursor_back: cursor, visited: @visited })
  @future.clear()
  @cursor = cursor
  @cursor.fit(@draft)
}

// For an edit that adds or deletes threads at this one, and so renumbers those after it.
fn Editor.change_threads(edit self, side: Side, at: Size, take next: Draft) {
  shift = Shift { side, at, added: next.threads(side).size - @draft.threads(side).size }
  @change(next)
  if @visited is some(float) { @visited = float.shifted(shift) }
}

fn is_same_size(one: Draft, other: Draft) -> Bool {
  one.ends.size == other.ends.size and one.picks.size == other.picks.size
}

// Goes to a version, and returns the one that it has left.
fn Editor.restore(edit self, version: Version) -> Version {
  left = Version {
    draft: @swap_draft(version.draft.value),
    cursor: version.cursor_back,
    cursor_back: version.cursor,
    visited: @visited,
  }

  if not is_same_size(@draft, left.draft.value) { @visited = version.visited }
  @anchor = none
  @cursor = version.cursor
  @cursor.fit(@draft)
  left
}

pub fn Editor.undo(edit self) {
  claim fails == (old self).undoable().is_empty()
  claim if succeeds {
    @undoable() + [@draft] == (old self).undoable()
      and @redoable() == (old self).redoable() + [old @draft]
      and @future.last()?.visited == old @visited
      and @visited
        == if is_same_size(@draft, old @draft) { old @visited } else { (old @past).last()?.visited }
  }

  version = @past.pop() else fail Refusal.nothing_to_undo
  left = @restore(version)
  @future.push(left)
}

pub fn Editor.redo(edit self) {
  claim fails == (old self).redoable().is_empty()
  claim if succeeds {
    @redoable() + [@draft] == (old self).redoable()
      and @undoable() == (old self).undoable() + [old @draft]
      and @visited
        == if is_same_size(@draft, old @draft) {
          old @visited
        } else {
          (old @future).last()?.visited
        }
  }

  version = @future.pop() else fail Refusal.nothing_to_redo
  left = @restore(version)
  @past.push(left)
}
