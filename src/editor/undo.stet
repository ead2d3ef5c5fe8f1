// Changing the draft, and undoing and redoing those changes.
part of editor

// A change that can be undone, or redone once it has been.
data Step {
  // The draft that doing so brings back, and the weaver's place among that draft's floats.
  draft: Frozen<Draft>,
  visited: Float?,
  // Where the change was made. Undo takes the cursor to the first, and redo to the second. They
  // differ only if the change renumbered shafts or treadles.
  cursor_before: Cursor,
  cursor_after: Cursor,
}

// The drafts that undo can bring back, with the next one last.
pub spec fn Editor.undoable(self) -> [Draft] { @past.map(step => step.draft.value) }

// The same for redo.
pub spec fn Editor.redoable(self) -> [Draft] { @future.map(step => step.draft.value) }

// Returns the draft that was there.
fn Editor.swap_draft(edit self, take next: Draft) -> Frozen<Draft> {
  left = @survey.draft
  (@draft, @survey) = (next, Frozen.of(Survey.of(next)))
  left
}

// Every edit comes through here in the end, so that it can be undone. One that renumbers shafts or
// treadles calls it directly, with the cursor under its new numbers.
fn Editor.change_with_cursor(edit self, take next: Draft, cursor_after: Cursor) {
  claim @draft == next

  if next == @draft { return }
  left = @swap_draft(next)
  @past.push(Step { draft: left, visited: @visited, cursor_before: @cursor, cursor_after })
  @future.clear()
  @cursor = cursor_after
  @cursor.fit(@draft)
}

// For an edit that renumbers nothing.
fn Editor.change(edit self, take next: Draft) {
  claim @draft == next

  @change_with_cursor(next, @cursor)
}

// For an edit that adds or deletes threads at this one, and so renumbers those after it.
fn Editor.change_threads(edit self, side: Side, at: Size, take next: Draft) {
  shift = Shift { side, at, added: next.threads(side).size - @draft.threads(side).size }
  @change(next)
  if @visited is some(float) { @visited = float.shifted(shift) }
}

fn is_same_size(one: Draft, other: Draft) -> Bool {
  one.ends.size == other.ends.size and one.picks.size == other.picks.size
}

// Brings back a step's draft, and returns the step that leads the other way.
fn Editor.restore(edit self, step: Step, cursor: Cursor) -> Step {
  back = Step { ..step, draft: @swap_draft(step.draft.value), visited: @visited }
  if not is_same_size(@draft, back.draft.value) { @visited = step.visited }
  @anchor = none
  @cursor = cursor
  @cursor.fit(@draft)
  back
}

pub fn Editor.undo(edit self) {
  claim fails == (old self).undoable().is_empty()
  claim if succeeds {
    @undoable() + [@draft] == (old self).undoable()
      and @redoable() == (old self).redoable() + [old @draft]
      and @future.last()?.visited == old @visited
      and @visited
        == if is_same_size(@draft, old @draft) { old @visited } else { (old @past).last()?.visited }
  }

  step = @past.pop() else fail Refusal.nothing_to_undo
  back = @restore(step, step.cursor_before)
  @future.push(back)
}

pub fn Editor.redo(edit self) {
  claim fails == (old self).redoable().is_empty()
  claim if succeeds {
    @redoable() + [@draft] == (old self).redoable()
      and @undoable() == (old self).undoable() + [old @draft]
      and @visited
        == if is_same_size(@draft, old @draft) {
          old @visited
        } else {
          (old @future).last()?.visited
        }
  }

  step = @future.pop() else fail Refusal.nothing_to_redo
  back = @restore(step, step.cursor_after)
  @past.push(back)
}
