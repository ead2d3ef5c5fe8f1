part of editor

// However far the weaver goes back, they get the draft that they had then, and can come forward
// again.
pub fn goes_back_and_forth(take editor: Editor, steps: Size) -> ProofOnly<Bool> {
  require steps <= editor.past.size
  claim succeeds and result

  spec history = editor.undoable() + [editor.draft]
  spec undone = editor.redoable()
  for done in 0..steps {
    invariant is_back_by(editor, done, history, undone)

    editor.undo()
  }

  spec is_undone = editor.draft == history[history.size - 1 - steps]
  for done in 0..steps {
    invariant is_back_by(editor, steps - done, history, undone)

    editor.redo()
  }

  proof_only(is_undone and editor.undoable() + [editor.draft] == history)
}

spec fn is_back_by(editor: Editor, steps: Int, history: [Draft], undone: [Draft]) -> Bool {
  0 <= steps < history.size
    and editor.undoable() + [editor.draft] == history[..history.size - steps]
    and editor.redoable() == undone + history[history.size - steps..].reversed()
}
