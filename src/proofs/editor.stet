part of editor

// Undo brings back exactly the draft from before a change, and redo the one from after it.
pub fn is_undone_and_redone(take editor: Editor, next: Draft) -> Bool {
  claim succeeds and result

  before = editor.draft
  if next == before { return true }
  editor.change(next)
  editor.undo()
  is_undone = editor.draft == before
  editor.redo()
  is_undone and editor.draft == next
}
