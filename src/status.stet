// The words above and below the draft.
import ./editor { Editor }
import ./grids { slot_axis, thread_axis }

// Says which square the cursor is on.
pub fn place(editor: Editor) -> Text {
  (draft, cursor) = (editor.draft, editor.cursor)
  (across, down) = (cursor.grid.across, cursor.grid.down)
  side = cursor.grid.side else {
    column = "{across.name} {cursor.at(across) + 1}"
    return "{cursor.grid.title}: {column}, {down.name} {cursor.at(down) + 1}"
  }

  if editor.selection() is some(selection) {
    threads = "{side.thread_noun}s {selection.start + 1} to {selection.stop}"
    return "{cursor.grid.title}: {threads} selected"
  }

  (thread, count) = (cursor.at(thread_axis(side)), draft.threads(side).size)
  which = if thread < count { "{thread + 1} of {count}" } else { "{thread + 1} (new)" }
  slot = cursor.at(slot_axis(side)) + 1
  "{cursor.grid.title}: {side.thread_noun} {which}, {side.slot_noun} {slot}"
}
