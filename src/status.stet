// The words above and below the draft.
import ./app { App }
import ./draft { Draft }
import ./editor { Editor }
import ./floats { Float, Survey, is_within_limit }
import ./grids { slot_axis, thread_axis }

pub fn title(app: App) -> Text { "{app.file?.name else "Untitled"}" }

pub fn unsaved_mark(app: App) -> Str {
  if app.is_modified() { " *" } else { "" }
}

// Gives the size of the draft and the loom, and says how the cloth is drawn.
pub fn summary(app: App) -> Text {
  draft = app.editor.draft
  threads =
    "{draft.ends.size.with_noun("end", "ends")} × {draft.picks.size.with_noun("pick", "picks")}"
  loom =
    "{draft.shafts.with_noun("shaft", "shafts")}, {draft.treadles.with_noun("treadle", "treadles")}"
  "{threads}, {loom} · {app.look.face.name}{if app.look.shows_yarns { "" } else { ", weave only" }}"
}

// Says which square the cursor is on.
pub fn place(editor: Editor) -> Text {
  (draft, cursor) = (editor.draft, editor.cursor)
  (across, down) = (cursor.grid.across, cursor.grid.down)
  side = cursor.grid.side else {
    column = "{across.name} {cursor.at(across) + 1}"
    return "{cursor.grid.title}: {column}, {down.name} {cursor.at(down) + 1}"
  }

  if editor.selection() is some(selection) {
    threads = "{side.thread_noun}s {selection.start + 1} to {selection.stop}"
    return "{cursor.grid.title}: {threads} selected"
  }

  (thread, count) = (cursor.at(thread_axis(side)), draft.threads(side).size)
  which = if thread < count { "{thread + 1} of {count}" } else { "{thread + 1} (new)" }
  slot = cursor.at(slot_axis(side)) + 1
  "{cursor.grid.title}: {side.thread_noun} {which}, {side.slot_noun} {slot}"
}

// Returns the numbers of the treadles to list, which are those of the cursor's pick in the
// treadling.
pub fn pressed_treadles(editor: Editor) -> List<Text> {
  if editor.cursor.grid is not :treadling or editor.selection() is not none { return [] }
  pick = editor.draft.picks.get(editor.cursor.pick) else return []
  pick.slots.map(treadle => "{treadle + 1}")
}

// Describes the current float, or else counts those over the limit. Returns none if there aren't
// any.
pub fn warning(survey: Survey, current: Float?) -> Text? {
  // The weaver is told that no float is too long only if that's so, and then always.
  spec is_sound = is_within_limit(survey.draft, :warp) and is_within_limit(survey.draft, :weft)
  claim (result is none) == (is_sound and current is none)

  if current is some(float) {
    return "{survey.rank(float) + 1}/{survey.total()}: {describe(float, survey.draft)}"
  }

  (warp, weft) = (survey.count(:warp), survey.count(:weft))
  if warp + weft == 0 { return none }
  floats = (warp + weft).with_noun("float", "floats")
  "{floats} longer than {survey.draft.max_float}: {warp} warp, {weft} weft"
}

fn describe(float: Float, draft: Draft) -> Text {
  which = "{float.side.thread_noun} {float.thread + 1}"
  length =
    float.run.length else return "{which} lies on the {float.face().name}, and never interlaces"
  crossed = float.side.other()
  (count, stop) = (draft.threads(crossed).size, float.run.start + length)
  span = "{float.run.start + 1} to {(stop - 1) % count + 1}{if stop > count { ", across the join" } else { "" }}"
  "{which} floats on the {float.face().name} for {length} {crossed.thread_noun}s, {span}"
}
