// Repeating, mirroring, flipping, deleting, inserting and coloring whole threads.
part of editor

// Far more than any loom holds, and few enough that the editor still keeps up with the keys.
const max_threads = 100_000

// Whether this many copies of threads can be added to a side.
fn Editor.has_room(self, side: Side, copies: Int) -> Bool {
  claim result == (@draft.threads(side).size + copies <= 100_000)

  copies <= max_threads - @draft.threads(side).size
}

// The selection moves to the copy, so that each press adds one more.
pub fn Editor.repeat(edit self) {
  claim if (old self).chosen() is some(chosen)
      and (old self).has_room(chosen.side, chosen.stop - chosen.start) {
    succeeds
      and @draft == chosen.repeated(old @draft)
      and @has_kept_place(old self, chosen.side, chosen.stop)
  } else {
    fails
  }

  target = @target()
  if not @has_room(target.side, target.size()) { fail Refusal.too_many_threads }
  @change_threads(target.side, target.stop, target.repeated(@draft))
  if @anchor is not none { @anchor = target.stop }
  @go_to_thread(target.side, target.stop + target.size() - 1)
}

// Afterward both halves are selected, ready to be repeated.
pub fn Editor.mirror(edit self) {
  claim if (old self).chosen() is some(chosen)
      and chosen.stop - chosen.start >= 2
      and (old self).has_room(chosen.side, chosen.stop - chosen.start - 1) {
    succeeds
      and @draft == chosen.mirrored(old @draft)
      and @has_kept_place(old self, chosen.side, chosen.stop)
  } else {
    fails
  }

  target = @target()
  if target.size() < 2 { fail Refusal.too_short_to_turn }
  if not @has_room(target.side, target.size() - 1) { fail Refusal.too_many_threads }
  @change_threads(target.side, target.stop, target.mirrored(@draft))
  @anchor = target.start
  @go_to_thread(target.side, target.stop + target.size() - 2)
}

pub fn Editor.flip(edit self) {
  claim if (old self).chosen() is some(chosen) and chosen.stop - chosen.start >= 2 {
    succeeds and @draft == chosen.flipped(old @draft)
  } else {
    fails
  }

  target = @target()
  if target.size() < 2 { fail Refusal.too_short_to_turn }
  @change(target.flipped(@draft))
}

pub fn Editor.delete(edit self) {
  claim if (old self).chosen() is some(chosen) and chosen.deleted(old @draft) is some(left) {
    succeeds and @draft == left and @has_kept_place(old self, chosen.side, chosen.start)
  } else {
    fails
  }

  target = @target()
  @change_threads(target.side, target.start, target.deleted(@draft) else fail Refusal.last_thread)
  @anchor = none
  @go_to_thread(target.side, min(target.start, @draft.threads(target.side).size - 1))
}

// Adds a thread with no shaft or treadle at the cursor, in the yarn of the one that it pushes
// along.
pub fn Editor.insert(edit self) {
  claim if (old self).square() is some((side, thread, _)) {
    had = (old @draft).threads(side)
    succeeds
      and differs_only_in(side, old @draft, @draft)
      and @draft.threads(side).without(thread) == had
      and @draft.threads(side)[thread] == Thread([], (had.get(thread) else had[had.size - 1]).yarn)
      and @has_kept_place(old self, side, thread)
  } else {
    fails
  }

  side = @side()
  here = @cursor.at(thread_axis(side))
  yarn = @draft.threads(side)[min(here, @draft.threads(side).size - 1)].yarn
  @change_threads(side, here, @draft.spliced(side, here, here, [Thread([], yarn)]))
  @anchor = none
}

// With no selection, the cursor goes on to the next thread, so that each press widens a stripe.
pub fn Editor.color(edit self) {
  claim if (old self).chosen() is some(chosen) {
    succeeds and @draft == chosen.colored(old @draft, old @yarn)
  } else {
    fails
  }

  target = @target()
  @change(target.colored(@draft, @yarn))
  if @anchor is none { @go_to_thread(target.side, target.stop) }
}
