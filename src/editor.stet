// A draft that's being edited, and what the weaver can do to it. This module knows nothing about
// the screen or about files.
import ./cursor { Cursor }
import ./draft {
  Draft, Loss, Positive, Side, Slots, Thread, Unused, keeps_work, sets_only_slots, toggles_only_tie,
  differs_only_in, renumbered, with_slot, without_slot,
}
import ./floats { Float, Shift, Survey, Way, is_within_limit }
import ./grids { slot_axis, thread_axis }
import ./selection { Selection }
import ./yarn as yarns { Yarn }

part editor/jumps, editor/loom, editor/undo, proofs/editor

// Why a key did nothing.
pub table Refusal   | message: Str {
  not_in_cloth      | "The cloth follows the other three grids. Tab goes to them."
  needs_threads     | "That works in the threading or the treadling. Tab goes to them."
  needs_treadling   | "That works in the treadling. Tab goes to it."
  no_such_slot      | "The loom doesn't have that shaft or treadle."
  no_thread_here    | "There's no thread here yet. Space or a digit adds one."
  too_short_to_turn | "Select two threads or more first: press v, and move."
  too_many_threads  | "That would make more than 100,000 ends or picks."
  last_thread       | "A draft needs at least one end and one pick."
  lowest_limit      | "The limit can't be below 1, which is plain weave."
  highest_limit     | "The limit can't go any higher."
  no_floats         | "No float is over the limit."
  last_slot         | "A loom needs at least one shaft and one treadle."
  nothing_to_drop   | "There's nothing to drop."
  nothing_to_undo   | "There's nothing to undo."
  nothing_to_redo   | "There's nothing to redo."
}

pub type Editor {
  pub readonly draft: Draft,
  // The draft's floats, which take too long to find afresh at every key.
  pub readonly survey: Frozen<Survey>,
  pub readonly cursor: Cursor = Cursor {},
  // The yarn that the weaver colors threads with.
  pub readonly yarn: Yarn = yarns.madder,
  // The thread where the selection began. It reaches from there to the cursor.
  anchor: Size? = none,
  // The float that the weaver last jumped to, which may have been mended since.
  visited: Float? = none,
  past: List<Version> = [],
  future: List<Version> = [],
}
  // The warnings are always those of the draft as it is now.
  claim @survey.draft.value == @draft

  // A command that changes the draft is one step to undo, on top of all the earlier ones. One that
  // doesn't leaves both undo and redo alone.
  claim every pub method except [undo, redo] {
    if @draft == old @draft {
      @undoable() == (old self).undoable() and @redoable() == (old self).redoable()
    } else {
      @undoable() == (old self).undoable() + [old @draft] and @redoable().is_empty()
    }
  }

  // Moving, selecting, jumping and choosing a yarn leave the draft alone. Each of the other
  // commands claims just what it does to it.
  claim every pub method except [
    toggle,
    toggle_treadle,
    type_slot,
    repeat,
    mirror,
    flip,
    delete,
    insert,
    color,
    adjust_max_float,
    add_slot,
    remove_slot,
    drop_unused,
    undo,
    redo,
  ] { @draft == old @draft }

  // A key that's held down can't multiply the draft until the editor freezes. Past this size, a
  // command adds one thread at most.
  claim every pub method except [undo, redo] {
    every side: Side {
      @draft.threads(side).size <= max((old @draft).threads(side).size + 1, 100_000)
    }
  }

  // A command that's refused changes nothing.
  claim every pub method {
    if fails { identical(self, old self) }
  }

  // The cursor and the selection never leave the draft. A private helper may see them outside it.
  claim every pub method {
    if (old self).is_inside() { @is_inside() }
  }

  // Only these commands renumber threads, and each claims what that does to the weaver's place
  // among the floats.
  claim every pub method except [repeat, mirror, delete, insert, undo, redo] {
    every side: Side {
      (had, has) = ((old @draft).threads(side), @draft.threads(side))
      has.size == had.size or has[..has.size - 1] == had
    }
  }

  // No other edit changes that place, so mending a float doesn't lose it.
  claim every pub method except [jump, deselect, repeat, mirror, delete, insert, undo, redo] {
    @visited == old @visited
  }

  // Undo can bring it back, along with the draft whose numbers it uses.
  claim every pub method except [undo] {
    if @draft != old @draft { @past.last()?.visited == old @visited }
  }

// The place after the last thread counts as inside, in the grid where a thread can be added there.
pub spec fn Editor.is_inside(self) -> Bool {
  @cursor.shaft < @draft.shafts
    and @cursor.treadle < @draft.treadles
    and @cursor.end < @draft.ends.size + Int(@cursor.grid is :threading)
    and @cursor.pick < @draft.picks.size + Int(@cursor.grid is :treadling)
    and if @anchor is some(anchor) {
      @square() is some((side, _, _)) and anchor < @draft.threads(side).size
    } else {
      true
    }
}

pub fn Editor.new(take draft: Draft) -> Editor {
  claim result.draft == draft and result.undoable().is_empty() and result.redoable().is_empty()
  claim result.is_inside()

  Editor { draft, survey: Frozen.of(Survey.of(draft)) }
}

pub fn Editor.move(edit self, right: Int, down: Int) { @cursor.move(right, down, @draft) }

pub fn Editor.go_to_edge(edit self, is_last: Bool) { @cursor.go_to_edge(is_last, @draft) }

pub fn Editor.switch_grid(edit self, steps: Int) {
  @anchor = none
  @cursor.switch_grid(steps, @draft)
}

// The side, thread and slot of the cursor's square, if it's in the threading or the treadling. This
// doesn't use the tables in grids.stet, so that the claims check those too.
pub spec fn Editor.square(self) -> (Side, Size, Size)? {
  match @cursor.grid {
    :threading => (Side.warp, @cursor.end, @cursor.shaft)
    :treadling => (Side.weft, @cursor.pick, @cursor.treadle)
    :tie_up | :cloth => none
  }
}

// Returns the side whose threads the cursor is among.
fn Editor.side(self) -> Side { @cursor.grid.side else fail Refusal.needs_threads }

// The place after the last thread has no slots yet.
fn Editor.slots_of(self, side: Side, thread: Size) -> Slots {
  claim if thread < @draft.threads(side).size {
    result == @draft.threads(side)[thread].slots
  } else {
    result.is_empty()
  }

  if @draft.threads(side).get(thread) is some(found) { found.slots } else { [] }
}

// Fills or clears the square under the cursor. Filling one clears the thread's others.
pub fn Editor.toggle(edit self) {
  claim fails == (old @cursor.grid is :cloth)
  claim if old @cursor.grid is :tie_up {
    toggles_only_tie(old @draft, @draft, old @cursor.treadle, old @cursor.shaft)
  }

  claim if (old self).square() is some((side, thread, slot)) {
    had = (old self).slots_of(side, thread)
    sets_only_slots(
      old @draft,
      @draft,
      side,
      thread,
      if had.has(slot) { had.filter(other => other != slot) } else { [slot] },
    )
  }

  if @cursor.grid is :tie_up {
    return @change(@draft.with_tie_toggled(@cursor.treadle, @cursor.shaft))
  }

  side = @cursor.grid.side else fail Refusal.not_in_cloth
  (thread, slot) = (@cursor.at(thread_axis(side)), @cursor.at(slot_axis(side)))
  slots = @slots_of(side, thread)
  @change(
    @draft.with_slots(
      side,
      thread,
      if slots.has(slot) { without_slot(slots, slot) } else { [slot] },
    )
  )
}

// Presses or releases the treadle under the cursor, and leaves the pick's others as they are.
pub fn Editor.toggle_treadle(edit self) {
  claim succeeds == (old @cursor.grid is :treadling)
  claim if succeeds {
    pick = old @cursor.pick
    (had, has) = ((old self).slots_of(:weft, pick), @slots_of(:weft, pick))
    sets_only_slots(old @draft, @draft, :weft, pick, has) and every treadle: Size {
      (has.has(treadle) != had.has(treadle)) == (treadle == old @cursor.treadle)
    }
  }

  if @cursor.grid is not :treadling { fail Refusal.needs_treadling }
  (had, treadle) = (@slots_of(:weft, @cursor.pick), @cursor.treadle)
  pressed = if had.has(treadle) { without_slot(had, treadle) } else { with_slot(had, treadle) }
  @change(@draft.with_slots(:weft, @cursor.pick, pressed))
}

// Puts the cursor's thread on this shaft or treadle alone, and goes on to the next thread.
pub fn Editor.type_slot(edit self, slot: Size) {
  claim if (old self).square() is some((side, thread, _)) and slot < (old @draft).slot_count(side) {
    succeeds and sets_only_slots(old @draft, @draft, side, thread, [slot])
  } else {
    fails
  }

  side = @side()
  if slot >= @draft.slot_count(side) { fail Refusal.no_such_slot }
  thread = @cursor.at(thread_axis(side))
  @change(@draft.with_slots(side, thread, [slot]))
  @anchor = none
  @cursor.go_to(slot_axis(side), slot, @draft)
  @go_to_thread(side, thread + 1)
}

pub fn Editor.selection(self) -> Selection? {
  claim (result is none) == (@anchor is none or @square() is none)

  // It has the threads from the anchor to the cursor, in either direction, and no others.
  claim if result is some(selected)
      and @anchor is some(anchor)
      and @square() is some((side, here, _)) {
    selected.side == side and every thread in 0..@draft.threads(side).size {
      if anchor < @draft.threads(side).size {
        (selected.start <= thread < selected.stop)
          == (anchor <= thread <= here or here <= thread <= anchor)
      }
    }
  }

  side = try @cursor.grid.side
  anchor = try @anchor
  here = min(@cursor.at(thread_axis(side)), @draft.threads(side).size - 1)
  Selection { side, start: min(anchor, here), stop: max(anchor, here) + 1 }
}

// The threads that a command works on: the selection, or else the one under the cursor.
pub spec fn Editor.chosen(self) -> Selection? {
  if @selection() is some(selection) { return selection }
  (side, thread, _) = try @square()
  if thread == @draft.threads(side).size { return none }
  Selection { side, start: thread, stop: thread + 1 }
}

fn Editor.target(self) -> Selection {
  claim if succeeds { @chosen() == result } else { @chosen() is none }

  if @selection() is some(selection) { return selection }
  side = @side()
  here = @cursor.at(thread_axis(side))
  if here == @draft.threads(side).size { fail Refusal.no_thread_here }
  Selection { side, start: here, stop: here + 1 }
}

pub fn Editor.deselect(edit self) {
  @anchor = none
  @visited = none
}

pub fn Editor.toggle_selecting(edit self) {
  @anchor = if @anchor is none { @target().start } else { none }
}

pub fn Editor.select_all(edit self) {
  side = @side()
  @anchor = 0
  @go_to_thread(side, @draft.threads(side).size - 1)
}

fn Editor.go_to_thread(edit self, side: Side, thread: Size) {
  @cursor.go_to(thread_axis(side), thread, @draft)
}

// Far more than any loom holds, and few enough that the editor still keeps up with the keys.
const max_threads = 100_000

// Whether this many copies of threads can be added to a side.
fn Editor.has_room(self, side: Side, copies: Int) -> Bool {
  claim result == (@draft.threads(side).size + copies <= 100_000)

  copies <= max_threads - @draft.threads(side).size
}

// The selection moves to the copy, so that each press adds one more.
pub fn Editor.repeat(edit self) {
  claim if (old self).chosen() is some(chosen)
      and (old self).has_room(chosen.side, chosen.stop - chosen.start) {
    succeeds
      and @draft == chosen.repeated(old @draft)
      and @has_kept_place(old self, chosen.side, chosen.stop)
  } else {
    fails
  }

  target = @target()
  if not @has_room(target.side, target.size()) { fail Refusal.too_many_threads }
  @change_threads(target.side, target.stop, target.repeated(@draft))
  if @anchor is not none { @anchor = target.stop }
  @go_to_thread(target.side, target.stop + target.size() - 1)
}

// Afterward both halves are selected, ready to be repeated.
pub fn Editor.mirror(edit self) {
  claim if (old self).chosen() is some(chosen)
      and chosen.stop - chosen.start >= 2
      and (old self).has_room(chosen.side, chosen.stop - chosen.start - 1) {
    succeeds
      and @draft == chosen.mirrored(old @draft)
      and @has_kept_place(old self, chosen.side, chosen.stop)
  } else {
    fails
  }

  target = @target()
  if target.size() < 2 { fail Refusal.too_short_to_turn }
  if not @has_room(target.side, target.size() - 1) { fail Refusal.too_many_threads }
  @change_threads(target.side, target.stop, target.mirrored(@draft))
  @anchor = target.start
  @go_to_thread(target.side, target.stop + target.size() - 2)
}

pub fn Editor.flip(edit self) {
  claim if (old self).chosen() is some(chosen) and chosen.stop - chosen.start >= 2 {
    succeeds and @draft == chosen.flipped(old @draft)
  } else {
    fails
  }

  target = @target()
  if target.size() < 2 { fail Refusal.too_short_to_turn }
  @change(target.flipped(@draft))
}

pub fn Editor.delete(edit self) {
  claim if (old self).chosen() is some(chosen) and chosen.deleted(old @draft) is some(left) {
    succeeds and @draft == left and @has_kept_place(old self, chosen.side, chosen.start)
  } else {
    fails
  }

  target = @target()
  @change_threads(target.side, target.start, target.deleted(@draft) else fail Refusal.last_thread)
  @anchor = none
  @go_to_thread(target.side, min(target.start, @draft.threads(target.side).size - 1))
}

// Adds a thread with no shaft or treadle at the cursor, in the yarn of the one that it pushes
// along.
pub fn Editor.insert(edit self) {
  claim if (old self).square() is some((side, thread, _)) {
    had = (old @draft).threads(side)
    succeeds
      and differs_only_in(side, old @draft, @draft)
      and @draft.threads(side).without(thread) == had
      and @draft.threads(side)[thread] == Thread([], (had.get(thread) else had[had.size - 1]).yarn)
      and @has_kept_place(old self, side, thread)
  } else {
    fails
  }

  side = @side()
  here = @cursor.at(thread_axis(side))
  yarn = @draft.threads(side)[min(here, @draft.threads(side).size - 1)].yarn
  @change_threads(side, here, @draft.spliced(side, here, here, [Thread([], yarn)]))
  @anchor = none
}

// With no selection, the cursor goes on to the next thread, so that each press widens a stripe.
pub fn Editor.color(edit self) {
  claim if (old self).chosen() is some(chosen) {
    succeeds and @draft == chosen.colored(old @draft, old @yarn)
  } else {
    fails
  }

  target = @target()
  @change(target.colored(@draft, @yarn))
  if @anchor is none { @go_to_thread(target.side, target.stop) }
}

pub fn Editor.choose_yarn(edit self, yarn: Yarn) { @yarn = yarn }

pub fn Editor.pick_up_yarn(edit self) {
  side = @side()
  thread = @draft.threads(side).get(@cursor.at(thread_axis(side))) else fail Refusal.no_thread_here
  @yarn = thread.yarn
}

// Returns the yarns to choose from, which are the stock and any others in the draft or in hand,
// and which of them is in hand.
pub fn Editor.shelf(self) -> (List<Yarn>, Size) {
  var others = Set.of([@yarn])
  for side in Side.all {
    for thread in @draft.threads(side) { others.add(thread.yarn) }
  }

  stock = yarns.stock.map(((_, yarn)) => yarn)
  shelf = stock + others.keys().filter(yarn => not stock.has(yarn)).sorted_by(yarn => yarn.name())
  (shelf, shelf.find(@yarn) else panic("the yarn in hand is on the shelf"))
}

pub fn Editor.switch_yarn(edit self, steps: Int) {
  (shelf, current) = @shelf()
  @yarn = shelf[(current + steps).floor_mod(shelf.size)]
}
