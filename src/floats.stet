// The floats of a whole draft that are over its limit.
//
// All the ends on one shaft interlace alike, and so do all the picks of one treadle. So the floats
// are found once for each shaft and treadle, and a survey never visits the whole cloth.
import ./draft { Draft, Face, Side }
import ./runs { Run, has_long_stretch, is_empty_just_if_short, long_runs }

part proofs/floats

pub data Float { side: Side, thread: Size, run: Run }

// A warp float lies on the face where the warp is up, and a weft float where it's down.
pub fn Float.face(self) -> Face {
  claim (result is :face) == if @side is :warp { @run.is_warp_up } else { not @run.is_warp_up }

  if @run.is_warp_up == (@side is :warp) { :face } else { :back }
}

// Says whether the warp is up at each crossing of one thread of the cloth.
pub spec fn thread_line(draft: Draft, side: Side, thread: Size) -> [Bool] {
  match side {
    :warp => range_list(0, draft.picks.size).map(pick => draft.is_warp_up(thread, pick))
    :weft => range_list(0, draft.ends.size).map(end => draft.is_warp_up(end, thread))
  }
}

// Returns the same for any thread in this slot. The slot after the last stands for having none.
fn slot_line(draft: Draft, side: Side, slot: Size) -> List<Bool> {
  claim result.size == draft.threads(side.other()).size

  own: Size? = if slot < draft.slot_count(side) { slot } else { none }
  match side {
    :warp => draft.picks.map(pick => draft.lifts(pick.slot, own))
    :weft => draft.ends.map(end => draft.lifts(own, end.slot))
  }
}

fn slot_runs(draft: Draft, side: Side, slot: Size) -> List<Run> {
  long_runs(slot_line(draft, side, slot), draft.max_float)
}

pub type Survey {
  pub readonly draft: read Draft,
  by_shaft: List<List<Run>>,
  by_treadle: List<List<Run>>,
}
  claim @by_shaft.size == @draft.shafts + 1 and @by_treadle.size == @draft.treadles + 1
  claim every shaft, runs in @by_shaft { runs == slot_runs(@draft, :warp, shaft) }
  claim every treadle, runs in @by_treadle { runs == slot_runs(@draft, :weft, treadle) }

pub fn Survey.of(draft: Draft) -> Survey {
  claim result.draft == draft

  Survey {
    draft,
    by_shaft: List.filled_by(draft.shafts + 1, shaft => slot_runs(draft, :warp, shaft)),
    by_treadle: List.filled_by(draft.treadles + 1, treadle => slot_runs(draft, :weft, treadle)),
  }
}

// Returns the overlong floats of one end or pick.
pub fn Survey.runs(self, side: Side, thread: Size) -> [Run] {
  require thread < @draft.threads(side).size
  claim result == long_runs(thread_line(@draft, side, thread), @draft.max_float)

  slot = @draft.threads(side)[thread].slot else @draft.slot_count(side)
  prove slot_line(@draft, side, slot) == thread_line(@draft, side, thread)
  if side is :warp { @by_shaft[slot] } else { @by_treadle[slot] }
}

// Returns the overlong float that this thread is part of, where it crosses that one.
pub fn Survey.float_at(self, side: Side, thread: Size, crossing: Size) -> Float? {
  require thread < @draft.threads(side).size, crossing < @draft.threads(side.other()).size
  claim (result is not none)
    == any run in @runs(side, thread) { run.covers(crossing, @draft.threads(side.other()).size) }
  claim if result is some(float) {
    float.side == side
      and float.thread == thread
      and @runs(side, thread).has(float.run)
      and float.run.covers(crossing, @draft.threads(side.other()).size)
  }

  size = @draft.threads(side.other()).size
  run = try @runs(side, thread).first_where(run => run.covers(crossing, size))
  Float { side, thread, run }
}

// Counts the overlong floats of the threads before this one.
fn Survey.count_before(self, side: Side, thread: Size) -> Size {
  require thread <= @draft.threads(side).size
  claim result == range_list(0, thread).sum(earlier => @runs(side, earlier).size)

  var count = 0
  for earlier in 0..thread { count += @runs(side, earlier).size }
  count
}

// Whether every thread of this side interlaces in time, wherever you start along it in cloth that
// repeats for ever. This speaks only of the cloth, and not of how floats are found or counted.
pub spec fn is_within_limit(draft: Draft, side: Side) -> Bool {
  every thread in 0..draft.threads(side).size {
    not has_long_stretch(thread_line(draft, side, thread), draft.max_float)
  }
}

// Counts a side's overlong floats in one repeat.
pub fn Survey.count(self, side: Side) -> Size {
  claim result == range_list(0, @draft.threads(side).size).sum(thread => @runs(side, thread).size)
  claim (result == 0) == is_within_limit(@draft, side) by { has_runs_just_if_too_long(self, side) }

  @count_before(side, @draft.threads(side).size)
}

pub fn Survey.total(self) -> Size {
  claim (result == 0) == (is_within_limit(@draft, :warp) and is_within_limit(@draft, :weft))

  @count(:warp) + @count(:weft)
}

pub fn Survey.has(self, float: Float) -> Bool {
  float.thread < @draft.threads(float.side).size and @runs(float.side, float.thread).has(float.run)
}

// Floats are in order of side, thread and start. This counts those that come before the place of
// this one, which needn't be in the draft any longer.
pub fn Survey.rank(self, float: Float) -> Size {
  earlier = if float.side is :weft { @count(:warp) } else { 0 }
  if float.thread >= @draft.threads(float.side).size { return earlier + @count(float.side) }
  on_thread = @runs(float.side, float.thread).count(run => run.start < float.run.start)
  earlier + @count_before(float.side, float.thread) + on_thread
}

fn Survey.float_of_rank(self, rank: Size) -> Float {
  claim @has(result)

  var left = rank
  for side in Side.all {
    for thread in 0..@draft.threads(side).size {
      runs = @runs(side, thread)
      if left < runs.size { return Float { side, thread, run: runs[left] } }
      left -= runs.size
    }
  }

  panic("the rank is below the total")
}

pub type Way = forward | backward

// Returns the float that's next to this one, going round after the last. With none to start from,
// that's the first or the last. Returns none if there are no floats.
pub fn Survey.neighbor(self, from: Float?, way: Way) -> Float? {
  claim if result is some(float) { @has(float) } else { @total() == 0 }

  total = @total()
  if total == 0 { return none }
  rank = if from is some(float) { @rank(float) } else { 0 }

  // If that float has been mended, the one after it has taken its rank.
  step = match way {
    :forward => if from is some(float) and @has(float) { 1 } else { 0 }
    :backward => -1
  }

  @float_of_rank((rank + step).floor_mod(total))
}
