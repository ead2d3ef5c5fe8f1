// The floats of a whole draft that are over its limit.
//
// All the ends on one shaft interlace alike, and so do all the picks on one set of treadles. So the
// floats are found once for each such kind of thread.
import ./cloth { Cloth, thread_line }
import ./draft { Draft, Face, Side }
import ./runs { Run, count_long_runs, has_long_stretch, is_empty_just_if_short, long_runs }

part proofs/floats

pub data Float { side: Side, thread: Size, run: Run }

// A warp float lies on the face where the warp is up, and a weft float where it's down.
pub fn Float.face(self) -> Face {
  claim (result is :face) == if @side is :warp { @run.is_warp_up } else { not @run.is_warp_up }

  if @run.is_warp_up == (@side is :warp) { :face } else { :back }
}

// Ends come before picks. Then floats are in order of thread, and then of where they start on it.
pub spec fn Float.precedes(self, other: Float) -> Bool {
  if @side != other.side { return @side is :warp }
  if @thread != other.thread { @thread < other.thread } else { @run.start < other.run.start }
}

fn find_runs(cloth: Cloth, side: Side, thread: Size) -> Frozen<List<Run>> {
  require thread < cloth.draft.threads(side).size
  claim result.value == runs_of(cloth.draft.value, side, thread)

  Frozen.of(long_runs(cloth.line(side, thread), cloth.draft.max_float))
}

spec fn runs_of(draft: Draft, side: Side, thread: Size) -> [Run] {
  long_runs(thread_line(draft, side, thread), draft.max_float)
}

// The overlong floats of one kind of thread. Picks on several treadles may all differ, and have
// more floats between them than would fit in memory. So theirs are counted, and found again when
// needed.
data Found { count: Size, runs: Frozen<List<Run>>? }

spec fn Found.is_of(self, runs: [Run]) -> Bool {
  @count == runs.size and if @runs is some(kept) { kept.value == runs } else { true }
}

spec fn is_surveyed(cloth: Cloth, side: Side, found: [Found]) -> Bool {
  found.size == cloth.firsts(side).size and every kind, thread in cloth.firsts(side) {
    thread < cloth.draft.threads(side).size
      and found[kind].is_of(runs_of(cloth.draft.value, side, thread))
  }
}

fn survey_thread(cloth: Cloth, side: Side, thread: Size) -> Found {
  require thread < cloth.draft.threads(side).size
  claim result.is_of(runs_of(cloth.draft.value, side, thread))

  if cloth.draft.threads(side)[thread].slots.size > 1 {
    return Found {
      count: count_long_runs(cloth.line(side, thread), cloth.draft.max_float),
      runs: none,
    }
  }

  runs = find_runs(cloth, side, thread)
  Found { count: runs.size, runs }
}

fn survey_side(cloth: Cloth, side: Side) -> List<Found> {
  claim is_surveyed(cloth, side, result)

  cloth.firsts(side).map(thread => survey_thread(cloth, side, thread))
}

pub type Survey {
  pub readonly draft: Frozen<Draft>,
  cloth: Cloth,
  warp: List<Found>,
  weft: List<Found>,
}
  claim @cloth.draft.value == @draft.value
  claim is_surveyed(@cloth, :warp, @warp) and is_surveyed(@cloth, :weft, @weft)

pub fn Survey.of(take draft: Draft) -> Survey {
  claim result.draft.value == draft

  cloth = Cloth.of(Frozen.of(draft))
  (warp, weft) = (survey_side(cloth, :warp), survey_side(cloth, :weft))
  Survey { draft: cloth.draft, cloth, warp, weft }
}

fn Survey.found(self, side: Side, thread: Size) -> read Found {
  require thread < @draft.threads(side).size
  claim result.is_of(runs_of(@draft.value, side, thread))

  kind = @cloth.kind(side, thread)
  if side is :warp { @warp[kind] } else { @weft[kind] }
}

// Returns the overlong floats of one end or pick. For a pick on several treadles, that takes a walk
// along all of it.
pub fn Survey.runs(self, side: Side, thread: Size) -> Frozen<List<Run>> {
  require thread < @draft.threads(side).size
  claim result.value == long_runs(thread_line(@draft.value, side, thread), @draft.max_float)

  @found(side, thread).runs else find_runs(@cloth, side, thread)
}

// Returns the overlong float that this thread is part of, where it crosses that one.
pub fn Survey.float_at(self, side: Side, thread: Size, crossing: Size) -> Float? {
  require thread < @draft.threads(side).size, crossing < @draft.threads(side.other()).size
  claim (result is not none)
    == any run in @runs(side, thread) { run.covers(crossing, @draft.threads(side.other()).size) }
  claim if result is some(float) {
    float.side == side
      and float.thread == thread
      and @runs(side, thread).has(float.run)
      and float.run.covers(crossing, @draft.threads(side.other()).size)
  }

  size = @draft.threads(side.other()).size
  run = try @runs(side, thread).first_where(run => run.covers(crossing, size))
  Float { side, thread, run }
}

// Counts the overlong floats of the threads before this one.
fn Survey.count_before(self, side: Side, thread: Size) -> Size {
  require thread <= @draft.threads(side).size
  claim result == @floats_before(side, thread)

  var count = 0
  for earlier in 0..thread { count += @found(side, earlier).count }
  count
}

// Whether every thread of this side interlaces in time, wherever you start along it in cloth that
// repeats for ever. This speaks only of the cloth, and not of how floats are found or counted.
pub spec fn is_within_limit(draft: Draft, side: Side) -> Bool {
  every thread in 0..draft.threads(side).size {
    not has_long_stretch(thread_line(draft, side, thread), draft.max_float)
  }
}

// Counts a side's overlong floats in one repeat.
pub fn Survey.count(self, side: Side) -> Size {
  claim result == range_list(0, @draft.threads(side).size).sum(thread => @runs(side, thread).size)
  claim (result == 0) == is_within_limit(@draft, side) by { has_runs_just_if_too_long(self, side) }

  @count_before(side, @draft.threads(side).size)
}

pub fn Survey.total(self) -> Size {
  claim (result == 0) == (is_within_limit(@draft, :warp) and is_within_limit(@draft, :weft))
  claim result == @float_count()

  @count(:warp) + @count(:weft)
}

pub fn Survey.has(self, float: Float) -> Bool {
  claim result
    == (float.thread < @draft.threads(float.side).size
      and long_runs(thread_line(@draft, float.side, float.thread), @draft.max_float).has(float.run))

  float.thread < @draft.threads(float.side).size and @runs(float.side, float.thread).has(float.run)
}

// Counts the floats that precede this one, which needn't be in the draft any longer.
pub fn Survey.rank(self, float: Float) -> Size {
  claim result == @position(float)

  earlier = if float.side is :weft { @count(:warp) } else { 0 }
  if float.thread >= @draft.threads(float.side).size { return earlier + @count(float.side) }
  on_thread = @runs(float.side, float.thread).count(run => run.start < float.run.start)
  earlier + @count_before(float.side, float.thread) + on_thread
}

fn Survey.float_of_rank(self, rank: Size) -> Float {
  claim @has(result) and @position(result) == rank

  var left = rank
  for done, side in Side.all {
    invariant left == rank - Side.all[..done].sum(each => @floats_on(each))

    spec on_side = left
    for thread in 0..@draft.threads(side).size {
      invariant left == on_side - @floats_before(side, thread)

      count = @found(side, thread).count
      prove count == @floats_of(side, thread)
      if left < count {
        float = Float { side, thread, run: @runs(side, thread)[left] }
        proof is_at_its_position(self, float, left)
        return float
      }

      left -= count
    }
  }

  panic("the rank is below the total")
}

pub type Way = forward | backward

// Whether going this way meets the first float before the second.
pub spec fn Way.meets_first(self, first: Float, second: Float) -> Bool {
  if self is :forward { first.precedes(second) } else { second.precedes(first) }
}

// Whether a jump can reach this float without going round. Going forward, that includes one that
// has taken the place of a float that's been altered.
pub spec fn Way.is_ahead(self, from: Float?, float: Float) -> Bool {
  start = from else return true
  if self is :forward {
    float != start and not float.precedes(start)
  } else {
    float.precedes(start)
  }
}

// Threads of one side that are added before the one at `at`, or if `added` is negative, deleted
// from there on.
pub data Shift { side: Side, at: Size, added: Int }

// Whether the thread that had the first number is still there, and has the second.
pub spec fn Shift.renumbers(self, side: Side, before: Int, after: Int) -> Bool {
  if side != @side or before < @at { after == before } else { after == before + @added >= @at }
}

// Whether the weaver's place among the floats is as good after the shift as it was before. Each
// thread stays ahead of it or behind it, and on its own thread, so does each crossing.
pub spec fn Shift.keeps_place(self, before: Float, after: Float) -> Bool {
  every was: Float, now: Float {
    is_on_own_thread = was.side == before.side and was.thread == before.thread
    if now.side == was.side
        and now.run.length != 0
        and @renumbers(was.side, was.thread, now.thread)
        and (not is_on_own_thread or @renumbers(was.side.other(), was.run.start, now.run.start)) {
      (not before.precedes(was) or Way.forward.is_ahead(after, now))
        and (not was.precedes(before) or Way.backward.is_ahead(after, now))
    }
  }
}

// Returns the same place under its new numbers. If it was just where the shift is, what's left is a
// float of no length there, so that the next jump meets whatever has come to that spot.
pub fn Float.shifted(self, shift: Shift) -> Float {
  claim shift.keeps_place(self, result)

  first_moved = shift.at + max(-shift.added, 0)
  if shift.side == @side {
    if @thread < shift.at { return self }
    if @thread >= first_moved { return Float { ..self, thread: @thread + shift.added } }
    return Float { ..self, thread: shift.at, run: Run { ..@run, start: 0, length: 0 } }
  }

  if @run.start < shift.at { return self }
  if @run.start > shift.at and @run.start >= first_moved {
    return Float { ..self, run: Run { ..@run, start: @run.start + shift.added } }
  }

  Float { ..self, run: Run { ..@run, start: shift.at, length: 0 } }
}

// Whether this is the nearest float that's ahead, or if there's none ahead, the first of them all.
pub spec fn Survey.is_next(self, from: Float?, way: Way, float: Float) -> Bool {
  @has(float) and every other: Float {
    if @has(other) and other != float {
      if way.is_ahead(from, float) == way.is_ahead(from, other) {
        way.meets_first(float, other)
      } else {
        way.is_ahead(from, float)
      }
    }
  }
}

// Returns the float that's next to this one, going round after the last. With none to start from,
// that's the first or the last. Returns none if there are no floats.
pub fn Survey.neighbor(self, from: Float?, way: Way) -> Float? {
  claim if result is some(float) { @is_next(from, way, float) } by {
    if result is some(float) { next_position_is_next(self, from, way, float) }
  }

  claim if result is some(float) {
    @has(float) and @position(float) == @next_position(from, way)
  }

  claim (result is none) == (is_within_limit(@draft, :warp) and is_within_limit(@draft, :weft))

  total = @total()
  if total == 0 { return none }
  rank = if from is some(float) { @rank(float) } else { 0 }
  prove if from is some(float) { rank + Int(@has(float)) <= total } by {
    if from is some(start) { position_is_in_range(self, start) }
  }

  // If that float has been mended, the one after it has taken its rank.
  step = match way {
    :forward => if from is some(float) and @has(float) { 1 } else { 0 }
    :backward => -1
  }

  @float_of_rank((rank + step).floor_mod(total))
}
