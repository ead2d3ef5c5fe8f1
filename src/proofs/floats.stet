part of floats

// The harm that must never happen: the weaver jumps as many times as the warning counts floats, and
// there's one that they haven't seen. Only the prover uses this, and it can start anywhere.
pub fn tour(survey: Survey, from: Float?, way: Way) -> List<Float> {
  // It has every offender, once each, and nothing else.
  claim result.size == survey.total()
  claim every float: Float { result.has(float) == survey.has(float) } by {
    tour_has(survey, from, way, result, float)
  }

  claim every later in 0..result.size {
    every at in 0..later { result[at] != result[later] }
  }

  // Then it starts again.
  claim if result.last() is some(last) { survey.is_next(last, way, result[0]) } by {
    if result.last() is some(end) { next_position_is_next(survey, end, way, result[0]) }
  }

  var seen = List<Float>()
  for jumps in 0..survey.total() {
    invariant seen.size == jumps and is_tour_so_far(survey, from, way, seen)

    next = survey.neighbor(seen.last() else from, way) else break
    seen.push(next)
    prove every float in seen { 0 <= survey.position(float) < survey.float_count() } by {
      position_is_in_range(survey, float)
    }
  }

  seen
}

// Dropping unused shafts and treadles leaves every thread the same overlong floats.
pub proof fn dropping_keeps_floats(before: Survey, after: Survey) {
  require after.draft.value == before.draft.without_unused()
  claim every float: Float { after.has(float) == before.has(float) }

  draft.dropping_keeps_cloth(before.draft.value, after.draft.value)
}

proof fn has_runs_just_if_too_long(survey: Survey, side: Side) {
  spec draft = survey.draft
  claim every thread in 0..draft.threads(side).size {
    survey.runs(side, thread).is_empty()
      == not has_long_stretch(thread_line(draft, side, thread), draft.max_float)
  } by {
    is_empty_just_if_short(thread_line(draft, side, thread), draft.max_float)
  }
}

spec fn Survey.floats_of(self, side: Side, thread: Int) -> Int {
  if 0 <= thread < @draft.threads(side).size { @runs(side, thread).size } else { 0 }
}

spec fn Survey.floats_before(self, side: Side, thread: Int) -> Int {
  range_list(0, min(thread, @draft.threads(side).size)).sum(earlier => @floats_of(side, earlier))
}

spec fn Survey.floats_on(self, side: Side) -> Int {
  @floats_before(side, @draft.threads(side).size)
}

spec fn Survey.float_count(self) -> Int { @floats_on(:warp) + @floats_on(:weft) }

// Counts the floats on this one's own thread that start before it.
spec fn Survey.position_on_thread(self, float: Float) -> Int {
  if float.thread >= @draft.threads(float.side).size { return 0 }
  @runs(float.side, float.thread).count(run => run.start < float.run.start)
}

// The lemmas below show that this numbers the floats from 0, in the order of `precedes`.
spec fn Survey.position(self, float: Float) -> Int {
  earlier = if float.side is :weft { @floats_on(:warp) } else { 0 }
  earlier + @floats_before(float.side, float.thread) + @position_on_thread(float)
}

// The position that a jump has to land on.
spec fn Survey.next_position(self, from: Float?, way: Way) -> Int {
  here = if from is some(float) { @position(float) } else { 0 }
  if way is :backward {
    return if here == 0 { @float_count() - 1 } else { here - 1 }
  }

  next = if from is some(float) and @has(float) { here + 1 } else { here }
  if next == @float_count() { 0 } else { next }
}

proof fn runs_are_in_order(survey: Survey, side: Side, thread: Size) {
  require thread < survey.draft.threads(side).size

  spec runs = survey.runs(side, thread)
  claim every j in 0..runs.size {
    every i in 0..j { runs[i].start < runs[j].start }
  }

  claim every at in 0..runs.size { runs.count(run => run.start < runs[at].start) == at }
}

proof fn is_at_its_position(survey: Survey, float: Float, at: Size) {
  require float.thread < survey.draft.threads(float.side).size
  require survey.runs(float.side, float.thread).get(at) == float.run
  claim survey.has(float) and survey.position_on_thread(float) == at

  runs_are_in_order(survey, float.side, float.thread)
}

proof fn floats_before_grows(survey: Survey, side: Side, thread: Size, later: Int) {
  require thread < later
  claim 0 <= survey.floats_before(side, thread) <= survey.floats_before(side, later)
  claim if thread < survey.draft.threads(side).size {
    survey.floats_before(side, thread) + survey.runs(side, thread).size
      <= survey.floats_before(side, later)
  }
}

proof fn position_is_in_range(survey: Survey, float: Float) {
  spec stop = survey.position(float) + Int(survey.has(float))
  claim 0 <= survey.position(float) and stop <= survey.float_count()
  claim if float.side is :warp {
    stop <= survey.floats_on(:warp)
  } else {
    survey.position(float) >= survey.floats_on(:warp)
  }

  size = survey.draft.threads(float.side).size
  if float.thread < size { floats_before_grows(survey, float.side, float.thread, size) }
}

proof fn position_follows_order(survey: Survey, first: Float, second: Float) {
  claim if not second.precedes(first) { survey.position(first) <= survey.position(second) }
  claim if first.precedes(second) and survey.has(first) {
    survey.position(first) < survey.position(second)
  }

  claim if survey.has(first) and survey.has(second) {
    first == second or first.precedes(second) or second.precedes(first)
  }

  position_is_in_range(survey, first)
  position_is_in_range(survey, second)
  if first.thread < second.thread {
    floats_before_grows(survey, first.side, first.thread, second.thread)
  }

  if survey.has(first) { runs_are_in_order(survey, first.side, first.thread) }
}

proof fn position_is_unique(survey: Survey, one: Float, other: Float) {
  require survey.has(one), survey.has(other), survey.position(one) == survey.position(other)
  claim one == other

  position_follows_order(survey, one, other)
  position_follows_order(survey, other, one)
}

// Counting one place along gives the nearest float, since positions follow the order.
proof fn next_position_is_next(survey: Survey, from: Float?, way: Way, float: Float) {
  require survey.has(float), survey.position(float) == survey.next_position(from, way)
  claim survey.is_next(from, way, float)

  prove every other: Float {
    if survey.has(other) and other != float {
      if way.is_ahead(from, float) == way.is_ahead(from, other) {
        way.meets_first(float, other)
      } else {
        way.is_ahead(from, float)
      }
    }
  } by {
    position_is_in_range(survey, other)
    position_follows_order(survey, float, other)
    position_follows_order(survey, other, float)
    if from is some(start) {
      position_follows_order(survey, start, float)
      position_follows_order(survey, float, start)
      position_follows_order(survey, start, other)
      position_follows_order(survey, other, start)
    }
  }
}

// Counts the jumps from the first float of a tour to this one.
spec fn jumps_to(survey: Survey, from: Float?, way: Way, float: Float) -> Int {
  offset = survey.position(float) - survey.next_position(from, way)
  ahead = if way is :forward { offset } else { -offset }
  if ahead < 0 { ahead + survey.float_count() } else { ahead }
}

spec fn is_tour_so_far(survey: Survey, from: Float?, way: Way, seen: [Float]) -> Bool {
  (seen.is_empty() or survey.position(seen[0]) == survey.next_position(from, way))
    and every at, float in seen {
      survey.has(float) and jumps_to(survey, from, way, float) == at
    }
}

proof fn tour_has(survey: Survey, from: Float?, way: Way, seen: [Float], float: Float) {
  require is_tour_so_far(survey, from, way, seen), seen.size == survey.float_count()
  claim seen.has(float) == survey.has(float)

  if survey.has(float) {
    position_is_in_range(survey, float)
    position_is_in_range(survey, seen[0])
    met = seen[jumps_to(survey, from, way, float)]
    position_is_in_range(survey, met)
    position_is_unique(survey, met, float)
  }
}
