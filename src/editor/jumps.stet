// The limit on floats, and the weaver's place among those that are over it.
part of editor

pub fn Editor.adjust_max_float(edit self, by: Int) {
  spec wanted = old @draft.max_float + by
  claim if wanted < 1 {
    fails Refusal.lowest_limit
  } else if wanted > 1 << 56 {
    fails Refusal.highest_limit
  } else {
    succeeds and @draft.max_float == wanted
  }

  claim @draft.ends == old @draft.ends and @draft.picks == old @draft.picks
  claim @draft.tie_up == old @draft.tie_up

  limit = @draft.max_float + by
  if limit < 1 { fail Refusal.lowest_limit }
  var next = @draft
  next.max_float = Positive.of(limit) else fail Refusal.highest_limit
  @change(next)
}

pub spec fn Editor.is_at_start_of(self, float: Float) -> Bool {
  start = if float.side is :warp {
    (float.thread, float.run.start)
  } else {
    (float.run.start, float.thread)
  }

  @cursor.grid is :cloth and (@cursor.end, @cursor.pick) == start
}

// Puts the cursor in the cloth, at the start of the next float that's over the limit.
pub fn Editor.jump(edit self, way: Way) {
  claim fails == (is_within_limit(@draft, :warp) and is_within_limit(@draft, :weft))
  claim if succeeds {
    @visited is some(float) and @survey.is_next(old @visited, way, float) and @is_at_start_of(float)
  }

  float = @survey.neighbor(@visited, way) else fail Refusal.no_floats
  @visited = float
  @anchor = none
  @cursor.grid = :cloth
  @go_to_thread(float.side, float.thread)
  @go_to_thread(float.side.other(), float.run.start)
}

// Returns the float that the weaver jumped to, for as long as it's there.
pub fn Editor.current_float(self) -> Float? {
  float = try @visited
  if @survey.has(float) { float } else { none }
}

// Whether the weaver still has their place among the floats, if they had one, now that threads have
// been added or deleted here.
pub spec fn Editor.has_kept_place(self, before: Editor, side: Side, at: Size) -> Bool {
  place = before.visited else return @visited is none
  added = @draft.threads(side).size - before.draft.threads(side).size
  @visited is some(kept) and Shift { side, at, added }.keeps_place(place, kept)
}
