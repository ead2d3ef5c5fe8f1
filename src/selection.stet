// A row of neighboring ends or picks, and the drafts that come of working on it.
import ./draft { Draft, Side, Thread, differs_only_in }
import ./yarn { Yarn }

pub data Selection { side: Side, start: Size, stop: Size } where start < stop

pub fn Selection.size(self) -> Size { @stop - @start }

pub fn Selection.has(self, side: Side, thread: Size) -> Bool {
  side == @side and @start <= thread < @stop
}

pub fn Selection.is_in(self, draft: Draft) -> Bool { @stop <= draft.threads(@side).size }

fn Selection.threads(self, draft: Draft) -> [Thread] {
  require @is_in(draft)

  draft.threads(@side)[@start..@stop]
}

// Whether `after` has these threads where `before` has the selected ones, and is otherwise the
// same.
pub spec fn Selection.became(self, threads: [Thread], before: Draft, after: Draft) -> Bool {
  @is_in(before)
    and after.threads(@side)
      == before.threads(@side)[..@start] + threads + before.threads(@side)[@stop..]
    and differs_only_in(@side, before, after)
}

// 1 2 3 becomes 1 2 3 1 2 3.
pub fn Selection.repeated(self, draft: Draft) -> Draft {
  require @is_in(draft)
  spec selected = draft.threads(@side)[@start..@stop]
  claim @became(selected + selected, draft, result)

  draft.spliced(@side, @stop, @stop, @threads(draft))
}

// 1 2 3 becomes 1 2 3 2 1. The thread at the turn isn't doubled, since that would lengthen the
// floats there.
pub fn Selection.mirrored(self, draft: Draft) -> Draft {
  require @is_in(draft)
  spec selected = draft.threads(@side)[@start..@stop]
  claim @became(selected + selected.reversed()[1..], draft, result)

  draft.spliced(@side, @stop, @stop, @threads(draft)[..@size() - 1].reversed())
}

// 1 2 3 becomes 3 2 1.
pub fn Selection.flipped(self, draft: Draft) -> Draft {
  require @is_in(draft)
  claim @became(draft.threads(@side)[@start..@stop].reversed(), draft, result)

  draft.spliced(@side, @start, @stop, @threads(draft).reversed())
}

// Returns none if no thread would be left.
pub fn Selection.deleted(self, draft: Draft) -> Draft? {
  require @is_in(draft)
  claim if result is some(after) {
    @became([], draft, after)
  } else {
    @start == 0 and @stop == draft.threads(@side).size
  }

  if @size() == draft.threads(@side).size { return none }
  draft.spliced(@side, @start, @stop, [])
}

pub fn Selection.colored(self, draft: Draft, yarn: Yarn) -> Draft {
  require @is_in(draft)
  spec selected = draft.threads(@side)[@start..@stop]
  claim @became(selected.map(thread => Thread { slots: thread.slots, yarn }), draft, result)

  draft.spliced(@side, @start, @stop, @threads(draft).map(thread => Thread { ..thread, yarn }))
}
