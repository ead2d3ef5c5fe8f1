// The cloth of a draft, kept small.
//
// Threads that are in the same slots interlace alike, and are said to be of one *kind*. Most drafts
// have few kinds, however many threads they have.
import ./draft { Draft, Side, Slots, Thread }

// The first thread of each kind, and the kind of each thread.
data Kinds { firsts: List<Size>, of_thread: List<Size> }

spec fn Kinds.describes(self, threads: [Thread]) -> Bool {
  @of_thread.size == threads.size
    and every first in @firsts { first < threads.size }
    and every thread, kind in @of_thread {
      kind < @firsts.size and threads[@firsts[kind]].slots == threads[thread].slots
    }
}

fn Kinds.of(threads: [Thread]) -> Kinds {
  claim result.describes(threads)

  var kinds = Kinds { firsts: [], of_thread: [] }, known = Map<Slots, Size>()
  for at, thread in threads {
    // The threads so far have their kinds, and `known` leads to the first thread of each.
    invariant kinds.describes(threads[..at])
    invariant every slots, kind in known {
      kind < kinds.firsts.size and threads[kinds.firsts[kind]].slots == slots
    }

    kind = known.get_or_insert(thread.slots, kinds.firsts.size)
    if kind == kinds.firsts.size { kinds.firsts.push(at) }
    kinds.of_thread.push(kind)
  }

  kinds
}

pub type Cloth {
  pub readonly draft: Frozen<Draft>,
  ends: Kinds,
  picks: Kinds,
  // Whether the warp is up, for each kind of pick and then each kind of end.
  is_warp_up: List<List<Bool>>,
}
  claim @ends.describes(@draft.ends) and @picks.describes(@draft.picks)
  claim @is_warp_up.size == @picks.firsts.size and every pick, row in @is_warp_up {
    row.size == @ends.firsts.size and every end, is_up in row {
      is_up == @draft.is_warp_up(@ends.firsts[end], @picks.firsts[pick])
    }
  }

pub fn Cloth.of(draft: Frozen<Draft>) -> Cloth {
  claim result.draft.value == draft.value

  (ends, picks) = (Kinds.of(draft.ends), Kinds.of(draft.picks))
  is_warp_up = picks.firsts.map(pick => ends.firsts.map(end => draft.is_warp_up(end, pick)))
  Cloth { draft, ends, picks, is_warp_up }
}

// Says whether the warp is up at each crossing of one thread of the cloth.
pub spec fn thread_line(draft: Draft, side: Side, thread: Size) -> [Bool] {
  match side {
    :warp => range_list(0, draft.picks.size).map(pick => draft.is_warp_up(thread, pick))
    :weft => range_list(0, draft.ends.size).map(end => draft.is_warp_up(end, thread))
  }
}

pub fn Cloth.line(self, side: Side, thread: Size) -> List<Bool> {
  require thread < @draft.threads(side).size
  claim result == thread_line(@draft.value, side, thread)

  kind = @kind(side, thread)
  if side is :warp { return @picks.of_thread.map(pick => @is_warp_up[pick][kind]) }
  row = @is_warp_up[kind]
  @ends.of_thread.map(end => row[end])
}

// Returns one thread of each kind.
pub fn Cloth.firsts(self, side: Side) -> [Size] {
  if side is :warp { @ends.firsts } else { @picks.firsts }
}

pub fn Cloth.kind(self, side: Side, thread: Size) -> Size {
  require thread < @draft.threads(side).size
  claim result < @firsts(side).size
  claim thread_line(@draft.value, side, @firsts(side)[result])
    == thread_line(@draft.value, side, thread)

  if side is :warp { @ends.of_thread[thread] } else { @picks.of_thread[thread] }
}
