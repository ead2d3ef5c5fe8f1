// A weaving draft: one repeat of the threading and the treadling, and the tie-up between them.
//
// A warp thread is an *end*, and a weft thread is a *pick*. An end is threaded on a shaft, and a
// pick is woven with treadles. The two sides work alike, so a shaft or a treadle is called
// a *slot*. Everything is counted from 0 here, and from 1 on the screen.
import json { Json }
import ./yarn { Yarn }

part loom, old_drafts, sheds, unused, proofs/loom, proofs/unused

pub table Side | thread_noun: Str | slot_noun: Str {
  warp         | "end"            | "shaft"
  weft         | "pick"           | "treadle"
}

pub fn Side.other(self) -> Side {
  claim result != self

  if self is :warp { :weft } else { :warp }
}

pub type Positive = Size where it >= 1

const usual_max_float = 3

// A set of shafts or treadles. It has one spelling, so that equal drafts compare as equal.
pub type Slots = List<Size>
  where every at in 1..it.size { it[at - 1] < it[at] }, "must be in rising order"

// An end is on one shaft at most, and a pick on any number of treadles.
pub data Thread { slots: Slots, yarn: Yarn }

pub fn Thread.new(take slots: Slots, yarn: Yarn) -> Thread { Thread { slots, yarn } }

pub fn Thread.fits(self, side: Side, slot_count: Size) -> Bool {
  claim result
    == ((side is :weft or @slots.size <= 1) and every slot in @slots { slot < slot_count })

  (side is :weft or @slots.size <= 1) and @slots.all(slot => slot < slot_count)
}

pub fn with_slot(slots: Slots, added: Size) -> Slots {
  claim every slot: Size { result.has(slot) == (slots.has(slot) or slot == added) }

  slots.filter(slot => slot < added) + [added] + slots.filter(slot => slot > added)
}

pub fn without_slot(slots: Slots, released: Size) -> Slots {
  claim every slot: Size { result.has(slot) == (slots.has(slot) and slot != released) }

  slots.filter(slot => slot != released)
}

pub type Draft {
  pub readonly shafts: Positive,
  pub readonly treadles: Positive,
  pub readonly ends: List<Thread>,
  pub readonly picks: List<Thread>,
  // `tie_up[treadle][shaft]` is true if that treadle lifts that shaft.
  pub readonly tie_up: List<List<Bool>>,
  // The most threads that a float may pass without being flagged.
  pub max_float: Positive,
}
  claim @ends.size >= 1 and @picks.size >= 1, "must have at least one end and one pick"
  claim every end in @ends { end.fits(:warp, @shafts) },
    "has an end on several shafts, or on one that isn't there"
  claim every pick in @picks { pick.fits(:weft, @treadles) },
    "has a pick on a treadle that isn't there"
  claim @tie_up.size == @treadles and every ties in @tie_up { ties.size == @shafts },
    "has a tie-up of the wrong size"

pub Draft is Json {
  is_saved = true
  version = 2
  fn upgrade(take old: DraftV1) -> Draft { old.upgraded() }
}

// Returns none unless the parts fit together. The tie-up gives the size of the loom.
pub fn Draft.of(ends: [Thread], tie_up: [List<Bool>], picks: [Thread]) -> Draft? {
  treadles = try Positive.of(tie_up.size)
  shafts = try Positive.of(tie_up[0].size)
  if ends.is_empty() or picks.is_empty() { return none }
  if not tie_up.all(ties => ties.size == shafts) { return none }
  if not ends.all(end => end.fits(:warp, shafts)) { return none }
  if not picks.all(pick => pick.fits(:weft, treadles)) { return none }
  Draft { shafts, treadles, ends, picks, tie_up, max_float: usual_max_float }
}

// Most other claims are worded with this and `slot_count`, and would share a slip in either. So
// these two have claims that name the fields.
pub fn Draft.threads(self, side: Side) -> [Thread] {
  claim if side is :warp { result == @ends }
  claim if side is :weft { result == @picks }

  if side is :warp { @ends } else { @picks }
}

pub fn Draft.slot_count(self, side: Side) -> Positive {
  claim if side is :warp { result == @shafts }
  claim if side is :weft { result == @treadles }

  if side is :warp { @shafts } else { @treadles }
}

// Returns whether the end lies over the pick, as seen from the face of the cloth.
pub fn Draft.is_warp_up(self, end: Size, pick: Size) -> Bool {
  require end < @ends.size, pick < @picks.size

  // The warp is on top exactly where any pressed treadle lifts its shaft.
  claim result == any treadle in 0..@treadles {
    any shaft in 0..@shafts {
      @picks[pick].slots.has(treadle) and @ends[end].slots.has(shaft) and @tie_up[treadle][shaft]
    }
  }

  shaft = @ends[end].slots.first() else return false
  @picks[pick].slots.any(treadle => @tie_up[treadle][shaft])
}

pub type Face = face | back

pub fn Face.other(self) -> Face {
  claim result != self

  if self is :face { :back } else { :face }
}

// Returns the yarn that's seen at a crossing, from that face of the cloth.
pub fn Draft.visible_yarn(self, face: Face, end: Size, pick: Size) -> Yarn {
  require end < @ends.size, pick < @picks.size

  claim if @is_warp_up(end, pick) {
    result == if face is :face { @ends[end].yarn } else { @picks[pick].yarn }
  } else {
    result == if face is :face { @picks[pick].yarn } else { @ends[end].yarn }
  }

  if @is_warp_up(end, pick) == (face is :face) { @ends[end].yarn } else { @picks[pick].yarn }
}

// Whether the two drafts are the same, apart from the threads of one side.
pub spec fn differs_only_in(side: Side, one: Draft, other: Draft) -> Bool {
  one.threads(side.other()) == other.threads(side.other())
    and one.shafts == other.shafts
    and one.treadles == other.treadles
    and one.tie_up == other.tie_up
    and one.max_float == other.max_float
}

// Returns the draft with these threads in place of those from `start` up to `stop`.
pub fn Draft.spliced(self, side: Side, start: Size, stop: Size, threads: [Thread]) -> Draft {
  require start <= stop <= @threads(side).size
  require threads.all(thread => thread.fits(side, @slot_count(side)))
  require stop - start < @threads(side).size + threads.size
  claim result.threads(side) == @threads(side)[..start] + threads + @threads(side)[stop..]
  claim differs_only_in(side, result, self)

  all = @threads(side)[..start].list() + threads + @threads(side)[stop..]
  if side is :warp { Draft { ..self, ends: all } } else { Draft { ..self, picks: all } }
}

// Whether the one change is that this thread is in just those slots. It keeps its yarn, or if it's
// new, takes that of the last thread.
pub spec fn sets_only_slots(
  before: Draft,
  after: Draft,
  side: Side,
  thread: Int,
  slots: [Size],
) -> Bool {
  (had, has) = (before.threads(side), after.threads(side))
  differs_only_in(side, before, after)
    and 0 <= thread <= had.size
    and has.size == max(had.size, thread + 1)
    and has[thread].slots == slots
    and has[thread].yarn == had[min(thread, had.size - 1)].yarn
    and every other in 0..had.size { other == thread or has[other] == had[other] }
}

// Puts a thread on just these shafts or treadles. The thread after the last is a new one, in the
// same yarn as its neighbor.
pub fn Draft.with_slots(self, side: Side, thread: Size, slots: Slots) -> Draft {
  require thread <= @threads(side).size, slots.all(slot => slot < @slot_count(side))
  require side is :weft or slots.size <= 1
  claim sets_only_slots(self, result, side, thread, slots)

  threads = @threads(side)
  if thread == threads.size {
    return @spliced(side, thread, thread, [Thread(slots, threads[thread - 1].yarn)])
  }

  @spliced(side, thread, thread + 1, [Thread(slots, threads[thread].yarn)])
}

// Whether the one change is that this treadle has been tied to that shaft, or untied from it.
pub spec fn toggles_only_tie(before: Draft, after: Draft, treadle: Int, shaft: Int) -> Bool {
  after.ends == before.ends
    and after.picks == before.picks
    and after.shafts == before.shafts
    and after.treadles == before.treadles
    and after.max_float == before.max_float
    and after.has_tie(treadle, shaft) != before.has_tie(treadle, shaft)
    and every column in 0..before.treadles {
      every row in 0..before.shafts {
        (column == treadle and row == shaft)
          or after.has_tie(column, row) == before.has_tie(column, row)
      }
    }
}

pub fn Draft.with_tie_toggled(self, treadle: Size, shaft: Size) -> Draft {
  require treadle < @treadles, shaft < @shafts
  claim toggles_only_tie(self, result, treadle, shaft)

  var tie_up = @tie_up
  tie_up[treadle][shaft] = not tie_up[treadle][shaft]
  Draft { ..self, tie_up }
}
