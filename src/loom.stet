// Adding and removing shafts and treadles.
part of draft

// Whether the treadle is tied to the shaft, on a loom that may have neither.
pub spec fn Draft.has_tie(self, treadle: Int, shaft: Int) -> Bool {
  0 <= treadle < @treadles and 0 <= shaft < @shafts and @tie_up[treadle][shaft]
}

// Whether the threading, treadling, yarns, ties and float limit of one draft are all in the other.
pub spec fn keeps_work(before: Draft, after: Draft) -> Bool {
  after.ends == before.ends
    and after.picks == before.picks
    and after.max_float == before.max_float
    and every treadle in 0..before.treadles {
      every shaft in 0..before.shafts {
        after.has_tie(treadle, shaft) == before.has_tie(treadle, shaft)
      }
    }
}

pub fn Draft.with_slot_added(self, side: Side) -> Draft {
  claim result.slot_count(side) == @slot_count(side) + 1
  claim result.slot_count(side.other()) == @slot_count(side.other())
  claim keeps_work(self, result)

  // The new shaft or treadle comes with no ties, so it can go again without a question.
  claim every treadle in 0..result.treadles {
    every shaft in 0..result.shafts { result.has_tie(treadle, shaft) == @has_tie(treadle, shaft) }
  }

  claim result.loss(side) == Loss {}

  match side {
    :warp => Draft { ..self, shafts: @shafts + 1, tie_up: @tie_up.map(ties => ties + [false]) }
    :weft => Draft {
      ..self,
      treadles: @treadles + 1,
      tie_up: @tie_up + [List.filled(@shafts, false)],
    }
  }
}

// The work that's on one shaft or treadle.
pub data Loss { threads: Size = 0, ties: Size = 0 }

// Returns what would be lost with the last shaft or treadle.
pub fn Draft.loss(self, side: Side) -> Loss {
  claim if side is :warp {
    result.threads == @ends.count(end => end.slots.has(@shafts - 1))
      and result.ties == range_list(0, @treadles).count(treadle => @has_tie(treadle, @shafts - 1))
  } else {
    result.threads == @picks.count(pick => pick.slots.has(@treadles - 1))
      and result.ties == range_list(0, @shafts).count(shaft => @has_tie(@treadles - 1, shaft))
  }

  last = @slot_count(side) - 1
  Loss {
    threads: @threads(side).count(thread => thread.slots.has(last)),
    ties: match side {
      :warp => @tie_up.count(ties => ties[last])
      :weft => @tie_up[last].count(is_tied => is_tied)
    },
  }
}

// The threads of the last shaft or treadle keep their places, their yarns and any other treadles.
pub fn Draft.without_last_slot(self, side: Side) -> Draft {
  require @slot_count(side) > 1
  claim result.slot_count(side) == @slot_count(side) - 1
  claim result.slot_count(side.other()) == @slot_count(side.other())

  // If the weaver is told of no loss, there's none.
  claim if @loss(side) == Loss {} { keeps_work(self, result) }

  // In any case, the limit stays, and the other shafts and treadles keep all their work.
  claim result.max_float == @max_float
  claim result.threads(side.other()) == @threads(side.other())
  claim result.threads(side).size == @threads(side).size
  claim every at, thread in @threads(side) {
    kept = result.threads(side)[at]
    kept.yarn == thread.yarn
      and kept.slots == thread.slots.filter(slot => slot != @slot_count(side) - 1)
  }

  claim every treadle in 0..result.treadles {
    every shaft in 0..result.shafts { result.has_tie(treadle, shaft) == @has_tie(treadle, shaft) }
  }

  last = @slot_count(side) - 1
  freed = @threads(side).map(thread => Thread(without_slot(thread.slots, last), thread.yarn))
  match side {
    :warp => Draft {
      ..self,
      shafts: last,
      ends: freed,
      tie_up: @tie_up.map(ties => ties[..last].list()),
    }
    :weft => Draft { ..self, treadles: last, picks: freed, tie_up: @tie_up[..last] }
  }
}
