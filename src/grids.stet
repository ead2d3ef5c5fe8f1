// The four grids of a draft, in their traditional arrangement:
//
//     threading   tie-up
//     cloth       treadling
//
// Each grid shares its columns with one neighbor and its rows with the other. Everything is
// numbered outward from the corner where the four meet.
import ./draft { Draft, Positive, Side }

// `step` is 1 if the numbers rise rightward or downward on the screen, and -1 if they fall.
pub table Axis | step: Int {
  end          | -1
  pick         | 1
  shaft        | -1
  treadle      | 1
}

pub fn Axis.count(self, draft: Draft) -> Positive {
  match self {
    :end => draft.ends.size
    :pick => draft.picks.size
    :shaft => draft.shafts
    :treadle => draft.treadles
  }
}

// `side` says whose threads are edited in a grid.
pub table Grid | title: Str  | across: Axis | down: Axis | side: Side? {
  threading    | "Threading" | :end         | :shaft     | :warp
  tie_up       | "Tie-up"    | :treadle     | :shaft     | none
  treadling    | "Treadling" | :treadle     | :pick      | :weft
  cloth        | "Cloth"     | :end         | :pick      | none
}

pub fn thread_axis(side: Side) -> Axis {
  if side is :warp { :end } else { :pick }
}

pub fn slot_axis(side: Side) -> Axis {
  if side is :warp { :shaft } else { :treadle }
}
