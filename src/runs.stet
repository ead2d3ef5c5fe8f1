// Finds the floats along one thread.
//
// The thread is given as a *line*, which says for each crossing of one repeat whether the warp is
// up there. The line is a loop: its last crossing is followed by the first one of the next repeat.
import ./draft { Positive }

// A stretch of crossings that are all alike, and that can't be made longer at either end.
pub data Run {
  start: Size,
  // A thread that never interlaces has one run, which starts at 0 and has no length.
  length: Size?,
  is_warp_up: Bool,
}

// Returns the crossing that's `steps` further on, for up to one repeat.
fn advance(at: Int, steps: Int, size: Int) -> Int {
  if steps < size - at { at + steps } else { steps - (size - at) }
}

// Returns whether the run takes in this crossing of a line that has `size` of them.
pub fn Run.covers(self, at: Size, size: Size) -> Bool {
  length = @length else return true
  if at >= @start { at - @start < length } else { at + size - @start < length }
}

// Counts the crossings from `start` up to the next one that differs.
fn run_length(line: [Bool], start: Size) -> Size {
  require start < line.size

  var length = 1
  while length < line.size and line[advance(start, length, line.size)] == line[start] {
    length += 1
  }

  length
}

// Returns the runs that are longer than the limit, in the order of their starts.
pub fn long_runs(line: [Bool], limit: Positive) -> List<Run> {
  require line.size >= 1

  if line.all(is_up => is_up == line[0]) {
    return [Run { start: 0, length: none, is_warp_up: line[0] }]
  }

  var runs = List<Run>()
  for start in 0..line.size {
    if line[start] == line[advance(start, line.size - 1, line.size)] { continue }
    length = run_length(line, start)
    if length > limit { runs.push(Run { start, length, is_warp_up: line[start] }) }
  }

  runs
}
