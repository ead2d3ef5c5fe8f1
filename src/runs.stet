// Finds the floats along one thread.
//
// The thread is given as a *line*, which says for each crossing of one repeat whether the warp is
// up there. The line is a loop: its last crossing is followed by the first one of the next repeat.
import ./draft { Positive }

part proofs/runs

// A stretch of crossings that are all alike, and that can't be made longer at either end.
pub data Run {
  start: Size,
  // A thread that never interlaces has one run, which starts at 0 and has no length.
  length: Size?,
  is_warp_up: Bool,
}

// Whether the warp is up at a crossing of cloth that repeats the line for ever.
pub spec fn woven(line: [Bool], at: Int) -> Bool { line.get(at % max(line.size, 1)) == true }

// Whether the thread passes this many crossings of that cloth without interlacing.
pub spec fn is_unbroken(line: [Bool], start: Int, length: Int) -> Bool {
  every at in start..start + length { woven(line, at) == woven(line, start) }
}

// Whether it also interlaces just before those crossings, and just after them.
pub spec fn is_float(line: [Bool], start: Int, length: Int) -> Bool {
  is_unbroken(line, start, length)
    and woven(line, start + line.size - 1) != woven(line, start)
    and woven(line, start + length) != woven(line, start)
}

// Whether the thread interlaces just before this crossing, and then passes more than the limit.
pub spec fn starts_long_float(line: [Bool], start: Int, limit: Int) -> Bool {
  woven(line, start + line.size - 1) != woven(line, start) and is_unbroken(line, start, limit + 1)
}

// Counts the crossings from `from` up to `to` where such a float starts.
pub spec fn long_floats_in(line: [Bool], limit: Int, from: Int, to: Int) -> Int {
  range_list(from, to).count(start => starts_long_float(line, start, limit))
}

pub spec fn has_long_stretch(line: [Bool], limit: Int) -> Bool {
  any start in 0..line.size { is_unbroken(line, start, limit + 1) }
}

pub spec fn never_interlaces(line: [Bool]) -> Bool {
  every at in 0..line.size { line[at] == line[0] }
}

// Whether the run is a real float of the cloth, which is described correctly and is over the limit.
pub spec fn is_offender(line: [Bool], run: Run, limit: Int) -> Bool {
  run.start < line.size
    and run.is_warp_up == line[run.start]
    and if run.length is some(length) {
      limit < length < line.size and is_float(line, run.start, length)
    } else {
      run.start == 0 and never_interlaces(line)
    }
}

// Returns the crossing that's `steps` further on, for up to one repeat.
fn advance(at: Int, steps: Int, size: Int) -> Int {
  if steps < size - at { at + steps } else { steps - (size - at) }
}

// Returns whether the run takes in this crossing of a line that has `size` of them.
pub fn Run.covers(self, at: Size, size: Size) -> Bool {
  require at < size, @start < size
  claim every step in 0..size {
    if (@start + step) % size == at { result == (step < (@length else size)) }
  }

  length = @length else return true
  if at >= @start { at - @start < length } else { at + size - @start < length }
}

// Counts the crossings from `start` up to the next one that differs.
fn run_length(line: [Bool], start: Size) -> Size {
  require start < line.size
  claim 1 <= result <= line.size and is_unbroken(line, start, result)
  claim result == line.size or woven(line, start + result) != woven(line, start)

  var length = 1
  while length < line.size and line[advance(start, length, line.size)] == line[start] {
    length += 1
  }

  length
}

// Returns the runs that are longer than the limit, in the order of their starts.
pub fn long_runs(line: [Bool], limit: Positive) -> List<Run> {
  require line.size >= 1

  // There are no false alarms, and no float is reported twice.
  claim every run in result { is_offender(line, run, limit) }
  claim every i in 1..result.size { result[i - 1].start < result[i].start }

  // No float is missed.
  claim if never_interlaces(line) { result.size == 1 and result[0].length is none }
  claim every start in 0..line.size {
    if starts_long_float(line, start, limit) {
      any run in result { run.start == start }
    }
  }

  claim never_interlaces(line) or result.size == long_floats_in(line, limit, 0, line.size)

  if line.all(is_up => is_up == line[0]) {
    return [Run { start: 0, length: none, is_warp_up: line[0] }]
  }

  var runs = List<Run>()
  for start in 0..line.size {
    // Each run so far is a real offender, and none is counted twice.
    invariant every run in runs { run.start < start and is_offender(line, run, limit) }
    invariant runs.size == long_floats_in(line, limit, 0, start)

    // Every overlong float that starts before here has been found.
    invariant every earlier in 0..start {
      if starts_long_float(line, earlier, limit) {
        any run in runs { run.start == earlier }
      }
    }

    if line[start] == line[advance(start, line.size - 1, line.size)] { continue }
    length = run_length(line, start)
    if length > limit { runs.push(Run { start, length, is_warp_up: line[start] }) }
  }

  runs
}

// Counts those runs. It's several times as fast as listing them, since it doesn't branch on a
// crossing.
pub fn count_long_runs(line: [Bool], limit: Positive) -> Size {
  require line.size >= 1
  claim result == long_runs(line, limit).size

  if line.all(is_up => is_up == line[0]) { return 1 }

  // `length` counts the crossings from the next one on that are like it.
  var count = 0, next = line[0], length: Int = run_length(line, 0)
  for at, is_up in reverse line {
    invariant next == woven(line, at) and length >= 1
    invariant is_unbroken(line, at, length) and woven(line, at + length) != next
    invariant count == long_floats_in(line, limit, at + 1, line.size + 1)

    prove starts_long_float(line, at + 1, limit) == (is_up != next and length > limit)
    count += Int((is_up != next) & (length > limit))
    length = 1 + length * Int(is_up == next)
    next = is_up
  }

  proof join_is_counted_once(line, limit)
  count
}
