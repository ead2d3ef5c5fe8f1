part of runs

// The harm that must never happen: somewhere in a length of cloth, a thread passes more crossings
// than the limit without interlacing, and one of those crossings isn't flagged.
pub proof fn no_long_stretch_is_missed(line: [Bool], limit: Positive, start: Size, step: Int) {
  require start < line.size, is_unbroken(line, start, limit + 1), 0 <= step <= limit
  claim any run in long_runs(line, limit) { run.covers((start + step) % line.size, line.size) }

  if not never_interlaces(line) {
    other = line.find_where(is_up => is_up != line[start]) else 0
    walk_back(line, limit, start, limit + 1, step, other)
  }
}

// A thread has no run reported exactly when it has no stretch that's over the limit.
pub proof fn is_empty_just_if_short(line: [Bool], limit: Positive) {
  require line.size >= 1
  claim long_runs(line, limit).is_empty() == not has_long_stretch(line, limit)

  prove every start in 0..line.size {
    if is_unbroken(line, start, limit + 1) { not long_runs(line, limit).is_empty() }
  } by {
    no_long_stretch_is_missed(line, limit, start, 0)
  }
}

// Grows the stretch backward until the thread interlaces, which it does at `other` if not before.
proof fn walk_back(line: [Bool], limit: Positive, start: Size, length: Int, step: Int, other: Int) {
  require start < line.size, is_unbroken(line, start, length), length > limit, 0 <= step < length
  require 0 <= other < line.size, line[other] != line[start]
  claim any run in long_runs(line, limit) { run.covers((start + step) % line.size, line.size) }
  decreases if other < start { start - other } else { start + line.size - other }

  before = if start == 0 { line.size - 1 } else { start - 1 }
  if line[before] == line[start] {
    prove every at in before + 1..before + length + 1 { woven(line, at) == woven(line, start) } by {
      prove woven(line, at) == woven(line, at - before - 1 + start)
    }

    walk_back(line, limit, before, length + 1, step + 1, other)
  }
}

// The first crossing of the next repeat is the first of this one over again.
proof fn join_is_counted_once(line: [Bool], limit: Positive) {
  require line.size >= 1
  claim long_floats_in(line, limit, 1, line.size + 1) == long_floats_in(line, limit, 0, line.size)

  prove every at in 0..limit + 1 { woven(line, at + line.size) == woven(line, at) }

  prove starts_long_float(line, line.size, limit) == starts_long_float(line, 0, limit)
}
