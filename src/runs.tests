fn runs_in(marks: Str, limit: Positive) -> List<Run> {
  long_runs(marks.bytes.map(mark => mark == '#'), limit)
}

test "a run is reported only if it's longer than the limit" {
  expect runs_in(".###.#", 3) == []
  expect runs_in(".###.#", 2) == [Run { start: 1, length: 3, is_warp_up: true }]
}

test "runs are found on both faces" {
  expect runs_in("###....", 2) == [
    Run { start: 0, length: 3, is_warp_up: true },
    Run { start: 3, length: 4, is_warp_up: false },
  ]
}

test "two short stretches that meet at the join are one run" {
  expect runs_in("##.#.##", 3) == [Run { start: 5, length: 4, is_warp_up: true }]
}

test "a thread that never interlaces is over any limit, however short the repeat is" {
  expect runs_in(".", 1000) == [Run { start: 0, length: none, is_warp_up: false }]
  expect runs_in("###", 3) == [Run { start: 0, length: none, is_warp_up: true }]
}

// Lays out many repeats, and walks both ways from a crossing in the middle of them.
fn is_in_long_stretch(line: [Bool], at: Size, limit: Int) -> Bool {
  cloth = line.repeat(2 * limit + 1)
  middle = limit * line.size + at
  var first = middle, last = middle
  while first > 0 and cloth[first - 1] == cloth[middle] { first -= 1 }
  while last + 1 < cloth.size and cloth[last + 1] == cloth[middle] { last += 1 }
  last - first + 1 > limit
}

test "every line of up to 10 crossings is flagged as a length of cloth would be" {
  for size in 1..=10 {
    for bits in 0..(1 << size) {
      line = List.filled_by(size, at => ((bits >> at) & 1) == 1)
      for limit in 1..=size + 1 {
        runs = long_runs(line, limit)
        expect count_long_runs(line, limit) == runs.size
        for at in 0..size {
          expected = if is_in_long_stretch(line, at, limit) { 1 } else { 0 }
          expect runs.count(run => run.covers(at, size)) == expected
        }
      }
    }
  }
}
