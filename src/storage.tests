import system { FakeDisk }
import ./helpers { SmallDraft, draft_of }

with Fs, Disk, FileInfo, FileControl = FakeDisk.new()

const tiny = `{"stet_version":2,"shafts":2,"treadles":1,`
  + `"ends":[{"slots":[1],"yarn":{"red":44,"green":66,"blue":128}}],`
  + `"picks":[{"slots":[],"yarn":{"red":238,"green":228,"blue":204}}],`
  + `"tie_up":[[true,false]],"max_float":3}`

// The same draft, as it was saved when a pick had one treadle at most.
const old_tiny =
  `{"shafts":2,"treadles":1,"ends":[{"slot":1,"yarn":{"red":44,"green":66,"blue":128}}],`
    + `"picks":[{"yarn":{"red":238,"green":228,"blue":204}}],"tie_up":[[true,false]],"max_float":3}`

test "a saved draft reopens exactly as it was" (small: SmallDraft) {
  run_as_written()
  var file = open("a.draft", "a.draft").0
  file.save(small.draft(), may_replace: false)
  expect open("a.draft", "a.draft").1 == small.draft()
}

test "the format stays as it is" {
  expect encode(draft_of("2", "#.", ".")) == tiny and decode(tiny) == draft_of("2", "#.", ".")
}

test "a draft that was saved with one treadle to a pick still opens" {
  expect decode(old_tiny) == draft_of("2", "#.", ".")

  var expected = draft_of("2", "#.", "1")
  expected.max_float = 7
  treadled = old_tiny.replace(`"picks":[{`, `"picks":[{"slot":0,`)
  expect decode(treadled.replace(`"max_float":3`, `"max_float":7`)) == expected
}

fn check_refused(contents: Str, good: Str, bad: Str) {
  Fs.files["a.draft"] = contents.replace(good, bad).into_bytes()
  expect open("a.draft", "a.draft") fails FileProblem { .. }
}

test "a file whose threads don't fit the loom is refused" {
  for bad in ["[2]", "[-1]", "[0,1]"] { check_refused(tiny, "[1]", bad) }
  for bad in ["[1]", "[0,1]", "[0,0]"] { check_refused(tiny, "[]", bad) }
  check_refused(tiny, `[{"slots":[],"yarn":{"red":238,"green":228,"blue":204}}]`, "[]")
  check_refused(old_tiny, `"slot":1`, `"slot":2`)
  check_refused(old_tiny, `"slot":1`, `"slot":-1`)
  check_refused(old_tiny, `"picks":[{`, `"picks":[{"slot":1,`)
  check_refused(old_tiny, `[{"yarn":{"red":238,"green":228,"blue":204}}]`, "[]")
}

test "a file whose parts don't fit together is refused" {
  for (good, bad) in [
    (`"shafts":2`, `"shafts":9000000000000`),
    (`"treadles":1`, `"treadles":2`),
    (`"red":44`, `"red":256`),
    (`"max_float":3`, `"max_float":0`),
    (`"max_float":3`, `"max_float":3,"sett":24`),
  ] {
    check_refused(tiny, good, bad)
    check_refused(old_tiny, good, bad)
  }
}

test "a file that someone else has written is replaced only by consent" {
  run_as_written()
  var file = open("a.draft", "a.draft").0
  file.save(draft_of("1", "#", "1"), may_replace: false)
  file.save(draft_of("11", "#", "1"), may_replace: false)
  Fs.files["a.draft"] = copy "theirs".bytes
  expect file.save(draft_of("2", "#.", "."), may_replace: false) fails WouldReplace {}
  expect Fs.files["a.draft"] == "theirs"
  file.save(draft_of("2", "#.", "."), may_replace: true)
  expect Fs.files["a.draft"] == tiny
}
