import ./helpers { SmallDraft, draft_of, stretch_through, treadled }
import ./patterns { twill_ties }

fn floats_at(draft: Draft, end: Size, pick: Size) -> List<(Side, Face, Size?)> {
  survey = Survey.of(draft)
  found = [survey.float_at(:warp, end, pick), survey.float_at(:weft, pick, end)]
  found.filter_map(float => float.map(each => (each.side, each.face(), each.run.length)))
}

test "warp and weft floats are found on the face and on the back" {
  one_up = draft_of("12345", "#.... .#... ..#.. ...#. ....#", "12345")
  expect floats_at(one_up, 0, 0) == []
  expect floats_at(one_up, 0, 1) == [(:warp, :back, 4), (:weft, :face, 4)]

  one_down = draft_of("12345", ".#### #.### ##.## ###.# ####.", "12345")
  expect floats_at(one_down, 0, 0) == []
  expect floats_at(one_down, 0, 1) == [(:warp, :face, 4), (:weft, :back, 4)]
}

test "a float that's only too long where two repeats meet is found" {
  expect floats_at(draft_of("1234321", twill_ties, "1234"), 0, 0) == [(:weft, :back, 4)]
  expect floats_at(draft_of("1234", twill_ties, "1234321"), 1, 6) == [(:warp, :face, 4)]
  expect floats_at(draft_of("123432", twill_ties, "1234"), 0, 0) == []
}

test "a thread with no shaft or treadle floats for ever" {
  expect floats_at(draft_of("12.", "#. .#", "12"), 2, 0) == [(:warp, :back, none)]
  expect floats_at(draft_of("12", "#. .#", "12."), 0, 2) == [(:weft, :face, none)]
}

test "treadles that are pressed together make floats that neither makes alone" {
  expect floats_at(treadled("12345", "##... ..##. ....#", "1 2 3"), 0, 0) == []
  expect floats_at(treadled("12345", "##... ..##. ....#", "12 3"), 0, 0) == [(:weft, :back, 4)]
  expect floats_at(treadled("12", "#. .#", "12 2"), 1, 0)
    == [(:warp, :face, none), (:weft, :back, none)]
}

test "a crossing is flagged just where endless cloth has too long a stretch" (small: SmallDraft) {
  draft = small.draft()
  survey = Survey.of(draft)
  for end in 0..draft.ends.size {
    for pick in 0..draft.picks.size {
      is_long_warp = stretch_through(draft, end, pick, 0, 1) > draft.max_float
      is_long_weft = stretch_through(draft, end, pick, 1, 0) > draft.max_float
      expect (survey.float_at(:warp, end, pick) is not none) == is_long_warp
      expect (survey.float_at(:weft, pick, end) is not none) == is_long_weft
    }
  }
}

fn every_float(survey: Survey) -> List<Float> {
  var floats = List<Float>()
  for side in Side.all {
    for thread in 0..survey.draft.threads(side).size {
      for run in survey.runs(side, thread) { floats.push(Float { side, thread, run }) }
    }
  }

  floats
}

test "jumping visits every float once, either way, and then starts again" (small: SmallDraft) {
  draft = small.draft()
  survey = Survey.of(draft)
  floats = every_float(survey)
  expect survey.total() == floats.size
  for (way, expected) in [(Way.forward, floats), (Way.backward, floats.reversed())] {
    var at = survey.neighbor(none, way)
    for float in expected {
      expect at == float
      at = survey.neighbor(at, way)
    }

    expect at == expected.first()
  }
}

fn place_of(float: Float) -> (Int, Int, Int) { (Int(float.side), float.thread, float.run.start) }

test "jumping carries on from a float that's gone" (before: SmallDraft, after: SmallDraft) {
  (earlier, draft) = (before.draft(), after.draft())
  survey = Survey.of(draft)
  floats = every_float(survey)
  for gone in every_float(Survey.of(earlier)).filter(float => not floats.has(float)) {
    next = floats.first_where(float => place_of(float) >= place_of(gone)) else floats.first()
    previous = floats.last_where(float => place_of(float) < place_of(gone)) else floats.last()
    expect survey.neighbor(gone, :forward) == next
    expect survey.neighbor(gone, :backward) == previous
  }
}
