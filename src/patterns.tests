import ./draft { Side }
import ./floats { Survey }
import ./helpers { drawdown }

fn cloth_of(title: Str) -> Text {
  pattern = all.first_where(each => each.title == title) else panic("there's no {title}")
  drawdown(pattern.draft())
}

test "plain weave goes over one and under one" {
  expect cloth_of("Plain weave") == "#.#. .#.# #.#. .#.#"
}

test "a twill steps over by one end with each pick" {
  expect cloth_of("2/2 twill").starts_with("##..##.. .##..##. ..##..## #..##..# ##..##..")
  expect cloth_of("3/1 twill (denim)").starts_with("###.###. .###.### #.###.## ##.###.#")
}

test "a herringbone breaks cleanly where it turns" {
  expect cloth_of("Herringbone twill").starts_with("##..##..##..##.. .##..##.#..##..#")
}

test "no ready-made draft starts with a warning" {
  for pattern in all {
    draft = pattern.draft()
    survey = Survey.of(draft)
    for side in Side.all {
      for thread in 0..draft.threads(side).size { expect survey.runs(side, thread).is_empty() }
    }
  }
}
