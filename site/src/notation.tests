import ./helpers { Sketch, score_of, with_pins }

test "a score is written as its actions and then its waits" {
  score = score_of(
    [:strike, :pat],
    [
      Wait { from: 0, to: 1, least: 4, most: 6 },
      Wait { from: 1, to: 0, least: 5, reaches_next_cycle: true },
    ],
  )
  expect write(score) == "s1.p1_0-1-4-6.1-0-5n"
  expect write(Score()) == "_" and read("_") == Score()
}

test "a pin is a letter after its card, so a score from before there were pins has none" {
  expect write(with_pins(score_of([:strike, :pat], []), [false, true])) == "s1.p1f_"
  expect read("s1.p1_0-1-4")?.pins == [false, false]
}

test "a score reads back as it was written" (sketch: Sketch, pins: List<Bool>) {
  score = with_pins(sketch.score(), pins)
  expect read(write(score)) == score
}

test "text that isn't a score is refused" {
  text = each(
    "",
    "s1",
    "x1_",
    "é_",
    "s0_",
    "s17_",
    "s1.s1_",
    "s1._",
    "f_",
    "sf_",
    "s1ff_",
    "s1.s1f_",
    "s1_0-1-2",
    "s1_0-0",
    "s1_0-0-100",
    "s1_0-0-1-2-3",
  )
  expect read(text) is none
}

test "a score that's too large is refused" {
  strikes = List.filled_by(16, i => "s{i + 1}").join(".")
  expect read("{strikes}_") is not none and read("{strikes}.p1_") is none
  expect read("s1_0-0-1n" + ".0-0-1n".repeat(32)) is none
}
