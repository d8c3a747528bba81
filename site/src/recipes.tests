import ./helpers { read_score }

test "each recipe opens at the length that was worked out for it" {
  periods = Recipe.all.map(recipe => {
    desk = Desk(recipe.score())
    if desk.is_solved() { desk.rhythm.timing.period } else { 0 }
  })

  expect periods == [16, 14, 32, 8, 1, 20, 26, 0]
}

// Tries every order of the cards from position `fixed` on.
fn shortest_period(puzzle: Recipe, score: Score, fixed: Size) -> Int? {
  if fixed == score.actions.size {
    desk = Desk(score)
    expect puzzle.progress(desk) != :altered
    return if desk.is_solved() { desk.rhythm.timing.period } else { none }
  }

  var periods = List<Int>()
  for from in fixed..score.actions.size {
    var moved = copy score
    moved.move_action(from, fixed)
    if shortest_period(puzzle, moved, fixed + 1) is some(period) { periods.push(period) }
  }

  periods.min()
}

test "each puzzle's goal is the best that any order can do" {
  set_time_limit(120s)
  puzzle = each(Recipe.take_turns, :let_it_soak, :quarrel)

  // The cards go round in a loop, so the first can stay where it is.
  expect shortest_period(puzzle, puzzle.score(), 1) == puzzle.goal
  expect puzzle.progress(Desk(puzzle.score())) == :unsolved
}

test "a puzzle doesn't count once its cards or waits are changed" {
  changed = each(
    "s1.w1.s2.p1.k1.p2_1-2-8.2-3-6.4-5-5",
    "s1.w1.s2.p1.k1.p2_1-2-9n.2-3-6.4-5-5",
    "s1.w1.s2.p1.k1.p2_1-2-9.2-3-6.4-3-5n",
    "s1.w1.s2.p1.k1.p2_1-2-9.2-3-6",
    "c1.w1.s2.p1.k1.p2_1-2-9.2-3-6.4-5-5",
    "w1.s2.p1.k1.p2_0-1-9.1-2-6.3-4-5",
  )
  expect Recipe.let_it_soak.progress(Desk(read_score(changed))) == :altered
}
