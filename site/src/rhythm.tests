import ./actions { Kind }
import ./helpers { Sketch, score_of }

fn timing_of(score: Score) -> Timing? {
  if solve(score) is :solved(rhythm, _) { rhythm.timing } else { none }
}

test "an empty score is silent" { expect solve(Score()) == :solved(Rhythm.silent(), []) }

test "with no waits, the pounder's swing sets the pace" {
  expect timing_of(score_of([:strike, :pat], [])) == Timing { period: 6, starts: [0, 2] }
}

test "the mortar takes one thing at a time, across the end of the cycle too" {
  score = score_of([:strike, :pat, :counter, :splash], [])
  expect timing_of(score) == Timing { period: 9, starts: [0, 2, 4, 6] }
}

test "a wait into the next cycle lengthens the cycle, and is part of the limiting chain" {
  score = score_of(
    [:strike, :pat],
    [
      Wait { from: 0, to: 1, least: 4 },
      Wait { from: 1, to: 0, least: 5, reaches_next_cycle: true },
    ],
  )
  :solved(rhythm, limit) = solve(score) else panic("it has a rhythm")
  expect rhythm.timing == Timing { period: 9, starts: [0, 4] }
  expect limit.map(bound => bound.cause) == [:minimum(0), :minimum(1)]
}

test "a maximum wait pulls its first action later" {
  score = score_of(
    [:strike, :call, :pat],
    [Wait { from: 0, to: 2, least: 8 }, Wait { from: 1, to: 2, least: 0, most: 1 }],
  )
  expect timing_of(score) == Timing { period: 10, starts: [0, 7, 8] }
}

test "a wait can't hurry a hand under the mallet" {
  score = score_of([:strike, :pat], [Wait { from: 0, to: 1, least: 0, most: 1 }])
  :contradiction(floor, ceiling) = solve(score) else panic("it's unsafe")
  expect floor.is_empty() and ceiling.map(bound => bound.cause) == [:spacing, :maximum(0)]
}

test "a cycle that has to be both long and short is shown as both chains" {
  score =
    score_of([:strike], [Wait { from: 0, to: 0, least: 0, most: 5, reaches_next_cycle: true }])
  :contradiction(floor, ceiling) = solve(score) else panic("a swing takes six ticks")
  expect floor.map(bound => bound.ticks) == [6] and ceiling.map(bound => bound.ticks) == [-5]
}

test "the largest score is solved" {
  waits = List.filled_by(32, i => Wait {
    from: i % 16,
    to: (i + 1) % 16,
    least: 99,
    most: 99,
    reaches_next_cycle: i % 16 == 15,
  })

  expect timing_of(score_of(List.filled(16, Kind.strike), waits))?.period == 16 * 99
}

// The slow model plays three cycles out, one after another, and looks at what happened. The cards
// that have no start yet are left out.
fn plays_well(score: Score, starts: [Int], period: Int) -> Bool {
  for wait in score.waits {
    if max(wait.from, wait.to) >= starts.size { continue }
    gap = starts[wait.to] - starts[wait.from] + if wait.reaches_next_cycle { period } else { 0 }
    if gap < wait.least or gap > (wait.most else gap) { return false }
  }

  var latest = 0, mortar_free = 0, player_free = [0; 4]
  for cycle in 0..3 {
    for i, start in starts {
      (kind, tick) = (score.actions[i].kind, cycle * period + start)
      if tick < latest or tick < player_free[Int(kind.player)] { return false }
      if kind != :call {
        if tick < mortar_free { return false }
        mortar_free = tick + kind.stay
      }

      latest = tick
      player_free[Int(kind.player)] = tick + kind.effort
    }
  }

  true
}

// Tries every way of placing the remaining actions in order, unless those so far already clash.
fn can_play(score: Score, edit placed: List<Int>, period: Int) -> Bool {
  if not plays_well(score, placed, period) { return false }
  if placed.size == score.actions.size { return true }
  for start in placed[placed.size - 1]..=period {
    placed.push(start)
    if can_play(score, edit placed, period) { return true }
    _ = placed.pop()
  }

  false
}

// A contradiction is tried in every cycle that's shorter than `too_long`.
fn agrees_with_every_timing(score: Score, too_long: Int) -> Bool {
  timing = timing_of(score)
  if timing is some(found) and not plays_well(score, found.starts, found.period) { return false }
  for period in 1..(timing?.period else too_long) {
    var placed: List<Int> = [0]
    if can_play(score, edit placed, period) { return false }
  }

  true
}

test "the solver agrees with trying every timing of up to three cards" (sketch: Sketch) {
  set_time_limit(120s)
  expect agrees_with_every_timing(sketch.score(max_actions: 3), 60)
}

test "the solver agrees with trying every timing of four to seven cards" (
  kinds: [Kind; 7],
  sketch: Sketch,
) {
  set_time_limit(120s)
  score = sketch.with_kinds(kinds).score(max_actions: each(4..=7))
  expect agrees_with_every_timing(score, 30)
}

test "the rhythm of a full score plays well" (kinds: [Kind; 16], sketch: Sketch) {
  score = sketch.with_kinds(kinds).score()
  timing = timing_of(score) else return
  expect plays_well(score, timing.starts, timing.period)
}

test "a cycle opens on its first action, and ends no sooner than its last" (sketch: Sketch) {
  timing = timing_of(sketch.score()) else return
  expect timing.starts[0] == 0 and timing.starts.all(start => start <= timing.period)
}
