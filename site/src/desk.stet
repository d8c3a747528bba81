// The score that's being worked on, and the rhythm that the team plays meanwhile. The rhythm is
// solved without the pins, so that pinning a card isn't a change of rhythm.
import ./actions { Action }
import ./rhythm { Rhythm, Verdict, length, nothing_is_faster, solve }
import ./score { Score, Ticks, Wait }

pub type Desk {
  pub readonly draft: Score,
  pub readonly verdict: Verdict,
  pub readonly rhythm: Rhythm,
}
  claim @verdict == solve(@draft.without_pins()) and @verdict.is_about(@draft)
  claim if @verdict is :solved(found, _) {
    @rhythm == found and @rhythm.score == @draft.without_pins()
  }
  claim @rhythm == Rhythm.silent()
    or (solve(@rhythm.score) is :solved(found, _) and found == @rhythm)
  claim @rhythm.score == @rhythm.score.without_pins()
  // So the rhythm is always that of the last valid draft.
  claim every method { @is_solved() or @rhythm == old @rhythm }

// A desk that opens on a contradiction is silent.
pub fn Desk.new(score: Score) -> Desk {
  claim result.draft == score
  claim result.is_solved() or result.rhythm == Rhythm.silent()

  verdict = solve(score.without_pins())
  rhythm = if verdict is :solved(found, _) { copy found } else { Rhythm.silent() }
  Desk { draft: score, verdict, rhythm }
}

// A contradiction is kept as the draft, so that it can be mended, and leaves the rhythm as it was.
pub fn Desk.revise(edit self, score: Score) {
  claim @draft == score and @verdict == solve(score.without_pins())
  claim match @verdict {
    :solved(found, _) => @rhythm == found and @rhythm.score == score.without_pins()
    :contradiction(_, _) => identical(@rhythm, old @rhythm)
  }

  // So an edit that only pins or unpins changes nothing that's played, drawn or explained.
  claim if score.actions == old @draft.actions and score.waits == old @draft.waits {
    @verdict == old @verdict and @rhythm == old @rhythm
  }

  @draft = score
  @verdict = solve(score.without_pins())
  if @verdict is :solved(found, _) { @rhythm = found }
}

pub fn Desk.is_solved(self) -> Bool { @verdict is :solved(_, _) }

// The tick that an action lands on in the last valid rhythm, if it's in that.
pub fn Desk.start_of(self, action: Action) -> Int? {
  claim (result is none) == not @rhythm.score.actions.has(action)
  claim every at, played in @rhythm.score.actions {
    if played == action { result == @rhythm.timing.starts[at] }
  }

  @rhythm.timing.starts[try @rhythm.score.actions.find(action)]
}

// How long a wait between two of the draft's actions is in its rhythm. A contradiction has no
// rhythm, so there it's the wait's minimum.
pub fn Desk.present_length(self, wait: Wait) -> Int {
  claim if @is_solved() { result == length(wait, @rhythm.timing) }

  if not @is_solved() { return wait.least }
  timing = @rhythm.timing
  wait.laps() * timing.period + timing.starts[wait.to] - timing.starts[wait.from]
}

// Giving a wait its present length as a maximum makes no contradiction, and slows nothing down.
pub proof fn a_new_maximum_is_harmless(desk: Desk, at: Size, most: Ticks, limited: Score) {
  require desk.is_solved() and at < desk.draft.waits.size
  require most == desk.present_length(desk.draft.waits[at])
  require limited.actions == desk.draft.actions
  require limited.waits == desk.draft.waits.with_item_at(at, Wait { ..desk.draft.waits[at], most })
  claim solve(limited.without_pins()) is :solved(found, _)
    and found.timing.period <= desk.rhythm.timing.period

  nothing_is_faster(limited.without_pins(), desk.rhythm.timing)
}
