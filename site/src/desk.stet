// The score that's being worked on, and the rhythm that the team plays meanwhile. The rhythm is
// solved without the pins, so that pinning a card isn't a change of rhythm.
import ./actions { Action, Kind }
import ./rhythm { Rhythm, Verdict, length, nothing_is_faster, solve }
import ./roll { Roll }
import ./score { Score, Ticks, Wait }

pub type Desk {
  pub readonly draft: Score,
  pub readonly verdict: Verdict,
  pub readonly rhythm: Rhythm,
  // Which card has each name in the draft, and which had it in the last valid one.
  pub readonly roll: Roll,
  pub readonly last_valid_roll: Roll,
}
  claim @verdict == solve(@draft.without_pins()) and @verdict.is_about(@draft)
  claim if @verdict is :solved(found, _) {
    @rhythm == found.under(@roll)
      and @rhythm.score == @draft.without_pins()
      and identical(@last_valid_roll, @roll)
  }
  claim @rhythm == Rhythm.silent()
    or (solve(@rhythm.score) is :solved(found, _) and found.under(@last_valid_roll) == @rhythm)
  claim @rhythm.score == @rhythm.score.without_pins()
  // So the rhythm is always that of the last valid draft.
  claim every method { @is_solved() or @rhythm == old @rhythm }

// A desk that opens on a contradiction is silent.
pub fn Desk.new(score: Score, roll: Roll = Roll()) -> Desk {
  claim result.draft == score
    and identical(result.roll, roll)
    and identical(result.last_valid_roll, roll)
  claim result.is_solved() or result.rhythm == Rhythm.silent()

  verdict = solve(score.without_pins())
  rhythm = if verdict is :solved(found, _) { found.under(roll) } else { Rhythm.silent() }
  Desk { draft: score, verdict, rhythm, roll, last_valid_roll: roll }
}

// A contradiction is kept as the draft, so that it can be mended, and leaves the rhythm as it was.
pub fn Desk.revise(edit self, score: Score) {
  claim @draft == score and @verdict == solve(score.without_pins()) and identical(@roll, old @roll)
  claim match @verdict {
    :solved(found, _) => @rhythm == found.under(@roll) and @rhythm.score == score.without_pins()
    :contradiction(_, _) => identical(@rhythm, old @rhythm)
  }

  // So an edit that only pins or unpins changes nothing that's played, drawn or explained.
  claim if score.actions == old @draft.actions and score.waits == old @draft.waits {
    @verdict == old @verdict and @rhythm == old @rhythm
  }

  @take_up(score, copy @roll)
}

// The card gets a new name, but is still the same card, and so is every other.
pub fn Desk.change_kind(edit self, position: Size, kind: Kind) {
  require position < @draft.actions.size
  claim @draft.actions == (old @draft.actions).with_item_at(position, @draft.actions[position])
  claim @draft.actions[position].kind == kind
  claim @draft.waits == old @draft.waits and @draft.pins == old @draft.pins
  claim @roll.ids_of(@draft.actions) == old @roll.ids_of(@draft.actions)
  claim if (old @draft.actions)[position].kind == kind { identical(self, old self) }

  // So no wait that has begun loses the card that it ends on.
  claim if old @is_solved() { @rhythm.cards == old @rhythm.cards }

  if @draft.actions[position].kind == kind { return }
  var score = copy @draft, roll = copy @roll
  score.change_kind(position, kind)
  roll.rename(@draft.actions[position], score.actions[position])
  @take_up(score, roll)
}

// Makes this the draft, with a roll that says which cards its names stand for.
pub fn Desk.take_up(edit self, score: Score, roll: Roll) {
  @draft = score
  @roll = roll
  @verdict = solve(score.without_pins())
  if @verdict is :solved(found, _) {
    @rhythm = found.under(roll)
    @last_valid_roll = roll
  }
}

pub fn Desk.is_solved(self) -> Bool { @verdict is :solved(_, _) }

// The tick that a card lands on in the last valid rhythm, if it's in that under any name.
pub fn Desk.start_of(self, action: Action) -> Int? {
  claim (result is none) == not @rhythm.cards.has(@roll.id_of(action))
  claim every at, played in @rhythm.cards {
    if played == @roll.id_of(action) { result == @rhythm.timing.starts[at] }
  }

  // Without a contradiction, each card has the tick of its own place.
  claim every at, drafted in @draft.actions {
    if @is_solved() and drafted == action { result == @rhythm.timing.starts[at] }
  }

  @rhythm.timing.starts[try @rhythm.cards.find(@roll.id_of(action))]
}

// How long a wait between two of the draft's actions is in its rhythm. A contradiction has no
// rhythm, so there it's the wait's minimum.
pub fn Desk.present_length(self, wait: Wait) -> Int {
  claim if @is_solved() { result == length(wait, @rhythm.timing) }

  if not @is_solved() { return wait.least }
  timing = @rhythm.timing
  wait.laps() * timing.period + timing.starts[wait.to] - timing.starts[wait.from]
}

// Giving a wait its present length as a maximum makes no contradiction, and slows nothing down.
pub proof fn a_new_maximum_is_harmless(desk: Desk, at: Size, most: Ticks, limited: Score) {
  require desk.is_solved() and at < desk.draft.waits.size
  require most == desk.present_length(desk.draft.waits[at])
  require limited.actions == desk.draft.actions
  require limited.waits == desk.draft.waits.with_item_at(at, Wait { ..desk.draft.waits[at], most })
  claim solve(limited.without_pins()) is :solved(found, _)
    and found.timing.period <= desk.rhythm.timing.period

  nothing_is_faster(limited.without_pins(), desk.rhythm.timing)
}
