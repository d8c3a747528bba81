// A maximum can't always survive a change of rhythm, so the player is told when one doesn't.
import ./performance { Cue, Cycle }
import ./rhythm { Rhythm }
import ./roll { CardId }
import ./score { Ticks, Wait }

// A wait from one cue to another that was `ticks` longer than its maximum.
pub data Overrun { first: Cue, second: Cue, ticks: Int }

pub fn Overrun.notice(self) -> Text {
  route = "{@first.action.name()} → {@second.action.name()}"
  "{route} ran {@ticks.with_noun("tick", "ticks")} over its maximum as the rhythm changed."
}

// The waits from one cycle into the next that outlast both their old maximum and their new one.
// Waits that are alike are listed once.
pub fn between(earlier: Cycle, later: Cycle) -> List<Overrun> {
  claim every overrun: Overrun {
    result.has(overrun)
      == any wait in earlier.rhythm.score.waits { ran_over(wait, earlier, later, overrun) }
  }

  // A wait that neither score would allow never goes unnamed.
  claim every wait in earlier.rhythm.score.waits {
    every kept in later.rhythm.score.waits {
      if breaks_both(wait, earlier, kept, later) {
        any overrun in result {
          overrun.first == earlier.cue(wait.from) and overrun.second == later.cue(kept.to)
        }
      }
    }
  }

  var found = List<Overrun>()
  for wait in earlier.rhythm.score.waits {
    overrun = overrun_of(wait, earlier, later) else continue
    if not found.has(overrun) { found.push(overrun) }
  }

  found
}

// The two waits join the same cards, which land further apart than either's maximum.
spec fn breaks_both(wait: Wait, earlier: Cycle, kept: Wait, later: Cycle) -> Bool {
  (before, after) = (earlier.rhythm, later.rhythm)
  length =
    later.origin + after.timing.starts[kept.to] - (earlier.origin + before.timing.starts[wait.from])
  wait.reaches_next_cycle
    and joins(after, kept, before.cards[wait.from], before.cards[wait.to])
    and (wait.most is some(old_most) and length > old_most)
    and (kept.most is some(new_most) and length > new_most)
}

// The overrun has this wait's two landings, and the ticks by which they're too far apart.
spec fn ran_over(wait: Wait, earlier: Cycle, later: Cycle, overrun: Overrun) -> Bool {
  (first, second, next) = (overrun.first, overrun.second, later.rhythm)
  wait.reaches_next_cycle
    and wait.most is some(most)
    and first.action == earlier.rhythm.score.actions[wait.from]
    and first.card == earlier.rhythm.cards[wait.from]
    and second.card == earlier.rhythm.cards[wait.to]
    and first.tick == earlier.origin + earlier.rhythm.timing.starts[wait.from]
    and (any at, card in next.cards {
      card == second.card
        and second.action == next.score.actions[at]
        and second.tick == later.origin + next.timing.starts[at]
    })
    and overrun.ticks > 0
    and any kept in next.score.waits {
      joins(next, kept, first.card, second.card)
        and kept.most is some(lowest)
        and is_under_maximums(next, first.card, second.card, lowest)
        and second.tick - first.tick == max(most, lowest) + overrun.ticks
    }
}

// No maximum from the one card to the other is lower than this.
spec fn is_under_maximums(rhythm: Rhythm, from: CardId, to: CardId, ticks: Int) -> Bool {
  every wait in rhythm.score.waits {
    if joins(rhythm, wait, from, to) and wait.most is some(most) { ticks <= most }
  }
}

spec fn joins(rhythm: Rhythm, wait: Wait, from: CardId, to: CardId) -> Bool {
  rhythm.cards[wait.from] == from and rhythm.cards[wait.to] == to
}

fn overrun_of(wait: Wait, earlier: Cycle, later: Cycle) -> Overrun? {
  proved require earlier.rhythm.score.waits.has(wait)
  claim every overrun: Overrun {
    (result == overrun) == ran_over(wait, earlier, later, overrun)
  }

  most = try wait.most
  first = earlier.cue(wait.from)
  second = later.cue(try earlier.card_ending(wait, later.rhythm))
  new_most = try lowest_maximum(later.rhythm, first.card, second.card)
  ticks = second.tick - first.tick - max(most, new_most)
  if ticks <= 0 { return none }
  Overrun { first, second, ticks }
}

// Moving a card can bring a wait inside the cycle, and it's still the same wait.
fn lowest_maximum(rhythm: Rhythm, from: CardId, to: CardId) -> Ticks? {
  claim match result {
    some(lowest) => is_under_maximums(rhythm, from, to, lowest)
      and any wait in rhythm.score.waits { joins(rhythm, wait, from, to) and wait.most == lowest }
    none => every wait in rhythm.score.waits {
      not joins(rhythm, wait, from, to) or wait.most is none
    }
  }

  rhythm.score.waits
    .filter(wait => rhythm.cards[wait.from] == from and rhythm.cards[wait.to] == to)
    .filter_map(wait => wait.most)
    .min()
}
