import ./actions { Action }
import ./performance { Cue }
import ./roll { CardId }

fn ending_on(tick: Int) -> Overrun {
  action = Action { kind: :pat, number: 1 }
  first = Cue { action, card: CardId { first_name: action }, tick: 0 }
  Overrun { first, second: Cue { ..first, tick }, ticks: 1 }
}

test "a change's overruns add up as they end, and are given only when there's a new one" {
  var queue = OverrunQueue()
  queue.add_change([ending_on(9), ending_on(5)])
  expect queue.advance(4) is none
  expect queue.advance(5) == [ending_on(5)] and queue.advance(8) is none
  expect queue.advance(9) == [ending_on(5), ending_on(9)] and queue.advance(10) is none
}

test "changes that end in one frame are given one at a time, and an empty one isn't waited for" {
  var queue = OverrunQueue()
  queue.add_change([ending_on(5)])
  queue.add_change([])
  queue.add_change([ending_on(7)])
  expect queue.advance(20) == [ending_on(5)]
  expect queue.advance(20) == [ending_on(7)] and queue.advance(20) is none
}
