// An overrun is known as soon as its cycle is booked, but is shown only as its wait ends.
import ./overruns { Overrun }

// The overruns of one change of rhythm, in the order that they end.
data Change { overruns: List<Overrun>, shown_count: Size = 0 }

// The booked changes that still have overruns to show, the earliest first.
pub type OverrunQueue { changes: List<Change> = [] }

pub fn OverrunQueue.new() -> OverrunQueue { OverrunQueue {} }

pub fn OverrunQueue.add_change(edit self, found: [Overrun]) {
  if found.is_empty() { return }
  @changes.push(Change { overruns: found.sorted_by(overrun => overrun.second.tick) })
}

// Returns all of a change's overruns that have ended by this tick, or none if there's no new one. A
// call reports on just one change, so that the next can't replace it before it's been drawn.
pub fn OverrunQueue.advance(edit self, tick: Int) -> List<Overrun>? {
  change = try @changes.first()
  ended = change.overruns.filter(overrun => overrun.second.tick <= tick)
  if ended.size == change.shown_count { return none }
  if ended.size == change.overruns.size {
    @changes.remove(0)
  } else {
    @changes[0].shown_count = ended.size
  }

  ended
}
