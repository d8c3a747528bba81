// Finds the shortest period in which a set of bounds can all hold, or the chains that rule out
// every period.
import ./actions { max_actions }
import ./chain {
  Bound, Timing, breaks_a_bound, excess, holds, is_clash, is_path, laps_of, rules_out, sets_period,
  ticks_of,
}
import ./score { longest_wait }

// A loop has at most one bound for each action, so none needs a longer cycle than this.
const longest_period = max_actions * longest_wait

// The furthest that one bound can push an action.
const longest_push = longest_wait + longest_period

// The `floor` is the chain that rules out every period shorter than some length. It's empty if
// that length is one tick. The `ceiling` rules out that length and all longer ones.
pub type Outcome =
  | timed(timing: Timing, floor: List<Bound>)
  | stuck(floor: List<Bound>, ceiling: List<Bound>)

// Tries one tick, and whenever a chain doesn't fit, goes straight to the first period that it fits.
pub fn fastest(count: Size, bounds: [Bound]) -> Outcome {
  require count <= max_actions
  require every bound in bounds { bound.from < count and bound.to < count }
  claim match result {
    :timed(timing, floor) => timing.period >= 1
      and is_layout(timing, count, bounds)
      and every period in 1..timing.period { rules_out(floor, bounds, period) }
    :stuck(floor, ceiling) => every period: Int {
      period < 1 or rules_out(floor, bounds, period) or rules_out(ceiling, bounds, period)
    }
  }

  claim match result {
    :timed(timing, floor) => sets_period(floor, bounds, timing.period)
    :stuck(floor, ceiling) => is_clash(floor, ceiling, bounds)
  }

  claim terminates
  claim never panics

  if simplest_clash(count, bounds) is some(clash) { return :stuck([], clash) }

  var period = 1, floor = List<Bound>()
  loop {
    invariant period >= 1 and every shorter in 1..period { rules_out(floor, bounds, shorter) }
    invariant sets_period(floor, bounds, period) and period <= longest_period
    decreases longest_period - period

    match try_period(count, bounds, period) {
      :settled(starts) => return :timed(Timing { period, starts }, floor)
      :ruled_out(found) => {
        laps = laps_of(found)
        if laps == 0 { return :stuck([], found) }
        if laps < 0 { return :stuck(floor, found) }
        period = ticks_of(found).ceil_div(laps)
        floor = found
      }
    }
  }
}

// Whether the bounds can all hold in a period of up to `longest`, or in any if that's none. This is
// far quicker than `fastest`, since it starts from the longest, and has nothing to explain.
pub fn fits_within(count: Size, bounds: [Bound], longest: Int?) -> Bool {
  require count <= max_actions
  require every bound in bounds { bound.from < count and bound.to < count }
  claim result or every timing: Timing {
    not (is_within(timing, longest) and every bound in bounds { holds(bound, timing) })
  }

  claim terminates

  first = min(longest else longest_period, longest_period)
  var period = first
  while period >= 1 {
    invariant period <= first
      and (period == first or every timing: Timing {
        not (timing.period > period
          and is_within(timing, longest)
          and every bound in bounds { holds(bound, timing) })
      })

    decreases period

    :ruled_out(found) = settle(count, bounds, period) else return true
    prove every timing: Timing {
      if excess(found, timing.period) > 0 {
        not every bound in bounds { holds(bound, timing) }
      }
    } by {
      breaks_a_bound(found, bounds, timing)
    }

    prove ticks_of(found) <= longest_period

    laps = laps_of(found)
    if laps >= 0 { return false }
    period = (-ticks_of(found)).floor_div(-laps)
  }

  false
}

pub spec fn is_within(timing: Timing, longest: Int?) -> Bool {
  timing.period >= 1 and (longest is not some(ticks) or timing.period <= ticks)
}

pub spec fn is_layout(timing: Timing, count: Size, bounds: [Bound]) -> Bool {
  timing.starts.size == count
    and (every start in timing.starts { start >= 0 })
    and every bound in bounds { holds(bound, timing) }
}

type Attempt = settled(starts: List<Int>) | ruled_out(List<Bound>)

spec fn is_sound(attempt: Attempt, count: Size, bounds: [Bound], period: Int) -> Bool {
  match attempt {
    :settled(starts) => is_layout(Timing { period, starts }, count, bounds)
    :ruled_out(found) => rules_out(found, bounds, period) and found.size <= count
  }
}

// Looks for a single maximum that's broken within one cycle, since that's the easiest contradiction
// to understand. Of those, it gives the shortest chain that it finds.
fn simplest_clash(count: Size, bounds: [Bound]) -> List<Bound>? {
  require count <= max_actions
  require every bound in bounds { bound.from < count and bound.to < count }
  claim if result is some(clash) {
    rules_out(clash, bounds, 1) and clash.sum(step => step.laps) == 0
  }

  forward = bounds.filter(bound => bound.laps == 0 and not bound.is_maximum())
  var simplest: List<Bound>? = none
  for bound in bounds {
    invariant if simplest is some(clash) {
      rules_out(clash, bounds, 1) and clash.sum(step => step.laps) == 0
    }

    if bound.laps != 0 or not bound.is_maximum() { continue }
    :ruled_out(found) = settle(count, (copy forward) + [bound], 1) else continue
    if simplest is not some(clash) or found.size < clash.size { simplest = found }
  }

  simplest
}

// A chain that only runs forward is the easiest to follow, so maximum waits are left out at first.
fn try_period(count: Size, bounds: [Bound], period: Int) -> Attempt {
  require count <= max_actions and 1 <= period <= longest_period
  require every bound in bounds { bound.from < count and bound.to < count }
  claim is_sound(result, count, bounds, period)

  forward = bounds.filter(bound => not bound.is_maximum())
  if settle(count, forward, period) is :ruled_out(found) { return :ruled_out(found) }
  settle(count, bounds, period)
}

// Where an action has been pushed to, and the path of bounds that pushed it there.
data Place { start: Int = 0, trail: List<Bound> = [] }

// This is the Bellman-Ford algorithm. Every action begins on tick 0, and each broken bound pushes
// its second action later, until none is broken or an action turns out to be pushing itself.
fn settle(count: Size, bounds: [Bound], period: Int) -> Attempt {
  require count <= max_actions and 1 <= period <= longest_period
  require every bound in bounds { bound.from < count and bound.to < count }
  claim is_sound(result, count, bounds, period)
  claim terminates
  claim never panics

  var places = List.filled(count, Place {})
  loop {
    invariant every at in 0..count { is_explained(places[at], at, places, bounds, period) }
    invariant every place in places { is_in_reach(place, count) }
    decreases headroom(places)

    spec before = headroom(places)
    var has_moved = false
    for done, bound in bounds {
      invariant every place in places { is_in_reach(place, count) }
      invariant if has_moved { headroom(places) < before } else { headroom(places) == before }
      invariant has_moved or every kept in bounds[..done] {
        places[kept.from].start + kept.ticks - kept.laps * period <= places[kept.to].start
      }

      start = places[bound.from].start + bound.push(period)
      if start <= places[bound.to].start { continue }

      pushed = Place { start, trail: places[bound.from].trail + [bound] }
      proof extends(bound, pushed, places, bounds, period)
      proof pigeonhole_in_range(pushed.trail, step => step.from, 0, count)
      if pushed.trail.find_where(step => step.from == bound.to) is some(first) {
        return :ruled_out(pushed.trail[first..])
      }

      places[bound.to] = pushed
      has_moved = true
    }

    if not has_moved { return :settled(places.map(place => place.start)) }
  }
}

// The trail leads to action `at`. No action on it has moved earlier since the trail passed through,
// so a trail that comes back to push one of them later must have an excess.
spec fn is_explained(
  place: Place,
  at: Size,
  places: [Place],
  bounds: [Bound],
  period: Int,
) -> Bool {
  trail = place.trail
  place.start >= 0
    and is_path(trail, bounds)
    and (trail.is_empty() or trail[trail.size - 1].to == at)
    and every i in 0..trail.size {
      trail[i].from < places.size
        and place.start - excess(trail[i..], period) <= places[trail[i].from].start
    }
}

// A trail leaves no action twice, so it's short, and can only have pushed so far.
spec fn is_in_reach(place: Place, count: Size) -> Bool {
  trail = place.trail
  trail.all_distinct(step => step.from)
    and (every step in trail { step.from != trail[trail.size - 1].to })
    and trail.size <= count
    and place.start <= trail.size * longest_push
}

// How much further the actions could be pushed, in all. Every push uses some up.
spec fn headroom(places: [Place]) -> Int {
  places.sum(place => max_actions * longest_push - place.start)
}

proof fn extends(bound: Bound, pushed: Place, places: [Place], bounds: [Bound], period: Int) {
  require bounds.has(bound) and bound.from < places.size and pushed.start >= 0
  require is_explained(places[bound.from], bound.from, places, bounds, period)
  require pushed.trail == places[bound.from].trail + [bound]
  require pushed.start == places[bound.from].start + bound.ticks - bound.laps * period
  claim is_explained(pushed, bound.to, places, bounds, period)

  trail = places[bound.from].trail
  prove every i in 0..=trail.size {
    excess(pushed.trail[i..], period)
      == excess(trail[i..], period) + bound.ticks - bound.laps * period
  }
}
