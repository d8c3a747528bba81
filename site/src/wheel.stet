// The wheel draws one cycle of the rhythm to scale, clockwise from the top.
import math { tau }
import ./actions { Action }
import ./chain { Bound }
import ./editor
import ./kind_icon { KindIcon }
import ./playback

const call_radius = 72.0
const mortar_radius = 102.0
const chain_radius = 132.0

// Beyond this many ticks, the marks would run together.
const most_marks = 72

live rhythm = editor.desk.rhythm
live period = @rhythm.timing.period
live blows = @rhythm.score.actions.count(action => action.kind.tool == :mallet)
live blows_a_minute = F64(@blows * playback.ticks_a_second * 60) / F64(@period)
live playing_cycle = playback.performance.cycle_at(playback.tick)
live is_rhythm_pending = @playing_cycle is some(cycle) and cycle.rhythm != @rhythm

// A cycle that's been booked takes no more edits, even before it begins.
live is_edit_late =
  playback.performance.cycles.any(cycle => cycle.origin > playback.tick and cycle.rhythm != @rhythm)

fn degrees(ticks: Int) -> F64 { F64(ticks) * 360.0 / F64(@period) }

fn point(angle: F64, radius: F64) -> (F64, F64) {
  radians = angle * tau / 360.0
  (radius * radians.sin(), -radius * radians.cos())
}

pub view Wheel() {
  <section class="panel wheel" aria-label="Rhythm">
    <svg viewBox="-150 -150 300 300" role="img" aria-label="One cycle, drawn round a wheel">
      <circle class="track" r={mortar_radius}/>
      <Marks/>
      for at, action in @rhythm.score.actions key action {
        <Bead action={action} start={@rhythm.timing.starts[at]}/>
      }
      if editor.desk.verdict is :solved(_, limit) {
        for i, bound in limit key i { <ChainStep bound={bound}/> }
      }
      <Needle/>
      if not @rhythm.score.actions.is_empty() {
        <text class="period" y="8">{@period}</text>
        <text class="unit" y="29">"ticks a cycle"</text>
      }
    </svg>
    <p class="pace">
      if @is_edit_late {
        "Starts after the next cycle"
      } else if @is_rhythm_pending {
        "Starts with the next cycle"
      } else {
        if not editor.desk.is_solved() { "Last valid: " }
        "{@blows_a_minute.to_fixed(0)} blows a minute"
      }
    </p>
  </section>
}

view Marks() {
  if @period > most_marks { return }
  for tick in 0..@period {
    <line class="mark" y1="-88" y2="-116" transform="rotate({degrees(tick)})"/>
  }
}

// A stretch of a ring. It's drawn from the top and then turned, so that it can slide into place.
view Stretch(radius: F64, from: F64, sweep: F64) {
  (x, y) = point(sweep, radius)
  is_large = if sweep > 180.0 { 1 } else { 0 }

  <path
    class="stretch"
    d="M0 {-radius}A{radius} {radius} 0 {is_large} 1 {x.to_fixed(1)} {y.to_fixed(1)}"
    style.rotate="{from.round_to(1)}deg"
  />
}

// The outer track is the mortar, so a bead there is as long as its action's stay.
view Bead(action: Action, start: Int) {
  is_call = action.kind.tool == :nothing
  radius = if is_call { call_radius } else { mortar_radius }
  sweep = degrees(if is_call { action.kind.effort } else { action.kind.stay })
  (x, y) = point(degrees(start) + sweep / 2.0, radius)

  <g class="bead kind-{action.kind.name}" class.call={is_call}>
    <title>"{action.name()}, on tick {start}"</title>
    <Stretch radius={radius} from={degrees(start)} sweep={max(sweep - 1.0, sweep / 2.0)}/>
    if sweep >= 14.0 {
      <g class="badge-icon" style.translate="{x - 9.0}px {y - 9.0}px">
        <KindIcon kind={action.kind}/>
      </g>
    }
  </g>
}

// A maximum runs backward, so it's drawn a little further out.
view ChainStep(bound: Bound) {
  from = degrees(@rhythm.timing.starts[bound.from] + min(bound.ticks, 0))
  sweep = min(degrees(bound.ticks.abs()), 360.0)
  radius = if bound.ticks < 0 { chain_radius + 8.0 } else { chain_radius }

  if sweep < 4.0 { return }

  (x, y) = point(from + sweep / 2.0, radius)

  <g class="chain-step" class.spacing={bound.cause == :spacing}>
    <Stretch radius={radius} from={from + 1.5} sweep={sweep - 3.0}/>
    if sweep >= 14.0 {
      <g style.translate="{x}px {y}px">
        <circle r="10"/>
        <text y="4">
          if bound.ticks < 0 { "−" } {bound.ticks.abs()}
        </text>
      </g>
    }
  </g>
}

view Needle() {
  cycle = @playing_cycle else return

  if cycle.rhythm.score.actions.is_empty() { return }

  turned = min((playback.position - F64(cycle.origin)) / F64(cycle.rhythm.timing.period), 1.0)

  <line
    class="needle"
    class.pending={@is_rhythm_pending}
    y1="-56"
    y2="-122"
    transform="rotate({(turned * 360.0).to_fixed(1)})"
  />
}
