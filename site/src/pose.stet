// Where everyone is at a moment of the performance. Times are in ticks, with fractions.
import ./actions { Action, Kind, Player }
import ./performance { Cue }

// How far a player's mallet or hand has gone, from 0 at rest to 1 on the dough. Past a half, it's
// inside the mortar. That lasts no longer than the action's stay, and comes half a tick early, so
// that the blow is heard as it lands.
pub fn reach(cues: [Cue], player: Player, time: F64) -> F64 {
  var furthest = 0.0
  for cue in cues {
    kind = cue.action.kind
    if kind.player == player {
      furthest = max(furthest, reach_of(kind, time - F64(cue.tick)))
    }
  }

  furthest
}

fn reach_of(kind: Kind, age: F64) -> F64 {
  until_clear = F64(kind.stay) - age
  match kind.tool {
    // A mallet gathers speed on the way down, and loses it on the way up.
    :mallet => ramp(min(1.0 + age / 1.5, (until_clear + 1.3) / 2.6)).pow(2.0)
    :hand => ramp(min(1.0 + age / 0.9, until_clear / 1.05))
    :nothing => 0.0
  }
}

fn ramp(amount: F64) -> F64 { amount.clamp(0.0, 1.0) }

// An action that has just landed. `progress` runs from 0 to 1 while its effect is seen.
pub data Echo { action: Action, progress: F64 }

const echo_ticks = 4.0

// The latest action of this kind, if its effect still shows.
pub fn echo(cues: [Cue], kind: Kind, time: F64) -> Echo? {
  cue = try cues.last_where(cue => cue.action.kind == kind and F64(cue.tick) <= time)
  progress = (time - F64(cue.tick)) / echo_ticks
  if progress < 1.0 { Echo { action: cue.action, progress } } else { none }
}
