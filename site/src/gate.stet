// Leaves out any sound that would be heard too soon after another. The ticks keep the team's
// limits, but after a stall the audio's clock is behind them, so the limits are kept on that clock
// too. Times are in microseconds.
import ./actions { Kind, Player, spacing }
import ./tempo

const shortest_tick = 1_000_000 / tempo.fastest
const longest_tick = 1_000_000 / tempo.slowest

// A sound may come this much too soon, which leaves room for the clocks to be kept lined up.
const leeway = 19_000

// A sound that was heard on its tick can't really be too close to a later one on its own tick. So
// it holds others back for no longer than this, though the audio's clock left out a stall between
// them. That's still as long as anything stays in the mortar.
const longest_needless_hold = 3 * longest_tick

// A sound counts as heard on its tick if it was no later than this.
const promptness = 10_000

// A sound that's due at a time on the page's clock, and starts at one on the audio's.
pub data Sent { kind: Kind, due: Int, start: Int }

// How long the latest sound keeps the mortar or its rabbit busy. The tempo may yet change, so a
// tick counts as the shortest until it has come.
data Hold { due: Int, start: Int, length: Int, ticks_to_come: Int, was_prompt: Bool = false }

fn Hold.of(sound: Sent, ticks: Int) -> Hold {
  Hold { due: sound.due, start: sound.start, length: ticks * shortest_tick, ticks_to_come: ticks }
}

fn Hold.end(self) -> Int {
  @start + if @was_prompt { min(@length, longest_needless_hold) } else { @length }
}

type Place = mortar | rabbit(Player)

pub type Gate {
  holds: Map<Place, Hold> = Map(),
  // Every sound that was ever let through. Only proofs see this.
  history: ProofOnly<List<Sent>> = proof_only([]),
}
  claim every j, later in @history {
    every earlier in @history[..j] { is_clear_of(earlier, later) }
  }
  claim every sound in @history {
    is_held(@holds, :rabbit(sound.kind.player), sound.start + sound.kind.effort * shortest_tick)
      and (sound.kind.tool == :nothing
        or is_held(@holds, :mortar, sound.start + sound.kind.stay * shortest_tick))
  }

// Two sounds keep the team's limits at the fastest tempo, to within the leeway.
spec fn is_clear_of(earlier: Sent, later: Sent) -> Bool {
  ticks = spacing(earlier.kind, later.kind)
  ticks == 0 or later.start - earlier.start >= ticks * shortest_tick - leeway
}

spec fn is_held(holds: Map<Place, Hold>, place: Place, until: Int) -> Bool {
  holds.get(place) is some(hold) and hold.start + min(hold.length, longest_needless_hold) >= until
}

pub fn Gate.new() -> Gate { Gate {} }

// Says whether the sound is to be played.
pub fn Gate.admit(edit self, sound: Sent) -> Bool {
  claim @history == if result { old @history + [sound] } else { old @history }

  kind = sound.kind
  if @is_busy(:rabbit(kind.player), sound.start) { return false }
  if kind.tool != :nothing {
    if @is_busy(:mortar, sound.start) { return false }
    @holds[:mortar] = Hold.of(sound, kind.stay)
  }

  @holds[:rabbit(kind.player)] = Hold.of(sound, kind.effort)
  @history = proof_only(@history + [sound])
  true
}

fn Gate.is_busy(self, place: Place, start: Int) -> Bool {
  @holds.get(place) is some(hold) and start < hold.end() - leeway
}

// Call this for every tick, after its own sounds.
pub fn Gate.count_tick(edit self, ticks_a_second: tempo.Tempo) {
  for _, edit hold in @holds {
    if hold.ticks_to_come <= 0 { continue }
    hold.ticks_to_come -= 1
    hold.length += 1_000_000 / ticks_a_second - shortest_tick
  }
}

// The ticks after a stop belong to another performance.
pub fn Gate.stop_counting(edit self) {
  for _, edit hold in @holds { hold.ticks_to_come = 0 }
}

// Notes which sounds have been heard on their ticks, given the time on each clock.
pub fn Gate.listen(edit self, now: Int, audio_now: Int) {
  for _, edit hold in @holds {
    played = audio_now - hold.start
    if played >= 0 and now - played <= hold.due + promptness { hold.was_prompt = true }
  }
}

// However the audio stalls, a hand and a mallet start at least 60 ms apart.
pub proof fn no_hand_is_heard_with_a_mallet(gate: Gate, hand: Sent, mallet: Sent) {
  require gate.history.has(hand) and hand.kind.tool == :hand
  require gate.history.has(mallet) and mallet.kind.tool == :mallet
  claim hand.start - mallet.start >= 60_000 or mallet.start - hand.start >= 60_000
}
