// Leaves out any sound that would be heard too soon after another. The ticks keep the team's
// limits, but after a stall the audio's clock is behind them, so the limits are kept on that clock
// too. Times are in microseconds.
import ./actions { Kind, Player, spacing }
import ./tempo

const shortest_tick_us = 1_000_000 / tempo.fastest
const longest_tick_us = 1_000_000 / tempo.slowest

// README.md promises the team's limits to within 20 ms. The gate lets a sound come nearly that much
// too soon, which leaves room for the clocks to be kept lined up. It keeps the rest spare, since
// ticks and times are rounded here.
const promised_us = 20_000
const spare_us = 1_000
const leeway_us = promised_us - spare_us

// A sound counts as heard on time if it was no more than this after its tick.
const on_time_within_us = 10_000

// The audio's clock leaves out a stall, so the sounds on either side of one seem closer than they
// are. If both are on their ticks they can't really be too close. So a sound that was heard on time
// keeps others out for no longer than this, which is still as long as anything stays in the mortar.
const longest_busy_if_on_time_us = 3 * longest_tick_us

pub data Sent { kind: Kind, due_page_us: Int, start_audio_us: Int }

// How long its latest sound keeps the mortar or a rabbit busy.
data Busy {
  due_page_us: Int,
  start_audio_us: Int,
  length_us: Int,
  // The tempo may yet change, so the length takes this many of its ticks to be the shortest that
  // there are. `count_tick` puts in each one's real length.
  guessed_ticks: Int,
  was_heard_on_time: Bool = false,
}

fn Busy.of(sound: Sent, ticks: Int) -> Busy {
  Busy {
    due_page_us: sound.due_page_us,
    start_audio_us: sound.start_audio_us,
    length_us: ticks * shortest_tick_us,
    guessed_ticks: ticks,
  }
}

fn Busy.end_audio_us(self) -> Int {
  @start_audio_us
    + if @was_heard_on_time { min(@length_us, longest_busy_if_on_time_us) } else { @length_us }
}

type Place = mortar | rabbit(Player)

pub type Gate {
  places: Map<Place, Busy> = Map(),
  // Every sound that was ever let through. Only proofs see this.
  history: ProofOnly<List<Sent>> = proof_only([]),
}
  claim every j, later in @history {
    every earlier in @history[..j] { is_clear_of(earlier, later) }
  }
  claim every sound in @history {
    stays_busy(@places, :rabbit(sound.kind.player), sound, sound.kind.effort)
      and (sound.kind.tool == :nothing or stays_busy(@places, :mortar, sound, sound.kind.stay))
  }

// Two sounds keep the team's limits at the fastest tempo, to within the leeway.
spec fn is_clear_of(earlier: Sent, later: Sent) -> Bool {
  ticks = spacing(earlier.kind, later.kind)
  ticks == 0
    or later.start_audio_us - earlier.start_audio_us >= ticks * shortest_tick_us - leeway_us
}

// The place is busy for at least this many of the shortest ticks after the sound starts.
spec fn stays_busy(places: Map<Place, Busy>, place: Place, sound: Sent, ticks: Int) -> Bool {
  places.get(place) is some(busy)
    and busy.start_audio_us + min(busy.length_us, longest_busy_if_on_time_us)
      >= sound.start_audio_us + ticks * shortest_tick_us
}

pub fn Gate.new() -> Gate { Gate {} }

// Says whether the sound is to be played.
pub fn Gate.admit(edit self, sound: Sent) -> Bool {
  claim @history == if result { old @history + [sound] } else { old @history }

  kind = sound.kind
  if @is_too_soon(sound, :rabbit(kind.player)) { return false }
  if kind.tool != :nothing {
    if @is_too_soon(sound, :mortar) { return false }
    @places[:mortar] = Busy.of(sound, kind.stay)
  }

  @places[:rabbit(kind.player)] = Busy.of(sound, kind.effort)
  @history = proof_only(@history + [sound])
  true
}

fn Gate.is_too_soon(self, sound: Sent, place: Place) -> Bool {
  @places.get(place) is some(busy) and sound.start_audio_us < busy.end_audio_us() - leeway_us
}

// Call this for every tick, after its own sounds.
pub fn Gate.count_tick(edit self, ticks_a_second: tempo.Tempo) {
  for _, edit busy in @places {
    if busy.guessed_ticks <= 0 { continue }
    busy.guessed_ticks -= 1
    busy.length_us += 1_000_000 / ticks_a_second - shortest_tick_us
  }
}

// The ticks after a stop belong to another performance, so the guesses stand.
pub fn Gate.stop_counting(edit self) {
  for _, edit busy in @places { busy.guessed_ticks = 0 }
}

// Takes the present time on each clock.
pub fn Gate.note_sounds_on_time(edit self, now_page_us: Int, now_audio_us: Int) {
  for _, edit busy in @places {
    played_us = now_audio_us - busy.start_audio_us
    heard_page_us = now_page_us - played_us
    if played_us >= 0 and heard_page_us <= busy.due_page_us + on_time_within_us {
      busy.was_heard_on_time = true
    }
  }
}

// README.md's promise, with nothing rounded and none of this file's numbers.
pub proof fn keeps_limits_within_20_ms(gate: Gate, first: Size, second: Size) {
  require first < second < gate.history.size

  spec earlier = gate.history[first]
  spec later = gate.history[second]
  spec ticks = spacing(earlier.kind, later.kind)
  claim ticks == 0
    or (later.start_audio_us - earlier.start_audio_us + 20_000) * tempo.fastest >= ticks * 1_000_000
}

// However the audio stalls, a hand and a mallet start at least 60 ms apart.
pub proof fn no_hand_is_heard_with_a_mallet(gate: Gate, hand: Sent, mallet: Sent) {
  require gate.history.has(hand) and hand.kind.tool == :hand
  require gate.history.has(mallet) and mallet.kind.tool == :mallet
  claim hand.start_audio_us - mallet.start_audio_us >= 60_000
    or mallet.start_audio_us - hand.start_audio_us >= 60_000
}
