// The stage, and the controls that start it and set its tempo.
import icons { Icon }
import ./playback
import ./stage { Stage }
import ./tempo

pub view Theater() {
  <section class="theater" aria-label="Performance">
    <Stage/>
    <div class="transport">
      <button class="primary" on.click={playback.toggle()}>
        <Icon name={if playback.is_playing { icons.square } else { icons.play }}/>
        if playback.is_playing { "Stop" } else { "Start pounding" }
      </button>
      <input
        type="range"
        aria-label="Ticks a second"
        min={tempo.slowest}
        max={tempo.fastest}
        value={playback.ticks_a_second}
        on.input={playback.set_tempo(value)}
      />
      <span class="tempo">"{playback.ticks_a_second} ticks a second"</span>
      <button
        class="ghost icon"
        aria-label="Mute"
        aria-pressed={playback.is_muted}
        on.click={playback.toggle_mute()}
      >
        <Icon name={if playback.is_muted { icons.volume_x } else { icons.volume_2 }}/>
      </button>
    </div>
  </section>
}
