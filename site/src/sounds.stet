// Works out every sample of the page's sounds. Times are in seconds, and pitches in hertz.
import math { tau }
import random
import ./actions { Action, Shout }

pub const sample_rate = 32_000

const seconds = 0.45

pub type Sound = strike | counter | pat | splash | shout(Shout)

pub fn sound_of(action: Action) -> Sound {
  match action.kind {
    :strike => :strike
    :counter => :counter
    :pat => :pat
    :splash => :splash
    :call => :shout(action.shout())
  }
}

pub fn render(sound: Sound) -> List<F64> {
  match sound {
    :strike => level(thump(74.0), peak: 0.8)
    :counter => level(thump(104.0), peak: 0.75)
    :pat => level(slap(), peak: 0.5)
    :splash => level(slosh(), peak: 0.35)
    :shout(shout) => level(voice(syllables(shout)), peak: 0.35)
  }
}

// Calls `sample` with each moment in turn, and with some white noise to shape.
fn record(sample: fn(F64, F64) -> F64) -> List<F64> {
  var noise = random.new(1), samples = List<F64>()
  while F64(samples.size) < seconds * F64(sample_rate) {
    samples.push(sample(F64(samples.size) / F64(sample_rate), noise.float() * 2.0 - 1.0))
  }

  samples
}

fn level(samples: [F64], peak: F64) -> List<F64> {
  var loudest = 0.0
  for sample in samples { loudest = max(loudest, sample.abs()) }
  samples.map(sample => sample * peak / loudest)
}

fn decay(time: F64, life: F64) -> F64 { (-time / life).exp() }

fn ring(time: F64, pitch: F64, life: F64) -> F64 { (tau * pitch * time).sin() * decay(time, life) }

// A band-pass filter, of the state-variable kind, whose pitch can change as it runs.
type Resonator { low: F64 = 0.0, band: F64 = 0.0 }

fn Resonator.pass(edit self, input: F64, pitch: F64, width: F64) -> F64 {
  step = 2.0 * (tau / 2.0 * pitch / F64(sample_rate)).sin()
  @low += step * @band
  @band += step * (input - @low - width * @band)
  @band * width
}

// A blow is the dough's thud, whose pitch drops as it gives, over the knock of the wooden mortar.
fn thump(pitch: F64) -> List<F64> {
  var smack = Resonator {}
  record((time, noise) => {
    thud = (tau * pitch * (time + 0.03 * (1.0 - decay(time, 0.02)))).sin() * decay(time, 0.07)
    knock = 0.6 * ring(time, pitch * 3.1, 0.04) + 0.35 * ring(time, pitch * 6.7, 0.02)
    (1.3 * thud + knock + 2.0 * smack.pass(noise, 1200.0, 0.9) * decay(time, 0.012)).tanh()
  })
}

fn slap() -> List<F64> {
  var skin = Resonator {}
  record((time, noise) => {
    2.2 * skin.pass(noise, 2100.0, 0.7) * decay(time, 0.016) + 0.6 * ring(time, 390.0, 0.028)
  })
}

// Water is a hiss, and a few bubbles that rise in pitch as they burst.
fn slosh() -> List<F64> {
  var spray = Resonator {}
  record((time, noise) => {
    var sample = 1.6 * spray.pass(noise, 2400.0 + 4000.0 * time, 0.6) * decay(time, 0.06)
    for (start, pitch) in [(0.0, 620.0), (0.045, 1050.0), (0.085, 840.0), (0.14, 1400.0)] {
      age = time - start
      if age > 0.0 { sample += 0.45 * ring(age, pitch * (1.0 + 7.0 * age), 0.022) }
    }

    sample
  })
}

// The shape of the mouth at one moment. A vowel is told by its two formants, `low` and `high`.
data Mouth { time: F64, pitch: F64, low: F64, high: F64, tone: F64 = 1.0, hiss: F64 = 0.0 }

fn syllables(shout: Shout) -> List<Mouth> {
  match shout {
    :yoisho => [
      Mouth { time: 0.0, pitch: 280.0, low: 330.0, high: 2300.0, tone: 0.3 },
      Mouth { time: 0.05, pitch: 330.0, low: 580.0, high: 1000.0 },
      Mouth { time: 0.10, pitch: 345.0, low: 560.0, high: 1100.0 },
      Mouth { time: 0.15, pitch: 340.0, low: 360.0, high: 2500.0, tone: 0.7 },
      Mouth { time: 0.18, pitch: 340.0, low: 360.0, high: 2500.0, tone: 0.0, hiss: 0.35 },
      Mouth { time: 0.23, pitch: 400.0, low: 400.0, high: 1900.0, tone: 0.0, hiss: 0.35 },
      Mouth { time: 0.26, pitch: 415.0, low: 580.0, high: 1050.0 },
      Mouth { time: 0.40, pitch: 350.0, low: 520.0, high: 900.0, tone: 0.0 },
    ]
    :hai => [
      Mouth { time: 0.0, pitch: 360.0, low: 900.0, high: 1450.0, tone: 0.0, hiss: 0.15 },
      Mouth { time: 0.04, pitch: 410.0, low: 900.0, high: 1450.0 },
      Mouth { time: 0.12, pitch: 440.0, low: 820.0, high: 1650.0 },
      Mouth { time: 0.20, pitch: 390.0, low: 400.0, high: 2600.0, tone: 0.6 },
      Mouth { time: 0.25, pitch: 350.0, low: 350.0, high: 2700.0, tone: 0.0 },
    ]
    :sore => [
      Mouth { time: 0.0, pitch: 300.0, low: 500.0, high: 1300.0, tone: 0.0, hiss: 0.35 },
      Mouth { time: 0.05, pitch: 370.0, low: 580.0, high: 1000.0 },
      Mouth { time: 0.16, pitch: 390.0, low: 560.0, high: 980.0 },
      Mouth { time: 0.19, pitch: 340.0, low: 330.0, high: 1600.0, tone: 0.2 },
      Mouth { time: 0.22, pitch: 330.0, low: 560.0, high: 2200.0 },
      Mouth { time: 0.36, pitch: 290.0, low: 520.0, high: 2300.0, tone: 0.0 },
    ]
  }
}

// A voice is a buzz at the throat's pitch, which is shaped by the formants of the mouth.
fn voice(shapes: [Mouth]) -> List<F64> {
  var phase = 0.0, low = Resonator {}, high = Resonator {}, teeth = Resonator {}
  record((time, noise) => {
    mouth = mouth_at(shapes, time)
    phase += mouth.pitch / F64(sample_rate)
    buzz = (2.0 * (phase - phase.floor()) - 1.0 + 0.15 * noise) * mouth.tone
    low.pass(buzz, mouth.low, 0.25)
      + 1.2 * high.pass(buzz, mouth.high, 0.12)
      + mouth.hiss * teeth.pass(noise, 4200.0, 0.5)
  })
}

fn mouth_at(shapes: [Mouth], time: F64) -> Mouth {
  next = shapes.find_where(shape => shape.time > time) else return shapes[shapes.size - 1]
  (from, to) = (shapes[next - 1], shapes[next])
  share = (time - from.time) / (to.time - from.time)
  Mouth {
    time,
    pitch: blend(from.pitch, to.pitch, share),
    low: blend(from.low, to.low, share),
    high: blend(from.high, to.high, share),
    tone: blend(from.tone, to.tone, share),
    hiss: blend(from.hiss, to.hiss, share),
  }
}

fn blend(from: F64, to: F64, share: F64) -> F64 { from + (to - from) * share }
