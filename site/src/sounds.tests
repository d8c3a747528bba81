fn loudness(samples: [F64]) -> F64 {
  var energy = 0.0
  for sample in samples { energy += sample * sample }
  (energy / F64(samples.size)).sqrt()
}

// A sound that crosses zero more often is brighter.
fn brightness(sound: Sound) -> Int {
  samples = render(sound)
  List.filled_by(3200, i => samples[i] * samples[i + 1] < 0.0).count(crosses => crosses)
}

test "every sound is heard at once, never clips, and dies away without a click" {
  sound = each(Sound.strike, :counter, :pat, :splash, :shout(:yoisho), :shout(:hai), :shout(:sore))
  samples = render(sound)
  expect samples.all(sample => sample.abs() <= 0.81)
  expect loudness(samples[..960]) > 0.02
  expect loudness(samples[samples.size - 320..]) < 0.003
}

test "the sounds can be told apart by their pitch" {
  expect brightness(:strike) < brightness(:counter) < brightness(:pat) < brightness(:splash)
}

test "a counter has its own sound, and calls take the shouts in turn" {
  expect sound_of(Action { kind: :counter, number: 2 }) == :counter
  expect sound_of(Action { kind: :call, number: 2 }) == :shout(:hai)
  expect sound_of(Action { kind: :call, number: 4 }) == :shout(:yoisho)
}
