test "a clock that drifts for ten minutes is followed closely, and never in a jump" {
  (speed, step) = (each(0.999, 1.001), each(3.0, 43.0, 90.0))
  var clock = AudioClock(), last = 0.0
  for frame in 0..36_000 {
    now = F64(frame) * 1000.0 / 60.0
    lead = clock.follow(now, (now * speed / step).floor() * step - now) else panic("a stall")
    expect (lead - (now * speed - now)).abs() < 20.0 and (lead - last).abs() < 1.0
    last = lead
  }
}

test "there's no lead during a stall, and the new one is known as soon as it's over" {
  var clock = AudioClock()
  expect clock.follow(0.0, 500.0) == 500.0
  expect clock.follow(200.0, 300.0) is none
  expect clock.follow(216.0, 295.0) == 295.0
}
