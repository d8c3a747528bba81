fn bound(from: Size, to: Size, ticks: Int, laps: Int) -> Bound {
  Bound { from, to, ticks, laps, cause: if ticks < 0 { :maximum(0) } else { :minimum(0) } }
}

test "with no bounds, a cycle is one tick" {
  expect fastest(0, []) == :timed(Timing { period: 1, starts: [] }, [])
}

test "the longest loop sets the period" {
  (out, back, alone) = (bound(0, 1, 3, 0), bound(1, 0, 5, 1), bound(0, 0, 6, 1))
  expect fastest(2, [alone, out, back]) == :timed(Timing { period: 8, starts: [0, 3] }, [out, back])
}

test "a loop that spans two cycles is rounded up to whole ticks" {
  bounds = [bound(0, 1, 7, 1), bound(1, 0, 6, 1)]
  expect fastest(2, bounds) is :timed(Timing { period: 7, .. }, _)
}

test "a loop inside one cycle is a contradiction by itself" {
  (least, most) = (bound(0, 1, 5, 0), bound(1, 0, -4, 0))
  expect fastest(2, [least, most]) == :stuck([], [least, most])
}

test "bounds that only a fraction of a tick could satisfy are a contradiction" {
  bounds = [bound(0, 1, 7, 1), bound(1, 0, 6, 1), bound(1, 0, -7, -1), bound(0, 1, -6, -1)]
  expect fastest(2, bounds) is :stuck(_, _)
}
