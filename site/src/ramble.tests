import ./helpers { full_score, read_score }

fn after_walks(written: Str, count: Int) -> Search {
  var search = Search(read_score(written))
  for seed in 0..count { walk(edit search, seed) }
  search
}

test "a few walks find an order of sixteen cards that never leaves the mortar idle" {
  expect after_walks(full_score, 10).shortest() == 32
}

test "walks go round the pinned cards" {
  search = after_walks("s1f.s2f.s3.s4.k1.k2.k3.k4.p1.p2.p3.p4.p5.p6.p7.p8f_", 10)
  best = search.best else panic("nothing was found")

  // The two pinned strikes leave the mortar idle for 4 ticks.
  expect best.period == 36 and best.order[..2] == [0, 1] and best.order[15] == 15
}

test "walks mend contradictions that no one drag can" {
  search = after_walks("s1.s2.p1.k1.k2.p2.s3.s4.p3.w1_0-2-2-3.3-5-2-3.6-8-2-3", 30)
  expect search.own_period is none and search.best?.period == 24
}
