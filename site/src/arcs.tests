import ./helpers { score_of }

fn levels(pairs: [(Size, Size)]) -> List<Int> {
  waits = pairs.map(((from, to)) => Wait { from, to, least: 1, reaches_next_cycle: to <= from })
  arcs = lay_out(score_of([:strike, :pat, :counter, :splash], waits), [])
  arcs.sorted_by(arc => if arc.subject is :wait(at) { at } else { 0 }).map(arc => arc.level)
}

test "neighbors share a level, and a longer arc goes over them" {
  expect levels([(0, 3), (0, 1), (1, 2), (0, 2)]) == [2, 0, 0, 1]
}

test "arcs above and below the cards don't crowd each other" {
  expect levels([(0, 3), (3, 0)]) == [0, 0]
}

test "an arc makes way for a loop on its own card" {
  expect levels([(1, 1), (1, 0), (1, 1), (3, 2)]) == [0, 2, 1, 0]
}

test "a label gives the range of a wait" {
  expect label_of(Wait { from: 0, to: 1, least: 3 }) == "3+"
  expect label_of(Wait { from: 0, to: 1, least: 3, most: 5 }) == "3–5"
  expect label_of(Wait { from: 0, to: 1, least: 3, most: 3 }) == "=3"
}
