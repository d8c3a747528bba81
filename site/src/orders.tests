test "a drag takes one card to its new place" {
  expect dragged(present(4), 0, 2) == [1, 2, 0, 3] and dragged(present(4), 3, 1) == [0, 3, 1, 2]
}

test "the fewest drags are those that trying every drag finds, for each order of six cards" {
  var seen = Set.of([present(6)]), latest: List<List<Size>> = [present(6)], drags = 0
  while not latest.is_empty() {
    var next = List<List<Size>>()
    for order in latest {
      expect fewest_drags(order) == drags
      for from in 0..6 {
        for to in 0..6 {
          moved = dragged(order, from, to)
          if not seen.has(moved) { next.push(moved) }
          seen.add(moved)
        }
      }
    }

    latest = next
    drags += 1
  }

  expect seen.size == 720
}
