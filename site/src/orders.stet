// An order gives, for each place, the present position of the card that's to go there.

// The order that the cards are in now.
pub fn present(count: Size) -> List<Size> { List.filled_by(count, at => Size(at)) }

pub fn dragged(order: [Size], from: Size, to: Size) -> List<Size> {
  require from < order.size and to < order.size
  claim result.size == order.size

  var moved = order.list()
  card = moved.remove(from)
  moved.insert(to, card)
  moved
}

// The most cards that are in order already can stay, and each of the others takes one drag.
pub fn fewest_drags(order: [Size]) -> Int {
  // For each number of cards that could stay, the leftmost card that those could end on.
  var ends = List<Size>()
  for card in order {
    if ends.find_where(end => end > card) is some(at) { ends[at] = card } else { ends.push(card) }
  }

  order.size - ends.size
}
