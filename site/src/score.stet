// A score is what the player lays out: actions in order, and the waits that join them. It has no
// times in it, and its waits may contradict each other.
import ./actions { Action, Kind, Number, max_actions }

pub const longest_wait = 99
pub const max_waits = 32

pub type Ticks = Int where 0 <= it <= longest_wait, "A wait is from 0 to 99 whole ticks."

// The action at position `to` lands from `least` to `most` ticks after the one at `from`.
pub data Wait {
  from: Size,
  to: Size,
  least: Ticks,
  most: Ticks? = none,
  reaches_next_cycle: Bool = false,
}

// How many times the wait crosses the end of the cycle.
pub fn Wait.laps(self) -> Int {
  if @reaches_next_cycle { 1 } else { 0 }
}

pub fn Wait.has_ends_of(self, other: Wait) -> Bool {
  @from == other.from and @to == other.to and @reaches_next_cycle == other.reaches_next_cycle
}

// Whether the wait is for the very next time that its second action comes round.
pub fn Wait.is_for_next_turn(self) -> Bool { @reaches_next_cycle == (@to <= @from) }

pub fn Wait.skips_a_turn(self) -> Bool { @reaches_next_cycle and @from < @to }

// `pins` says of each action whether the search for a faster order has to leave it in its place.
pub type Score {
  pub readonly actions: List<Action> = [],
  pub readonly waits: List<Wait> = [],
  pub readonly pins: List<Bool> = [],
}
  claim @actions.size <= max_actions and @waits.size <= max_waits and @pins.size == @actions.size
  claim every wait in @waits { wait.from < @actions.size and wait.to < @actions.size }
  claim every later in 0..@actions.size {
    every earlier in 0..later { @actions[earlier] != @actions[later] }
  }

pub fn Score.new() -> Score { Score {} }

// Returns none unless the parts make a score.
pub fn Score.checked(actions: [Action], waits: [Wait], pins: [Bool]) -> Score? {
  claim if result is some(score) {
    score.actions == actions and score.waits == waits and score.pins == pins
  }

  claim every score: Score {
    if score.actions == actions and score.waits == waits and score.pins == pins { result == score }
  }

  if actions.size > max_actions or waits.size > max_waits or pins.size != actions.size {
    return none
  }

  if waits.any(wait => wait.from >= actions.size or wait.to >= actions.size) { return none }
  for at, action in actions {
    if actions[..at].has(action) { return none }
  }

  Score { actions, waits, pins }
}

pub fn Score.without_pins(self) -> Score {
  claim result.actions == @actions and result.waits == @waits and not result.pins.has(true)

  Score { ..self, pins: List.filled(@actions.size, false) }
}

pub fn Score.is_pinned(self, action: Action) -> Bool {
  @actions.find(action) is some(at) and @pins[at]
}

pub fn Score.toggle_pin(edit self, position: Size) {
  require position < @actions.size
  claim @actions == old @actions and @waits == old @waits
  claim @pins == (old @pins).with_item_at(position, not old @pins[position])

  @pins[position] = not @pins[position]
}

// Two actions in words, as in "Pat 1 → Strike 2".
pub fn Score.route(self, from: Size, to: Size) -> Text {
  "{@actions[from].name()} → {@actions[to].name()}"
}

// Adds an action at the end, under the lowest number that's free. Returns none if there's no room.
pub fn Score.add_action(edit self, kind: Kind) -> ignorable Action? {
  claim @waits == old @waits
  claim if result is some(added) { @actions == old @actions + [added] and added.kind == kind }
  claim if result is not none { @pins == old @pins + [false] }

  if @actions.size >= max_actions { return none }
  added = try @first_free(kind)
  @actions.push(added)
  @pins.push(false)
  added
}

// Gives the action at this position a new job, under the lowest number that's free for it.
pub fn Score.change_kind(edit self, position: Size, kind: Kind) {
  require position < @actions.size
  claim @waits == old @waits and @pins == old @pins
  claim @actions == (old @actions).with_item_at(position, @actions[position])
  claim @actions[position].kind == kind
  claim if (old @actions)[position].kind == kind {
    self == old self
  } else {
    is_first_free(old @actions, @actions[position])
  }

  claim never panics

  if @actions[position].kind == kind { return }
  @actions[position] = @first_free(kind) else panic("15 other cards can't take 16 numbers")
}

fn Score.first_free(self, kind: Kind) -> Action? {
  claim if result is some(free) { free.kind == kind and is_first_free(@actions, free) }
  claim if result is none {
    every action in @actions { action.kind == kind }
  }

  for number in 1..=max_actions {
    action = Action { kind, number: Number(number) }
    if not @actions.has(action) { return action }
  }

  // The kind's 16 names fill the score.
  spec names = List.filled_by(max_actions, at => Action { kind, number: Number(at + 1) })
  proof pigeonhole(names, name => name, @actions)
  none
}

// None of the actions has this name, but each lower number of its kind is taken.
spec fn is_first_free(actions: [Action], free: Action) -> Bool {
  not actions.has(free) and every number: Number {
    number >= free.number or actions.has(Action { kind: free.kind, number })
  }
}

// The action's waits and its pin go with it.
pub fn Score.remove_action(edit self, position: Size) {
  require position < @actions.size
  claim @actions == (old @actions).without(position) and @pins == (old @pins).without(position)

  spec kept = (old @waits).filter(wait => wait.from != position and wait.to != position)
  claim @waits.size == kept.size and every at, wait in @waits {
    @actions[wait.from] == (old @actions)[kept[at].from]
      and @actions[wait.to] == (old @actions)[kept[at].to]
      and wait == Wait { ..kept[at], from: wait.from, to: wait.to }
  }

  @actions.remove(position)
  @pins.remove(position)
  @waits = @waits.filter(wait => wait.from != position and wait.to != position).map(wait => Wait {
    ..wait,
    from: after_removal(wait.from, position),
    to: after_removal(wait.to, position),
  })
}

fn after_removal(position: Size, removed: Size) -> Size {
  if position > removed { position - 1 } else { position }
}

// Each wait follows its two actions. One that was for its second action's next turn still is, so
// moving the last action to the front only changes where the loop is cut. But no wait reaches past
// the next cycle, so one that skips a turn stops doing so if its actions swap sides. Returns the
// positions of those.
pub fn Score.move_action(edit self, from: Size, to: Size) -> ignorable List<Size> {
  require from < @actions.size and to < @actions.size
  claim @actions[to] == old @actions[from] and @actions.without(to) == (old @actions).without(from)
  claim @pins[to] == old @pins[from] and @pins.without(to) == (old @pins).without(from)
  claim @waits.size == old @waits.size and every at, wait in @waits {
    before = (old @waits)[at]
    @actions[wait.from] == (old @actions)[before.from]
      and @actions[wait.to] == (old @actions)[before.to]
      and wait.least == before.least
      and wait.most == before.most
      and (not before.is_for_next_turn() or wait.is_for_next_turn())
      and (before.is_for_next_turn() or wait.reaches_next_cycle == before.reaches_next_cycle)
  }

  // The result has just the waits that were for a later turn, and are now for the next.
  claim every at: Size {
    result.has(at)
      == (at < @waits.size
        and (old @waits)[at].reaches_next_cycle
        and not (old @waits)[at].is_for_next_turn()
        and @waits[at].is_for_next_turn())
  }

  var lost_skips = List<Size>()
  for at, wait in @waits {
    if wait.skips_a_turn() and not wait.after_move(from, to).skips_a_turn() { lost_skips.push(at) }
  }

  moved = @actions.remove(from)
  @actions.insert(to, moved)
  pin = @pins.remove(from)
  @pins.insert(to, pin)
  @waits = @waits.map(wait => wait.after_move(from, to))
  lost_skips
}

fn Wait.after_move(self, from: Size, to: Size) -> Wait {
  @between(after_move(@from, from, to), after_move(@to, from, to))
}

// The same wait, once its actions have moved to these positions.
fn Wait.between(self, from: Size, to: Size) -> Wait {
  reaches_next_cycle = if @is_for_next_turn() { to <= from } else { @reaches_next_cycle }
  Wait { ..self, from, to, reaches_next_cycle }
}

fn after_move(position: Size, from: Size, to: Size) -> Size {
  if position == from { return to }
  closed_up = after_removal(position, from)
  if closed_up >= to { closed_up + 1 } else { closed_up }
}

// The other score is this one in an allowed order, which is one that the search may offer.
pub spec fn Score.allows(self, other: Score) -> Bool {
  other.actions.size == @actions.size
    and (every action in @actions { other.actions.has(action) })
    and (every action in other.actions { @actions.has(action) })
    and other.pins == @pins
    and (every at, action in @actions { not @pins[at] or other.actions[at] == action })
    and other.waits.size == @waits.size
    and every at, wait in @waits {
      moved = other.waits[at]
      other.actions[moved.from] == @actions[wait.from]
        and other.actions[moved.to] == @actions[wait.to]
        and moved.least == wait.least
        and moved.most == wait.most
        and (not wait.is_for_next_turn() or moved.is_for_next_turn())
        and (not wait.skips_a_turn() or moved.skips_a_turn())
        and (wait.is_for_next_turn() or moved.reaches_next_cycle == wait.reaches_next_cycle)
    }
}

// The other score's first cards are the ones that this score has at these positions.
pub spec fn Score.leads_to(self, opening: [Size], other: Score) -> Bool {
  opening.size <= other.actions.size and every place, card in opening {
    card < @actions.size and other.actions[place] == @actions[card]
  }
}

// An order gives, for each place, the present position of the card that's to go there. Returns none
// unless it's an allowed one.
pub fn Score.reordered(self, order: [Size]) -> Score? {
  require order.size == @actions.size
  claim if result is some(other) { @allows(other) and @leads_to(order, other) }
  claim every other: Score {
    if @allows(other) and @leads_to(order, other) { result == other }
  }

  places = try places_in(order)
  if order.any(card => @pins[card] and places[card] != card) { return none }
  if @waits.any(wait => wait.skips_a_turn() and places[wait.to] < places[wait.from]) { return none }
  waits = @waits.map(wait => wait.between(places[wait.from], places[wait.to]))
  Score { actions: order.map(card => @actions[card]), waits, pins: @pins }
}

// The place that an order gives to each card, or none unless it has each just once.
fn places_in(order: [Size]) -> List<Size>? {
  claim match result {
    some(places) => places.size == order.size
      and (every card, place in places { place < order.size and order[place] == card })
      and every place, card in order { card < order.size and places[card] == place }
    none => not (order.all_distinct(card => card) and every card in order { card < order.size })
  }

  var places = List.filled(order.size, Size(0))
  for place, card in order {
    invariant every done in 0..place { order[done] < order.size and places[order[done]] == done }

    if card >= order.size or order[..place].has(card) { return none }
    places[card] = place
  }

  proof pigeonhole_in_range(order, card => card, 0, order.size)
  places
}

// The shortest wait from one action to the other's next turn, or none if either isn't in the score.
pub fn Score.wait_between(self, first: Action, second: Action) -> Wait? {
  (from, to) = (try @actions.find(first), try @actions.find(second))
  Wait { from, to, least: 0, reaches_next_cycle: to <= from }
}

// Returns the new wait's position, or none if there's no room.
pub fn Score.add_wait(edit self, wait: Wait) -> ignorable Size? {
  require wait.from < @actions.size and wait.to < @actions.size

  if @waits.size >= max_waits { return none }
  @waits.push(wait)
  @waits.size - 1
}

pub fn Score.replace_wait(edit self, position: Size, wait: Wait) {
  require position < @waits.size and wait.from < @actions.size and wait.to < @actions.size

  @waits[position] = wait
}

pub fn Score.remove_wait(edit self, position: Size) {
  require position < @waits.size

  @waits.remove(position)
}

// Whether the scores have the same cards and waits, wherever they lie and whenever they were drawn.
// Pins make no difference.
pub fn Score.is_reordering_of(self, other: Score) -> Bool {
  spec has_same_cards = @actions.size == other.actions.size
    and every action in @actions { other.actions.has(action) }
  spec has_same_waits = is_permutation(@meanings(), other.meanings())
  claim result == (has_same_cards and has_same_waits)

  (own, others) = (@meanings(), other.meanings())
  @actions.size == other.actions.size
    and @actions.all(action => other.actions.has(action))
    and (own + others).all(
      meaning => own.count(it => it == meaning) == others.count(it => it == meaning)
    )
}

// What each wait asks for, wherever its cards are.
fn Score.meanings(self) -> List<(Action, Action, Ticks, Ticks?, Bool)> {
  @waits.map(
    wait => (@actions[wait.from], @actions[wait.to], wait.least, wait.most, wait.is_for_next_turn())
  )
}
