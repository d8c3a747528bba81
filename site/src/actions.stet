// What the team can do, and how much room each action needs.
import json { Json }

pub table Player | label: Str {
  pounder        | "first pounder"
  second_pounder | "second pounder"
  turner         | "turner"
  caller         | "caller"
}

// What an action puts into the mortar.
pub type Tool = mallet | hand | nothing

// Both times are in ticks from the moment that the action lands. `stay` is how long it occupies the
// mortar, and `effort` is how long its player needs before doing anything else.
pub table Kind | label: Str | player: Player  | tool: Tool | stay: Int | effort: Int {
  strike       | "Strike"   | :pounder        | :mallet    | 2         | 6
  counter      | "Counter"  | :second_pounder | :mallet    | 2         | 6
  pat          | "Pat"      | :turner         | :hand      | 2         | 2
  splash       | "Splash"   | :turner         | :hand      | 3         | 4
  call         | "Call"     | :caller         | :nothing   | 0         | 4
}

// Whatever goes into the mortar takes up time there, or the rules that keep hands safe would be
// empty.
claim every kind: Kind { (kind.tool == :nothing) == (kind.stay <= 0) }

pub fn Kind.description(self) -> Text {
  place = if @stay == 0 { "Stays out of the mortar" } else { "In the mortar for {@stay} ticks" }

  "{place}. The {@player.label} is ready again after {@effort} ticks."
}

pub const max_actions = 16

pub type Number = Int where 1 <= it <= max_actions

// The number tells apart actions of one kind, and stays the same when the action is moved.
pub data Action { kind: Kind, number: Number }
pub Action is Json

pub fn Action.name(self) -> Text { "{@kind.label} {@number}" }

pub table Shout | word: Str {
  yoisho        | "Yoisho!"
  hai           | "Hai!"
  sore          | "Sore!"
}

// Calls take the three shouts in turn, by their numbers.
pub fn Action.shout(self) -> Shout { Shout.all[(@number - 1) % Shout.all.size] }

// The fewest ticks from an action of one kind to any later action of another. The mortar takes one
// thing at a time, and each player does one thing at a time.
pub fn spacing(earlier: Kind, later: Kind) -> Int {
  claim result >= 0
  claim if earlier.tool != :nothing and later.tool != :nothing { result >= earlier.stay }
  claim if earlier.player == later.player { result == earlier.effort }

  if earlier.player == later.player { return earlier.effort }
  if later.tool == :nothing { 0 } else { earlier.stay }
}

expect spacing(:strike, :pat) == 2
expect spacing(:splash, :strike) == 3
expect spacing(:strike, :strike) == 6
expect spacing(:strike, :counter) == 2
expect spacing(:splash, :pat) == 4
expect spacing(:strike, :call) == 0 and spacing(:call, :strike) == 0
