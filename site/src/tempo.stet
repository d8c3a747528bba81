pub const slowest = 4
pub const fastest = 24

// How many ticks there are in a second. The solver never sees this, since it counts only in ticks.
pub type Tempo = Int where slowest <= it <= fastest

// A link ends with its tempo, so one that has lost its last digits mustn't seem to have another.
claim every whole: Tempo { whole / 10 < slowest }
