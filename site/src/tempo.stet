pub const slowest = 4
pub const fastest = 24

// How many ticks there are in a second. The solver never sees this, since it counts only in ticks.
pub type Tempo = Int where slowest <= it <= fastest
