// The quantities that the worker deals in. Their ranges are far wider than any glass kiln needs,
// and are there to catch typing mistakes and faulty devices.

pub type Watts = Int where 1 <= it <= 1_000_000_000
pub type Celsius = Int where -100 <= it <= 2000

// Degrees an hour.
pub type Rate = Int where 1 <= it <= 100_000

// Degrees an hour, for each 100 degrees by which a kiln is hotter than the room.
pub type LossRate = Int where 1 <= it <= 5000

pub type TurnSeconds = Int where 1 <= it <= 60

// A Temperature counts 3,600ths of a degree. A rate in degrees an hour is then also the change in
// each second, so ramps need no rounding.
pub const degree = 3600
pub const coldest = -100 * degree
pub const hottest = 2000 * degree
pub type Temperature = Int where coldest <= it <= hottest

// Heater time is booked in a cycle of this many turns, which repeats.
pub const cycle = 50
pub type Turns = Int where 0 <= it <= cycle
