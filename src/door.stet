// Tells which of a kiln's readings can be put down to its door, around the time that a piece goes
// in. Drops are noted all the time, since the line that says so may come after one.
must only panic explicitly

import ./kiln { Kiln }
import ./reach { Heat, Reach }
import ./units { Temperature, degree }

// The most that a door lets out, and how long before or after a piece's line it may do that.
const max_drop = 100 * degree
const window = 2m

// How long a drop takes. It's over once the readings have gone no lower for as long.
const drop_time = 10s

// A drop that hasn't been believed this long after the line was too deep.
const max_wait = 3m

// Falls that come closer together than this are all one drop.
const max_pause = 1m

// How long the air may take to warm again, after the later of the drop and the line.
const recovery_time = 4m

// The latest fall of over a ripple.
data Drop {
  from: Temperature,
  age: Duration = 0s,
  lasted: Duration = 0s,    // how long the readings had been dropping by then
  is_pending: Bool = true,  // until the reach starts afresh
}

// The latest piece, and where the kiln could have got to if its door had let out no heat.
data Opening { reach: Reach, age: Duration = 0s }

pub type Door {
  level: Temperature,  // the highest believed reading since the latest drop, or where that got to
  drop: Drop? = none,
  opening: Opening? = none,
}
  // Nothing is put down to a piece's door over six minutes after its line.
  claim if @opening is some(opening) { opening.age <= 6m }

pub spec fn Door.is_shut(self) -> Bool { @opening is none }

// Whether a reading is further out than any door could explain.
pub spec fn Door.rules_out(self, kiln: Kiln, reading: Int) -> Bool {
  opening = @opening else return true
  reading < opening.reach.low - 100 * degree - 2 * kiln.ripple()
    or reading > opening.reach.high + 2 * kiln.ripple()
}

pub fn Door.new(temperature: Temperature) -> Door { Door { level: temperature } }

// Is told that a piece has gone in. The reach may already have followed a gradual drop down.
pub fn Door.open(edit self, kiln: Kiln, present: Reach) {
  claim @opening is some(opening)
    and opening.reach.low == present.low
    and opening.reach.high <= present.high + 100 * degree

  var high = present.high
  if @drop is some(drop) and drop.is_near(kiln, line_age: 0s) {
    high = max(high, min(drop.from, high + max_drop))
  }

  @opening = Opening { reach: Reach { ..present, high } }
}

// Whether any of it was within the window. One at the edge may take a while to show in a reading.
fn Drop.is_near(self, kiln: Kiln, line_age: Duration) -> Bool {
  leeway = window + drop_time + 500ms * kiln.turn_seconds
  @age - leeway <= line_age <= @age + @lasted + leeway
}

pub fn Door.pass(edit self, kiln: Kiln, heat: Heat, time: Duration) {
  if edit @drop is some(drop) { drop.age += time }
  some(opening) = edit @opening else return
  opening.age += time
  opening.reach.pass(kiln, heat, time)

  var lasts = recovery_time
  if @drop is some(drop) and drop.is_near(kiln, opening.age) {
    lasts += (opening.age - drop.age).clamp(0s, window)
  }

  if opening.age > lasts { @opening = none }
}

// Notes a reading, whether or not it's going to be believed. One that's far too low is no drop.
pub fn Door.hear(edit self, kiln: Kiln, present: Reach, reading: Temperature) {
  if reading >= @level - kiln.ripple() or not is_within_drop(kiln, present, reading) { return }
  var drop = Drop { from: @level }
  if @drop is some(earlier) and earlier.age < max_pause {
    drop.from = max(earlier.from, @level)
    if @is_dropping() or earlier.is_pending { drop.lasted = earlier.lasted + earlier.age }
  }

  @drop = drop
  @level = reading
}

pub fn Door.believe(edit self, reading: Temperature) { @level = max(@level, reading) }

// Is told that the reach has started afresh, so that no drop excuses a reading that then sticks.
pub fn Door.settle(edit self) {
  if edit @drop is some(drop) { drop.is_pending = false }
}

// Whether the readings have dropped as a piece went in, and may still be recovering.
pub fn Door.has_let_heat_out(self, kiln: Kiln) -> Bool {
  @drop is some(drop) and @opening is some(opening) and drop.is_near(kiln, opening.age)
}

// Whether that could have left the kiln at this temperature.
pub fn Door.allows(self, kiln: Kiln, reading: Temperature) -> Bool {
  @has_let_heat_out(kiln)
    and @opening is some(opening)
    and is_within_drop(kiln, opening.reach, reading)
}

// Whether a reading is such a drop, and has yet to be believed.
pub fn Door.is_drop(self, kiln: Kiln, reading: Temperature) -> Bool {
  @allows(kiln, reading)
    and @drop is some(Drop { is_pending: true, .. })
    and @opening is some(opening)
    and opening.age <= max_wait
}

// Until a drop is over, it may yet turn out to be too deep.
pub fn Door.is_dropping(self) -> Bool { @drop is some(drop) and drop.age < drop_time }

fn is_within_drop(kiln: Kiln, from: Reach, reading: Temperature) -> Bool {
  from.low - max_drop - kiln.margin() <= reading <= from.high + kiln.margin()
}
