// Tells which of a kiln's readings can be put down to its door, around the time that a piece goes
// in. Drops are noted all the time, since the line that says so may come after one.
must only panic explicitly

import ./kiln { Kiln }
import ./reach { Heat, Reach }
import ./units { Temperature, degree }

// The most that a door lets out, and how long before or after a piece's line it may do that.
const max_drop = 100 * degree
const window = 2m

// How long a drop takes. It's over once the readings have gone no lower for as long.
const drop_time = 10s

// A drop that hasn't been believed this long after the line was too deep.
const max_wait = 3m

// Falls that come closer together than this are all one drop.
const max_pause = 1m

// How long the air may take to warm again, after the later of the drop and the line.
const recovery_time = 4m

// The latest fall of over a ripple.
data Drop {
  from: Temperature,
  age: Duration = 0s,
  lasted: Duration = 0s,    // how long the readings had been dropping by then
  is_pending: Bool = true,  // until the reach starts afresh
}

// The latest piece, and where the kiln could have got to if its door had let out no heat.
data Piece { reach: Reach, age: Duration = 0s }

// What a reading can be put down to. Until a drop is over, it may yet turn out to be too deep.
pub type Excuse = nothing | unfinished_drop | drop | recovery

pub type Door {
  level: Temperature,  // the highest believed reading since the latest drop, or where that got to
  drop: Drop? = none,
  piece: Piece? = none,
}
  // Nothing is put down to a piece's door over six minutes after its line.
  claim if @piece is some(piece) { piece.age <= 6m }

pub spec fn Door.has_no_piece(self) -> Bool { @piece is none }

// Whether a reading is further out than any door could explain.
pub spec fn Door.rules_out(self, kiln: Kiln, reading: Int) -> Bool {
  piece = @piece else return true
  reading < piece.reach.low - 100 * degree - 2 * kiln.ripple()
    or reading > piece.reach.high + 2 * kiln.ripple()
}

pub fn Door.new(temperature: Temperature) -> Door { Door { level: temperature } }

// Is told that a piece's line has come. The reach may already have followed a gradual drop down.
pub fn Door.note_piece(edit self, kiln: Kiln, present: Reach) {
  claim @piece is some(piece)
    and piece.reach.low == present.low
    and piece.reach.high <= present.high + 100 * degree

  var high = present.high
  if @drop is some(drop) and drop.is_near(kiln, line_age: 0s) {
    high = max(high, min(drop.from, high + max_drop))
  }

  @piece = Piece { reach: Reach { ..present, high } }
}

// Whether any of it was within the window. One at the edge may take a while to show in a reading.
fn Drop.is_near(self, kiln: Kiln, line_age: Duration) -> Bool {
  leeway = window + drop_time + 500ms * kiln.turn_seconds
  @age - leeway <= line_age <= @age + @lasted + leeway
}

pub fn Door.pass(edit self, kiln: Kiln, heat: Heat, time: Duration) {
  if edit @drop is some(drop) { drop.age += time }
  some(piece) = edit @piece else return
  piece.age += time
  piece.reach.pass(kiln, heat, time)

  var lasts = recovery_time
  if @drop is some(drop) and drop.is_near(kiln, piece.age) {
    lasts += (piece.age - drop.age).clamp(0s, window)
  }

  if piece.age > lasts { @piece = none }
}

// Notes a reading, whether or not it's going to be believed. One that's far too low is no drop.
pub fn Door.note_reading(edit self, kiln: Kiln, present: Reach, reading: Temperature) {
  if reading >= @level - kiln.ripple() or not is_within_drop(kiln, present, reading) { return }
  var drop = Drop { from: @level }
  if @drop is some(earlier) and earlier.age < max_pause {
    drop.from = max(earlier.from, @level)
    if @is_dropping() or earlier.is_pending { drop.lasted = earlier.lasted + earlier.age }
  }

  @drop = drop
  @level = reading
}

pub fn Door.note_believed(edit self, reading: Temperature) { @level = max(@level, reading) }

// Is told that the reach has started afresh, so that no drop excuses a reading that then sticks.
pub fn Door.settle(edit self) {
  if edit @drop is some(drop) { drop.is_pending = false }
}

// Whether the readings have dropped as a piece went in, and may still be recovering.
pub fn Door.has_let_heat_out(self, kiln: Kiln) -> Bool {
  @drop is some(drop) and @piece is some(piece) and drop.is_near(kiln, piece.age)
}

// Whether that could have left the kiln at this temperature.
pub fn Door.allows(self, kiln: Kiln, reading: Temperature) -> Bool {
  @has_let_heat_out(kiln) and @piece is some(piece) and is_within_drop(kiln, piece.reach, reading)
}

// A drop needs no excuse if it's in reach anyway.
pub fn Door.excuse(
  self,
  kiln: Kiln,
  present: Reach,
  reading: Temperature,
  is_in_reach: Bool,
) -> Excuse {
  if not @allows(kiln, reading) { return :nothing }
  if not is_in_reach and @has_pending_drop() {
    return if @is_dropping() { :unfinished_drop } else { :drop }
  }

  if reading > present.high { :recovery } else { :nothing }
}

// Whether a drop has yet to be believed, and still may be.
fn Door.has_pending_drop(self) -> Bool {
  @drop is some(Drop { is_pending: true, .. }) and @piece is some(piece) and piece.age <= max_wait
}

fn Door.is_dropping(self) -> Bool { @drop is some(drop) and drop.age < drop_time }

fn is_within_drop(kiln: Kiln, from: Reach, reading: Temperature) -> Bool {
  from.low - max_drop - kiln.margin() <= reading <= from.high + kiln.margin()
}
