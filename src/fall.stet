// Tells when an unheated kiln has been seen to cool, which shows that it really was hot.
must only panic explicitly

import ./kiln { Kiln }
import ./reach { Reach }
import ./units { Temperature }

// The reach runs from the top of the fall, since a margin at each reading would let a wrong one
// slide down at almost any pace.
pub type Fall { top: Temperature, reach: Reach }

pub fn Fall.new(kiln: Kiln, top: Temperature) -> Fall { Fall { top, reach: Reach.new(kiln, top) } }

// Takes in a turn with no heat, and returns whether the kiln has now been seen to cool, in reach,
// by more than the margin.
pub fn Fall.pass_turn(edit self, kiln: Kiln, fresh_reading: Temperature?) -> Bool {
  @reach.pass(kiln, :off, 1s * kiln.turn_seconds)
  reading = fresh_reading else return false
  if reading < @reach.low - kiln.margin() { self = Fall.new(kiln, reading) }
  max(reading, @reach.low) < @top - kiln.margin()
}
