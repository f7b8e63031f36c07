// How a kiln gains and loses heat. Its heater adds heat at a steady rate, and it loses heat in
// proportion to how much hotter it is than the room.
must not panic

import ./units {
  Celsius, LossRate, Rate, Temperature, TurnSeconds, Watts, coldest, cycle, degree, hottest,
}

// Plans assume this much heat loss, as a percentage of the stated one. The margin covers rough
// figures and the gap between two turns, and lets a load climb all the way to its peak.
const padded_percent = 110

// The real room may be this much warmer than the stated one.
const max_room_warmth = 50 * degree

pub data Kiln {
  name: Text,
  watts: Watts,
  heating: Rate,
  heat_loss: LossRate,
  room: Celsius,
  turn_seconds: TurnSeconds,
}

// Whether a kiln that's heated in this many turns of each cycle gains at least what it loses, with
// a tenth to spare.
pub spec fn holds(kiln: Kiln, temperature: Int, turns: Int) -> Bool {
  turns * kiln.heating * 100 * degree * 10
    >= cycle * kiln.heat_loss * (temperature - kiln.room * degree) * 11
}

// The fewest turns in each cycle that keep the kiln this hot. It's more than a cycle if the heater
// is too weak.
pub fn Kiln.turns_to_hold(self, temperature: Temperature) -> Size {
  claim holds(self, temperature, result)
  claim result == 0 or not holds(self, temperature, result - 1)

  above_room = max(temperature - @room * degree, 0)
  (cycle * @heat_loss * above_room * padded_percent).ceil_div(@heating * 100 * degree * 100)
}

// The temperature below which the kiln, with its heater off, cools no faster than `safe_cooling`.
pub fn Kiln.coasting_point(self, safe_cooling: Rate) -> Temperature {
  claim @heat_loss * (result - @room * degree) <= safe_cooling * 100 * degree
  claim result >= @room * degree

  above_room = safe_cooling * 100 * degree * 100 / (@heat_loss * padded_percent)
  min(@room * degree + above_room, hottest)
}

// Whether a load at this temperature can be left to itself, give or take the ripple.
pub fn Kiln.is_cool_enough(self, safe_cooling: Rate, temperature: Temperature) -> Bool {
  above_room = temperature - @room * degree
  above_room <= safe_cooling * 100 * degree / @heat_loss + @ripple()
    or temperature <= @warmest_room()
}

// Nothing may wait for the kiln to get cooler than this, since it may never do so.
pub fn Kiln.warmest_room(self) -> Int { @room * degree + max_room_warmth }

// What a thermometer would read a turn later. Like a thermometer, it stops at the ends of its
// range.
pub fn Kiln.predict(self, temperature: Temperature, is_heated: Bool) -> Temperature {
  gained = if is_heated { @heating * @turn_seconds } else { 0 }
  lost = @heat_loss * (temperature - @room * degree) * @turn_seconds / (100 * degree)
  (temperature + gained - lost).clamp(coldest, hottest)
}

// How far the temperature may stray from its setpoint and still count as there. Heat comes in whole
// turns, so a stronger heater or a longer turn makes a wider ripple.
pub fn Kiln.ripple(self) -> Int { 3 * degree + 2 * @heating * @turn_seconds }

// How far two true readings may differ beyond what the kiln really did. That's a ripple for each,
// since they aren't exact and take time to arrive.
pub fn Kiln.margin(self) -> Int { 2 * @ripple() }
