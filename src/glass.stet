// What a load's glass can stand, at each temperature.
must only panic explicitly

import json { Json }
import ./kiln { Kiln }
import ./units { Celsius, Rate, Temperature, degree }

// The range in which glass anneals. It's soaked at the top, and may cool at any rate above that.
pub data Anneal is Json {
  from: Celsius,
  soak_minutes: u32,
  to: Celsius,
  cooling_below: Rate? = none,
}

// The annealing point, where the glass is soaked.
pub fn Anneal.point(self) -> Temperature { @from * degree }

// Whether a load is below the temperatures at which it can soak.
pub fn Anneal.is_too_cold(self, kiln: Kiln, temperature: Int) -> Bool {
  temperature < @point() - kiln.ripple()
}

pub fn Anneal.calls_for_soak(self, kiln: Kiln, temperature: Int) -> Bool {
  @soak_minutes > 0 and not @is_too_cold(kiln, temperature)
}

// Without a range, `safe_cooling` applies at every temperature.
pub data Glass { safe_cooling: Rate, anneal: Anneal? = none }

pub fn Glass.cooling_below(self) -> Rate { @anneal?.cooling_below else @safe_cooling }

// Where a load that cools from this temperature first has a safe rate to keep to.
pub fn Glass.first_at_risk(self, temperature: Temperature) -> Temperature {
  claim result == temperature
    or (@anneal is some(anneal) and anneal.from * degree == result < temperature)

  anneal = @anneal else return temperature
  min(temperature, anneal.point())
}

// The coolest that the load may be a turn later. It stops wherever its safe rate changes.
pub fn Glass.coolest_next(self, kiln: Kiln, temperature: Temperature) -> Int {
  claim if @anneal is some(anneal) {
    result >= min(temperature - @safe_cooling * kiln.turn_seconds, anneal.from * degree)
      or (temperature <= anneal.to * degree
        and anneal.cooling_below is some(rate)
        and result == temperature - rate * kiln.turn_seconds)
  } else {
    result == temperature - @safe_cooling * kiln.turn_seconds
  }

  at_safe_cooling = temperature - @safe_cooling * kiln.turn_seconds
  anneal = @anneal else return at_safe_cooling
  if temperature > anneal.point() {
    anneal.point()
  } else if temperature > anneal.to * degree {
    max(at_safe_cooling, anneal.to * degree)
  } else {
    temperature - @cooling_below() * kiln.turn_seconds
  }
}

// How far a setpoint has to come down for the kiln to cool safely by itself, all the rest of the
// way.
pub fn Glass.coasting_point(self, kiln: Kiln) -> Temperature {
  in_range = @first_at_risk(kiln.coasting_point(@safe_cooling))
  anneal = @anneal else return in_range
  max(in_range, min(kiln.coasting_point(@cooling_below()), anneal.to * degree))
}

// Whether the load can be left to itself from this temperature down, give or take the ripple.
pub fn Glass.is_cool_enough(self, kiln: Kiln, temperature: Temperature) -> Bool {
  claim result == @can_be_left(kiln, temperature)

  at_risk = @first_at_risk(temperature)
  is_past_range = @anneal is some(anneal) and temperature <= anneal.to * degree + kiln.ripple()
  (is_past_range or kiln.is_cool_enough(@safe_cooling, at_risk))
    and kiln.is_cool_enough(@cooling_below(), at_risk)
}

// Whether a load that was found at this temperature couldn't be let go.
pub fn Glass.is_hot(self, kiln: Kiln, temperature: Temperature) -> Bool {
  claim result == not @can_be_dropped(kiln, temperature)

  not @is_cool_enough(kiln, temperature)
    or (@anneal is some(anneal) and anneal.calls_for_soak(kiln, temperature))
}

// With no heat, the kiln loses no more than the safe rate in what's left of the range, nor below
// it.
pub spec fn Glass.can_be_left(self, kiln: Kiln, temperature: Int) -> Bool {
  anneal = @anneal else return loses_at_most(kiln, @safe_cooling, temperature)
  top = min(temperature, anneal.from * degree)
  (temperature - kiln.ripple() <= anneal.to * degree or loses_at_most(kiln, @safe_cooling, top))
    and loses_at_most(kiln, anneal.cooling_below else @safe_cooling, top)
}

// A load that hasn't started also has to be too cool to owe a soak.
pub spec fn Glass.can_be_dropped(self, kiln: Kiln, temperature: Int) -> Bool {
  @can_be_left(kiln, temperature)
    and if @anneal is some(anneal) {
      anneal.soak_minutes == 0 or temperature + kiln.ripple() < anneal.from * degree
    } else {
      true
    }
}

// That allows a ripple, and leaves out a kiln that's nearly as cool as the room.
spec fn loses_at_most(kiln: Kiln, rate: Int, temperature: Int) -> Bool {
  above_room = temperature - kiln.room * degree
  kiln.heat_loss * (above_room - kiln.ripple()) <= rate * 100 * degree or above_room <= 50 * degree
}
