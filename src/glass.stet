// What a load's glass can stand, at each temperature.
must only panic explicitly

import json { Json }
import ./units { Celsius, Rate }

// The range in which glass anneals. It's soaked at the top, and may cool at any rate above that.
pub data Anneal is Json {
  from: Celsius,
  soak_minutes: u32,
  to: Celsius,
  cooling_below: Rate? = none,
}

// Without a range, `safe_cooling` applies at every temperature.
pub data Glass { safe_cooling: Rate, anneal: Anneal? = none }

pub fn Glass.cooling_below(self) -> Rate { @anneal?.cooling_below else @safe_cooling }
