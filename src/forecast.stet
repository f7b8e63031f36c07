// How many turns of each cycle a load has to be booked. That doesn't depend on when it will need
// them, since a ramp may run late, and a stop may start every load cooling at once.
must only panic explicitly

import ./firing { Firing }
import ./kiln { Kiln, holds }
import ./station { Station }
import ./units { Turns, cycle, degree }

// Enough turns to hold the load at the hottest point that's still ahead of it.
pub fn for_firing(kiln: Kiln, firing: Firing) -> Turns {
  claim result == cycle or holds(kiln, firing.hottest_ahead(kiln), result)

  // A kiln can be found hotter than its heater could keep it, and then a whole cycle has to do.
  min(kiln.turns_to_hold(firing.hottest_ahead(kiln)), cycle)
}

// A load that got too hot while a device had failed will be brought down from there, once both
// devices work. No new firing may take the turns for that meanwhile.
pub fn for_station(station: Station) -> Turns {
  claim if station.load is :running(running) {
    result == cycle or holds(station.kiln, running.firing.hottest_ahead(station.kiln), result)
  }

  claim if station.is_overheated() and station.load is :running(running) {
    result == cycle
      or holds(
        station.kiln,
        running.firing.setpoint_for(station.kiln, station.gauge.temperature),
        result,
      )
  }

  :running(running) = station.load else return 0
  resumed = running.firing.setpoint_for(station.kiln, station.gauge.temperature)
  for_now = if station.is_overheated() {
    min(station.kiln.turns_to_hold(resumed), cycle)
  } else {
    0
  }

  max(for_firing(station.kiln, running.firing), for_now)
}

// The turns that a piece would need, if they're more than the load's forecast.
pub fn for_piece(station: Station) -> Turns? {
  claim if station.load is :running(running) and running.firing.glass.anneal is some(anneal) {
    turns = result else for_firing(station.kiln, running.firing)
    turns == cycle or holds(station.kiln, anneal.from * degree, turns)
  }

  :running(running) = station.load else return none
  anneal = try running.firing.glass.anneal
  turns = min(station.kiln.turns_to_hold(anneal.point()), cycle)
  if turns > for_firing(station.kiln, running.firing) { turns } else { none }
}
