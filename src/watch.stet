// Watches what a load's temperature really does, for signs of trouble. It only warns, and never
// asks for heat: a kiln that overshoots would otherwise chase its own peaks upward.
must only panic explicitly

import ./events { Alarm }
import ./glass { Glass }
import ./kiln { Kiln }
import ./units { Temperature }

const stall_seconds = 30 * 60

pub type Watch {
  // The coolest that the load could be now, had it never cooled faster than its safe rate.
  floor: Temperature,
  // The setpoint, or the lowest temperature since then while the kiln lags behind a falling one.
  ceiling: Temperature,
  turns_behind: Int = 0,
  pub readonly overcooling: Size = 0,
  is_cooling_too_fast: Bool = false,
  is_too_hot: Bool = false,
}

pub fn Watch.new(temperature: Temperature) -> Watch {
  Watch { floor: temperature, ceiling: temperature }
}

// Is called once in each turn.
pub fn Watch.observe(
  edit self,
  kiln: Kiln,
  glass: Glass,
  setpoint: Temperature,
  temperature: Temperature,
) {
  @floor = max(glass.coolest_next(kiln, @floor), temperature)
  @ceiling = max(min(@ceiling, temperature), setpoint)
  @overcooling = @floor - temperature

  // An alarm ends at a lower level than it began, so that ripple doesn't make it chatter.
  ripple = kiln.ripple()
  @is_cooling_too_fast = @overcooling > if @is_cooling_too_fast { ripple } else { 2 * ripple }
  @is_too_hot = temperature - @ceiling > if @is_too_hot { ripple } else { 3 * ripple }

  if temperature < setpoint - ripple { @turns_behind += 1 } else { @turns_behind = 0 }
}

pub fn Watch.alarms(self, kiln: Kiln) -> List<Alarm> {
  var alarms = List<Alarm>()
  if @is_cooling_too_fast { alarms.push(:cooling_too_fast) }
  if @is_too_hot { alarms.push(:too_hot) }
  if @turns_behind >= stall_seconds / kiln.turn_seconds { alarms.push(:stalled) }
  alarms
}
