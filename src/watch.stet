// Watches what a load's temperature really does, for signs of trouble. It only warns, and never
// asks for heat: a kiln that overshoots would otherwise chase its own peaks upward.
must only panic explicitly

import ./events { Alarm }
import ./firing { Firing }
import ./glass { Glass }
import ./kiln { Kiln }
import ./units { Temperature, coldest, hottest }

const stall_seconds = 30 * 60

pub type Watch {
  // The coolest that the load could be now, had it never cooled faster than its safe rate.
  floor: Temperature,
  // The setpoint, or the lowest temperature since then while the kiln lags behind a falling one.
  ceiling: Temperature,
  turns_behind: Int = 0,
  pub readonly overcooling: Size = 0,
  is_cooling_too_fast: Bool = false,
  is_too_hot: Bool = false,
}

pub fn Watch.new(temperature: Temperature) -> Watch {
  Watch { floor: temperature, ceiling: temperature }
}

// Is called once in each turn.
pub fn Watch.observe(
  edit self,
  kiln: Kiln,
  glass: Glass,
  setpoint: Temperature,
  temperature: Temperature,
) {
  @judge(kiln, glass, setpoint, temperature)
  if temperature < setpoint - kiln.ripple() { @turns_behind += 1 } else { @turns_behind = 0 }
}

// Judges the turns that were missed while the worker was held up. An alarm that any of them would
// have raised is on afterward, since the glass may have passed through its range long before.
pub fn Watch.replay_missed_turns(
  edit self,
  kiln: Kiln,
  firing: Firing,
  turns: Int,
  before: Temperature,
  found: Temperature,
) {
  var setpoint = firing.setpoint, was_too_fast = false, was_too_hot = false
  for turn in 1..=turns {
    // With its heater left as it was, a kiln makes its whole change along this curve.
    change = F64(found - before) * settled_after(kiln, turn) / settled_after(kiln, turns)
    temperature = (F64(before) + change).to_int_clamped(coldest, hottest)
    setpoint = firing.raised(kiln, setpoint, temperature)
    @judge(kiln, firing.glass, setpoint, temperature)
    was_too_fast = was_too_fast or @is_cooling_too_fast
    was_too_hot = was_too_hot or @is_too_hot
  }

  if was_too_fast { @is_cooling_too_fast = true }
  if was_too_hot { @is_too_hot = true }
}

// The share of the way to its resting temperature that a kiln goes in this many turns.
fn settled_after(kiln: Kiln, turns: Int) -> F64 {
  hours = F64(turns) * F64(kiln.turn_seconds) / 3600.0
  1.0 - (-hours * F64(kiln.heat_loss) / 100.0).exp()
}

fn Watch.judge(
  edit self,
  kiln: Kiln,
  glass: Glass,
  setpoint: Temperature,
  temperature: Temperature,
) {
  @floor = max(glass.coolest_next(kiln, @floor), temperature)
  @ceiling = max(min(@ceiling, temperature), setpoint)
  @overcooling = @floor - temperature

  // An alarm ends at a lower level than it began, so that ripple doesn't make it chatter.
  ripple = kiln.ripple()
  @is_cooling_too_fast = @overcooling > if @is_cooling_too_fast { ripple } else { 2 * ripple }
  @is_too_hot = temperature - @ceiling > if @is_too_hot { ripple } else { 3 * ripple }
}

pub fn Watch.alarms(self, kiln: Kiln) -> List<Alarm> {
  var alarms = List<Alarm>()
  if @is_cooling_too_fast { alarms.push(:cooling_too_fast) }
  if @is_too_hot { alarms.push(:too_hot) }
  if @turns_behind >= stall_seconds / kiln.turn_seconds { alarms.push(:stalled) }
  alarms
}
