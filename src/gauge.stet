// A kiln's temperature: what its thermometer says, or failing that, what the model predicts.
must only panic explicitly

import ./health { Health }
import ./kiln { Kiln }
import ./reach { Heat, Reach }
import ./units { Temperature, degree }

// How far a kiln's firing has got, which decides what its thermometer may say.
pub type Phase = no_firing | unheated | heated

pub type Gauge {
  pub readonly temperature: Temperature,
  pub readonly is_estimate: Bool = true,
  pub readonly last_believed: Temperature,
  pub readonly health: Health = Health.new(),
  last_reading: Temperature? = none,
  was_read_this_turn: Bool = false,

  // Where the kiln could have got to from `last_believed`, as of `updated`. It goes by the clock
  // and not by turns, since a kiln doesn't wait for a busy machine.
  reach: Reach,
  pub readonly heat: Heat = :unsure,
  updated: MonotonicTime? = none,

  // The latest reading that was out of reach, unless one has been believed since.
  refused: Temperature? = none,
}

pub fn Gauge.new(kiln: Kiln) -> Gauge {
  room = kiln.room * degree
  Gauge { temperature: room, last_believed: room, reach: Reach.new(kiln, room) }
}

// Takes in the outcome of one try at reading the thermometer, and returns whether it was believed.
pub fn Gauge.hear(
  edit self,
  kiln: Kiln,
  now: MonotonicTime,
  reading: Temperature?,
  phase: Phase,
) -> Bool {
  @catch_up(kiln, now)
  @judge(kiln, reading, phase)
}

// A reading has to be near the one before it, since one wild value could otherwise become a
// firing's starting point.
fn Gauge.judge(edit self, kiln: Kiln, reading: Temperature?, phase: Phase) -> Bool {
  temperature = reading else {
    @health.record(false)
    return false
  }

  if not @is_possible(kiln, temperature, phase) {
    @refused = temperature
    @health.record(false)
    return false
  }

  is_believed = @last_reading is some(last) and (temperature - last).abs() <= 3 * kiln.ripple()
  @last_reading = temperature
  @health.record(is_believed)
  if is_believed {
    // If a repeat began the reach again, a stuck thermometer would always be within the margin.
    is_repeat = phase is :heated and temperature == @last_believed
    if not is_repeat { @reach = Reach.new(kiln, temperature) }

    @temperature = temperature
    @is_estimate = false
    @last_believed = temperature
    @was_read_this_turn = true
    @refused = none
  }

  is_believed
}

fn Gauge.is_possible(self, kiln: Kiln, reading: Temperature, phase: Phase) -> Bool {
  // The reach widens with time, and that mustn't let in a thermometer that's still stuck.
  is_in_reach = @reach.allows(kiln, reading) and @refused != reading
  match phase {
    :no_firing => true
    :unheated => is_in_reach or reading < @last_believed  // It may have been wrong from the start.
    :heated => is_in_reach
  }
}

// Is told what the heater is doing from now on.
pub fn Gauge.set_heat(edit self, kiln: Kiln, now: MonotonicTime, heat: Heat) {
  @catch_up(kiln, now)
  @heat = heat
}

fn Gauge.catch_up(edit self, kiln: Kiln, now: MonotonicTime) {
  time = now - (@updated else now)

  // Orders are repeated every turn, and a switch may turn itself off when they stop.
  is_neglected = @heat is :on and time > 2s * kiln.turn_seconds
  @reach.pass(kiln, if is_neglected { :unsure } else { @heat }, time)
  @updated = now
}

// Fills in for a turn in which there was no reading.
pub fn Gauge.end_turn(edit self, kiln: Kiln, was_heated: Bool) {
  @is_estimate = not @was_read_this_turn
  if @is_estimate { @temperature = kiln.predict(@temperature, was_heated) }
  @was_read_this_turn = false
}

// The temperature, unless it's only an estimate for a thermometer that has failed.
pub fn Gauge.measured(self) -> Temperature? {
  if @health.is_working() { @temperature } else { none }
}

// Once a firing has had heat, a reading that's out of reach leaves the gauge as no answer would.
pub proof fn out_of_reach_is_no_answer(gauge: Gauge, kiln: Kiln, reading: Temperature) {
  require reading < gauge.reach.low - 2 * kiln.ripple()
    or reading > gauge.reach.high + 2 * kiln.ripple()
  claim identical(gauge.after(kiln, reading, :heated), Gauge {
    ..gauge.after(kiln, none, :heated),
    refused: reading,
  })
}

// A reading that's in reach is believed if it's given twice, unless it's the one that was refused.
pub proof fn in_reach_is_believed(gauge: Gauge, kiln: Kiln, reading: Temperature, phase: Phase) {
  require gauge.reach.low <= reading <= gauge.reach.high and gauge.refused != reading
  claim gauge.after(kiln, reading, phase).after(kiln, reading, phase).measured() == reading
}

fn Gauge.after(self, kiln: Kiln, reading: Temperature?, phase: Phase) -> Gauge {
  var gauge = copy self
  _ = gauge.judge(kiln, reading, phase)
  gauge
}
