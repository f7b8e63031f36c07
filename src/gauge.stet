// A kiln's temperature: what its thermometer says, or failing that, what the model predicts.
must only panic explicitly

import ./health { Health }
import ./kiln { Kiln }
import ./units { Temperature, degree }

pub type Gauge {
  pub readonly temperature: Temperature,
  pub readonly health: Health = Health.new(),
  last_reading: Temperature? = none,
  was_read_this_turn: Bool = false,
}

pub fn Gauge.new(kiln: Kiln) -> Gauge { Gauge { temperature: kiln.room * degree } }

// Takes in the outcome of one try at reading the thermometer, and returns whether it was believed.
// A reading has to be near the one before it, since one wild value could otherwise become a
// firing's starting point.
pub fn Gauge.hear(edit self, kiln: Kiln, reading: Temperature?) -> Bool {
  temperature = reading else {
    @health.record(false)
    return false
  }

  is_believed = @last_reading is some(last) and (temperature - last).abs() <= 3 * kiln.ripple()
  @last_reading = temperature
  @health.record(is_believed)
  if is_believed {
    @temperature = temperature
    @was_read_this_turn = true
  }

  is_believed
}

// Fills in for a turn in which there was no reading.
pub fn Gauge.end_turn(edit self, kiln: Kiln, was_heated: Bool) {
  if not @was_read_this_turn { @temperature = kiln.predict(@temperature, was_heated) }
  @was_read_this_turn = false
}

// The temperature, unless it's only an estimate for a thermometer that has failed.
pub fn Gauge.measured(self) -> Temperature? {
  if @health.is_working() { @temperature } else { none }
}
