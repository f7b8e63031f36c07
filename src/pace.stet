// The pace that a climbing kiln has to keep. It's set by a kiln that gets the same heat, and is so
// weak and leaky that any working one stays ahead of it.
must only panic explicitly

import ./kiln { Kiln }
import ./reach { Heat, Real, StepMicros }
import ./units { Temperature, coldest, degree, hottest }

// That kiln's figures, as percentages of the stated ones.
const heating_percent = 50
const heat_loss_percent = 160

// The hottest that kiln would be by now, had it set out from any one of the climb's readings. Of
// two such kilns the hotter stays hotter, so this one number stands for every stretch of the climb.
pub type Pace { pub readonly temperature: Temperature }

pub fn Pace.new(reading: Temperature) -> Pace { Pace { temperature: reading } }

pub fn Pace.including(self, reading: Temperature) -> Pace { Pace.new(max(@temperature, reading)) }

pub fn Pace.has_outrun(self, kiln: Kiln, reading: Temperature) -> Bool {
  claim result == (@temperature - reading > 6 * degree + 4 * kiln.heating * kiln.turn_seconds)

  reading < @temperature - reach.margin(kiln)
}

pub fn Pace.pass(edit self, kiln: Kiln, heat: Heat, time: Duration) {
  reach.each_step(time, micros => { self = @after_step(kiln, heat, micros) })
}

// Only heat that the switch has confirmed counts. The pace stops where a thermometer's range does.
fn Pace.after_step(self, kiln: Kiln, heat: Heat, micros: StepMicros) -> Pace {
  heating = if heat is :on { heating_percent } else { 0 }
  change = reach.change(kiln, @temperature, heating, heat_loss_percent, micros)
  Pace.new((@temperature + change).clamp(coldest, hottest))
}

// A step never takes the pace past a kiln that has 60% to 160% of its figures.
pub proof fn trails_working_kiln(
  pace: Pace,
  kiln: Kiln,
  heat: Heat,
  micros: StepMicros,
  real: Real,
) {
  require pace.temperature <= real.temperature and 60 <= real.heat_loss <= 160
  require (if heat is :on { 60 } else { 0 }) <= real.heating <= 160
  claim pace.after_step(kiln, heat, micros).temperature * reach.scale
    <= real.scaled_after(kiln, micros)

  pacer = Real {
    temperature: pace.temperature,
    heating: if heat is :on { 50 } else { 0 },
    heat_loss: 160,
  }

  reach.stays_cooler(kiln, micros, pacer, real)
}
