// The temperatures that a kiln could have reached since a reading, whatever its real heating and
// heat loss are, so long as each is within a quarter of the stated one.
must only panic explicitly

import ./kiln { Kiln }
import ./units { Temperature, coldest, degree, hottest }

// What a heater is doing. It's unsure from an order until its switch has confirmed it.
pub type Heat = off | on | unsure

pub data Reach { low: Temperature, high: Temperature }

// The real figures are taken to be from this little to this much of the stated ones.
const least_percent = 75
const most_percent = 125

// Time passes in steps that are short beside the time that the leakiest kiln takes to cool.
const max_step_micros = 1_000_000
pub type StepMicros = Int where 0 <= it <= max_step_micros

// A kiln that's colder than the room warms up by itself.
pub fn Reach.new(kiln: Kiln, reading: Temperature) -> Reach {
  Reach { low: reading, high: max(reading, kiln.room * degree) }
}

pub fn Reach.pass(edit self, kiln: Kiln, heat: Heat, time: Duration) {
  each_step(time, micros => { self = @after_step(kiln, heat, micros) })
}

pub fn each_step(time: Duration, step: fn(StepMicros)) {
  var micros_left = time.micros()
  while micros_left > 0 {
    micros = min(micros_left, max_step_micros)
    step(micros)
    micros_left -= micros
  }
}

// The low end is a weak and leaky kiln, and the high end a strong and tight one.
fn Reach.after_step(self, kiln: Kiln, heat: Heat, micros: StepMicros) -> Reach {
  low = @low + change(kiln, @low, if heat is :on { least_percent } else { 0 }, most_percent, micros)
  high =
    @high + change(kiln, @high, if heat is :off { 0 } else { most_percent }, least_percent, micros)

  // A kiln may come to rest in a warm room. The margin allows the rest of the room's warmth.
  resting = min(@high, kiln.warmest_room() - kiln.margin())

  // A change is rounded down, and the ends stop where a thermometer's range does.
  Reach { low: low.clamp(coldest, hottest), high: max(high + 1, resting).clamp(coldest, hottest) }
}

pub type Percent = Int where 0 <= it <= 160

// What a kiln with these percentages of its figures gains in a step, rounded down.
pub fn change(
  kiln: Kiln,
  from: Temperature,
  heating: Percent,
  heat_loss: Percent,
  micros: StepMicros,
) -> Int {
  gained = heating * kiln.heating * 100 * degree
  lost = heat_loss * kiln.heat_loss * max(from - kiln.room * degree, 0)
  ((gained - lost) * micros).floor_div(100 * 100 * degree * 1_000_000)
}

pub fn Reach.has(self, reading: Temperature) -> Bool { @low <= reading <= @high }

// Whether a true reading could be this far outside its ends.
pub fn Reach.allows(self, kiln: Kiln, reading: Temperature) -> Bool {
  @low - kiln.margin() <= reading <= @high + kiln.margin()
}

// How wrong a reading could be.
pub fn Reach.farthest_from(self, reading: Temperature) -> Int {
  max(reading - @low, @high - reading)
}

// Exact temperatures are multiplied by this, so that they need no rounding.
pub const scale = 100 * 100 * degree * 1_000_000

// A real kiln, whose heating and heat loss are these percentages of the stated ones.
pub spec data Real { temperature: Int, heating: Int, heat_loss: Int }

pub spec fn Real.scaled_after(self, kiln: Kiln, micros: Int) -> Int {
  gained = @heating * kiln.heating * 100 * degree * micros
  lost = @heat_loss * (kiln.heat_loss * micros) * max(@temperature - kiln.room * degree, 0)
  @temperature * scale + gained - lost
}

// A kiln within a quarter of its figures is never left outside its reach by a step.
pub proof fn keeps_real_kiln(reach: Reach, kiln: Kiln, heat: Heat, micros: StepMicros, real: Real) {
  require reach.low <= real.temperature <= reach.high and 75 <= real.heat_loss <= 125
  require match heat {
    :off => real.heating == 0
    :on => 75 <= real.heating <= 125
    :unsure => 0 <= real.heating <= 125
  }

  claim reach.after_step(kiln, heat, micros).low * scale <= real.scaled_after(kiln, micros)
  claim reach.after_step(kiln, heat, micros).high * scale
    >= min(real.scaled_after(kiln, micros), hottest * scale)

  weakest = Real {
    temperature: reach.low,
    heating: if heat is :on { 75 } else { 0 },
    heat_loss: 125,
  }

  strongest = Real {
    temperature: reach.high,
    heating: if heat is :off { 0 } else { 125 },
    heat_loss: 75,
  }

  stays_cooler(kiln, micros, weakest, real)
  stays_cooler(kiln, micros, real, strongest)
}

pub proof fn stays_cooler(kiln: Kiln, micros: StepMicros, a: Real, b: Real) {
  require a.temperature <= b.temperature and a.heating <= b.heating
  require 160 >= a.heat_loss >= b.heat_loss >= 0
  claim a.scaled_after(kiln, micros) <= b.scaled_after(kiln, micros)

  loss = kiln.heat_loss * micros
  above_a = max(a.temperature - kiln.room * degree, 0)
  above_b = max(b.temperature - kiln.room * degree, 0)
  prove b.heat_loss * loss * (above_b - above_a) <= scale * (above_b - above_a)
}
