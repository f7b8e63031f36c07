// The pace that a climbing kiln has to keep. It's set by a kiln that gets the same heat, and is so
// weak and leaky that any working one stays ahead of it.
must only panic explicitly

import ./kiln { Kiln }
import ./reach { Heat, Real, StepMicros }
import ./units { Temperature, coldest, degree, hottest }

// That kiln's figures, as percentages of the stated ones.
const heating_percent = 50
const heat_loss_percent = 160

// How long readings have to stay behind. That outlasts any noise, and leaves time to say that a
// piece went in. With the wait for the next reading, it's under three minutes.
const patience = 135s

// How the readings have kept up, as of the latest.
pub type Standing = keeping_up | behind(time: Duration) | outrun

pub type Pace {
  // The hottest that kiln would be by now, had it set out from any one of the climb's readings. Of
  // two such kilns the hotter stays hotter, so this one number stands for every stretch of the
  // climb.
  pub readonly temperature: Temperature,

  // The same, if it took two readings in a row to raise it. A stray one has no effect on this.
  confirmed: Temperature = coldest,
  latest: Temperature,  // the kiln that set out from the latest reading
  pub readonly standing: Standing = :keeping_up,
}

pub fn Pace.new(reading: Temperature) -> Pace { Pace { temperature: reading, latest: reading } }

// Readings fall behind by the margin, and only catch up by coming within a ripple. So those that
// hover at the margin don't put the verdict off.
pub fn Pace.including(self, kiln: Kiln, reading: Temperature) -> Pace {
  standing: Standing = if reading >= @confirmed - kiln.ripple() {
    :keeping_up
  } else if @standing is :behind(time) and time >= patience {
    :outrun
  } else if @standing is :keeping_up and @is_far_ahead_of(kiln, reading) {
    :behind(0s)
  } else {
    @standing
  }

  Pace {
    temperature: max(@temperature, reading),
    confirmed: max(@confirmed, min(@latest, reading)),
    latest: reading,
    standing,
  }
}

fn Pace.is_far_ahead_of(self, kiln: Kiln, reading: Temperature) -> Bool {
  claim result == (@temperature - reading > 6 * degree + 4 * kiln.heating * kiln.turn_seconds)

  reading < @temperature - kiln.margin()
}

pub fn Pace.pass(edit self, kiln: Kiln, heat: Heat, time: Duration) {
  reach.each_step(time, micros => {
    @temperature = after_step(kiln, @temperature, heat, micros)
    @confirmed = after_step(kiln, @confirmed, heat, micros)
    @latest = after_step(kiln, @latest, heat, micros)
  })

  if edit @standing is :behind(so_far) { so_far += time }
}

// Only heat that the switch has confirmed counts. The pace stops where a thermometer's range does.
fn after_step(kiln: Kiln, from: Temperature, heat: Heat, micros: StepMicros) -> Temperature {
  heating = if heat is :on { heating_percent } else { 0 }
  (from + reach.change(kiln, from, heating, heat_loss_percent, micros)).clamp(coldest, hottest)
}

// A step never takes the pace past a kiln that has 60% to 160% of its figures.
pub proof fn trails_working_kiln(
  pace: Temperature,
  kiln: Kiln,
  heat: Heat,
  micros: StepMicros,
  real: Real,
) {
  require pace <= real.temperature and 60 <= real.heat_loss <= 160
  require (if heat is :on { 60 } else { 0 }) <= real.heating <= 160
  claim after_step(kiln, pace, heat, micros) * reach.scale <= real.scaled_after(kiln, micros)

  pacer = Real { temperature: pace, heating: if heat is :on { 50 } else { 0 }, heat_loss: 160 }

  reach.stays_cooler(kiln, micros, pacer, real)
}

// Whether the pace is no further on than a kiln that reads this high at most, and is only misled by
// the latest reading if that was wrong.
spec fn Pace.trails(self, highest: Int, was_stray: Bool) -> Bool {
  @confirmed <= highest and (was_stray or (@latest <= highest and @standing is :keeping_up))
}

// Wrong readings of any size never get a kiln that stays ahead of the pace called slow, unless two
// come in a row. Its other readings may differ from each other by a ripple.
pub proof fn forgives_stray_reading(
  pace: Pace,
  kiln: Kiln,
  highest: Temperature,
  was_stray: Bool,
  reading: Temperature,
) {
  spec is_stray = reading > highest or reading < highest - kiln.ripple()

  require pace.trails(highest, was_stray) and not (was_stray and is_stray)

  claim pace.including(kiln, reading).trails(highest, is_stray)
  claim pace.including(kiln, reading).standing is not :outrun
}

// Readings that fall behind by the margin, and don't catch up, are outrun after 135 seconds.
pub proof fn outruns_lagging_readings(pace: Pace, kiln: Kiln, reading: Temperature) {
  require reading < pace.confirmed - 3 * degree - 2 * kiln.heating * kiln.turn_seconds
  claim match pace.standing {
    :keeping_up => pace.including(kiln, reading).standing
      == if pace.is_far_ahead_of(kiln, reading) { :behind(0s) } else { :keeping_up }
    :behind(time) => pace.including(kiln, reading).standing
      == if time < 135s { :behind(time) } else { :outrun }
    :outrun => true
  }
}
