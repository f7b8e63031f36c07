// Kilns for the tests to fire. Their physics is worked out here, without the worker's model, and
// the limit is checked at every flick of a switch.
import random
import sim
import ./devices { Devices }
import ./glass { Anneal }
import ./kiln { Kiln }
import ./panel { Order, Report }
import ./units { Temperature, degree }

pub type Fault = working | silent | mute | welded

// A wrong reading is so much higher for this long, then as it was for as long, and so on.
pub data Flicker { celsius: F64 = 0.0, period: Duration = 5s }

// A thermocouple that's partly out of its kiln shows only this share of any rise above a point.
pub data Slip { above: F64, share: F64 }

pub data FakeKiln {
  kiln: Kiln,
  celsius: F64 = 20.0,
  is_on: Bool = false,
  last_order: Int = 0,
  true_loss: F64 = 1.0,     // its heat loss, as a multiple of what the worker was told
  true_heating: F64 = 1.0,  // and its heating, likewise
  thermometer: Fault = :working,
  wrong_reading: F64? = none,  // what its thermometer says in place of the truth
  flicker: Flicker = Flicker {},
  slip: Slip? = none,
  air_chill: F64 = 0.0,  // how much cooler its air is than its load, which shrinks by 1.5% a second
  resolution: F64 = 0.25,
  stray: F64 = 0.0,  // how much too high its next reading is
  noise: F64 = 0.0,  // the standard deviation of every reading's error
  rng: random.Rng = random.new(0),
  switch: Fault = :working,  // A silent one gets no orders. A mute one obeys, but doesn't answer.
  is_heater_cut: Bool = false,  // Its switch stays off and says so, as one may for an open door.
  switch_ms: Size = 0,  // how long its switch takes to answer

  // What the glass went through.
  safe_cooling: F64 = 60.0,
  anneal: Anneal? = none,
  peak: F64 = 20.0,
  safe_floor: F64 = 20.0,
  worst_overcooling: F64 = 0.0,  // degrees lost in any stretch of time, beyond the safe rate's
  // The time that it has spent within 10 degrees of its annealing point, since it was last over 15
  // above.
  annealed_minutes: F64 = 0.0,
  ramp_rate: F64 = 50.0,
  ramp_ceiling: F64 = 20.0,
  worst_rush: F64 = 0.0,  // and degrees gained, beyond the ramp's
}

pub fn FakeKiln.pass(edit self, hours: F64) {
  loss = F64(@kiln.heat_loss) / 100.0 * @true_loss
  resting = F64(@kiln.room) + if @is_on { F64(@kiln.heating) * @true_heating / loss } else { 0.0 }
  @celsius = resting + (@celsius - resting) * (-loss * hours).exp()
  @air_chill *= F64(0.985).pow(hours * 3600.0)

  @peak = max(@peak, @celsius)
  @safe_floor = max(@safe_floor_after(hours), @celsius)
  @worst_overcooling = max(@worst_overcooling, @safe_floor - @celsius)
  @ramp_ceiling = min(@ramp_ceiling + @ramp_rate * hours, @celsius)
  @worst_rush = max(@worst_rush, @celsius - @ramp_ceiling)
  if @anneal is some(anneal) {
    above = @celsius - F64(anneal.from)
    if above.abs() <= 10.0 { @annealed_minutes += hours * 60.0 }
    if above > 15.0 { @annealed_minutes = 0.0 }
  }
}

fn FakeKiln.safe_floor_after(self, hours: F64) -> F64 {
  anneal = @anneal else return @safe_floor - @safe_cooling * hours
  start = min(@safe_floor, F64(anneal.from))
  hours_in_range = ((start - F64(anneal.to)) / @safe_cooling).clamp(0.0, hours)
  cooling_below = anneal.cooling_below.map(rate => F64(rate)) else @safe_cooling
  start - @safe_cooling * hours_in_range - cooling_below * (hours - hours_in_range)
}

fn FakeKiln.sensed(self) -> F64 {
  slip = @slip else return @celsius - @air_chill
  min(@celsius, slip.above + (@celsius - slip.above) * slip.share)
}

fn FakeKiln.reading(edit self) -> F64 {
  error = replace(edit @stray, 0.0) + @noise * @rng.normal()
  wrong = @wrong_reading else return ((@sensed() + error) / @resolution).round() * @resolution
  is_higher = Clock.now().ms() / @flicker.period.ms() % 2 == 1
  if is_higher { wrong + @flicker.celsius } else { wrong }
}

pub shared type FakeKilns {
  pub limit: Int,
  pub kilns: List<FakeKiln>,
  pub most_on_at_once: Int = 0,
  updated: MonotonicTime? = none,
}

pub fn FakeKilns.new(limit: Int, kilns: [Kiln]) -> FakeKilns {
  FakeKilns { limit, kilns: kilns.map(kiln => FakeKiln { kiln }) }
}

// Brings the temperatures up to the present.
pub fn FakeKilns.catch_up(edit self) {
  now = Clock.monotonic()

  // Passing no time would still round, and two kilns that are treated alike would come to differ.
  if @updated == now { return }

  hours = (now - (@updated else now)).float_seconds() / 3600.0
  for edit fake in @kilns { fake.pass(hours) }
  @updated = now
}

pub FakeKilns is Devices {
  fn read_thermometer(edit self, kiln: Size) -> Devices.read_thermometer {
    @catch_up()
    if @kilns[kiln].thermometer is not :working {
      Sim.delay(60_000)
      return :no_answer
    }

    if sim.should_fail("garbled reading") { return :no_answer }

    celsius = @kilns[kiln].reading()
    reading = (celsius * F64(degree)).round().to_int() else panic("a kiln's heat is finite")
    if Temperature.of(reading) is some(value) { :reading(value) } else { :no_answer }
  }

  fn set_switch(edit self, kiln: Size, order: Order) -> Devices.set_switch {
    @catch_up()
    edit fake = @kilns[kiln]
    if fake.switch is not :silent and order.number > fake.last_order {
      fake.last_order = order.number
      fake.is_on =
        (order.is_on and not fake.is_heater_cut) or (fake.is_on and fake.switch is :welded)
    }

    if fake.switch is :silent | :mute { Sim.delay(60_000) }
    if fake.switch_ms > 0 { Sim.delay(fake.switch_ms) }
    report = Report { number: fake.last_order, is_on: fake.is_on }

    expect @kilns.sum(other => if other.is_on { other.kiln.watts } else { 0 }) <= @limit
    @most_on_at_once = max(@most_on_at_once, @kilns.count(other => other.is_on))
    if sim.should_fail("garbled report") { :no_answer } else { :reported(report) }
  }
}
