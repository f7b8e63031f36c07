import tasks
import ./samples { sample_kiln }
import ./units { Celsius }

const annealer = sample_kiln()

// Returns whether the answer is believed.
fn Gauge.try_reading(edit self, answer: Temperature?, phase: Phase) -> Bool {
  @hear(annealer, Clock.monotonic(), answer, phase, is_rising: false) is not none
}

fn gauge_after(readings: List<Temperature?>) -> Gauge {
  var gauge = Gauge.new(annealer)
  for reading in readings { _ = gauge.try_reading(reading, :no_firing) }

  gauge
}

fn Gauge.working_temperature(self) -> Temperature? {
  if @is_working() { @temperature } else { none }
}

const hot = 520 * degree
const wild = 1370 * degree

test "it takes two readings that agree to know the temperature" {
  expect gauge_after([hot]).working_temperature() is none
  expect gauge_after([wild, hot]).working_temperature() is none
  expect gauge_after([hot, hot + degree]).working_temperature() == hot + degree
}

test "one wild reading is passed over" {
  expect gauge_after([hot, hot, wild]).working_temperature() == hot
  expect gauge_after([hot, hot, wild, hot]).working_temperature() == hot
}

test "a thermometer that jumps about has failed, like a silent one" {
  expect gauge_after([hot, hot, wild, hot, wild]).outage() is not none
  expect gauge_after([hot, hot, none, none, none]).working_temperature() is none
}

test "the model fills in for turns that have no reading" {
  var gauge = gauge_after([hot, hot])
  gauge.end_turn(annealer, was_heated: false)
  expect gauge.temperature == hot
  gauge.end_turn(annealer, was_heated: false)
  expect gauge.temperature == hot - 150 * 10
}

test "a reading stops being fresh before its thermometer stops working" {
  var gauge = gauge_after([hot, hot])
  for is_fresh in [true, false] {
    gauge.end_turn(annealer, was_heated: false)
    expect gauge.is_freshly_read() == is_fresh and gauge.is_working()
  }

  expect gauge.as_reported(hot) == :plain(hot)
}

// Has read 520 degrees in a firing, and its heater is doing this.
fn hot_gauge(heat: Heat) -> Gauge {
  var gauge = gauge_after([hot, hot])
  gauge.set_heat(annealer, Clock.monotonic(), heat)
  gauge
}

// Whether a reading is believed in a firing, if it's given twice.
fn Gauge.believes(edit self, celsius: Celsius) -> Bool {
  _ = @try_reading(celsius * degree, :established)
  @try_reading(celsius * degree, :established)
}

// Lets time pass while the thermometer is tried, and is silent.
fn Gauge.wait(edit self, minutes: Int) {
  for _ in 0..minutes * 6 {
    _ = tasks.sleep(10s)
    _ = @try_reading(none, :established)
  }
}

test "with no firing, any two readings that agree are believed" {
  expect gauge_after([hot, hot, wild, wild]).working_temperature() == wild
  expect gauge_after([hot, hot, 0, 0]).working_temperature() == 0
}

test "what's believed in a firing depends on the heat that the kiln has had" {
  (heat, celsius, is_believed) = each(
    (Heat.off, 400, true),
    (Heat.off, 520, false),
    (Heat.on, 400, false),
    (Heat.on, 900, true),
    (Heat.unsure, 400, true),
    (Heat.unsure, 900, true),
    (Heat.unsure, 1372, false),
  )

  var gauge = hot_gauge(heat)
  gauge.wait(60)
  expect gauge.believes(celsius) == is_believed
}

test "a reading that's out of reach doesn't count against the true one after it" {
  var gauge = hot_gauge(:off)
  expect not gauge.believes(0)
  expect gauge.try_reading(hot, :established)
}

test "a stuck reading isn't believed even once the kiln could have got there" {
  var gauge = hot_gauge(:off)
  expect not gauge.believes(400)
  gauge.wait(60)
  expect not gauge.believes(400)
  expect gauge.believes(399) and gauge.believes(400)
}

test "a stuck reading that flickers isn't believed even once the kiln could have got there" {
  var gauge = hot_gauge(:off)
  expect not gauge.believes(400) and not gauge.believes(402)
  gauge.wait(60)
  for celsius in [400, 402, 401] { expect not gauge.believes(celsius) }
  expect gauge.believes(399) and gauge.believes(400)
}

test "the worker may have been held up for an hour, whether or not the heater stayed on" {
  var gauge = hot_gauge(:on)
  _ = tasks.sleep(1h)
  expect gauge.believes(each(400, 900))
}

test "before any heat, two readings that agree are believed if they're lower, and not if higher" {
  var gauge = hot_gauge(:off)
  for _ in 0..5 { expect not gauge.try_reading(wild, :provisional) }

  expect not gauge.try_reading(20 * degree, :provisional)
  expect gauge.try_reading(20 * degree, :provisional)
}
