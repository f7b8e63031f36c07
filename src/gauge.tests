import ./samples { sample_kiln }

const annealer = sample_kiln()

fn gauge_after(readings: List<Temperature?>) -> Gauge {
  var gauge = Gauge.new(annealer)
  for reading in readings { _ = gauge.hear(annealer, reading) }
  gauge
}

const hot = 520 * degree
const wild = 1370 * degree

test "it takes two readings that agree to know the temperature" {
  expect gauge_after([hot]).measured() is none
  expect gauge_after([wild, hot]).measured() is none
  expect gauge_after([hot, hot + degree]).measured() == hot + degree
}

test "one wild reading is passed over" {
  expect gauge_after([hot, hot, wild]).measured() == hot
  expect gauge_after([hot, hot, wild, hot]).measured() == hot
}

test "a thermometer that jumps about has failed, like a silent one" {
  expect gauge_after([hot, hot, wild, hot, wild]).health.has_failed()
  expect gauge_after([hot, hot, none, none, none]).measured() is none
}

test "the model fills in for turns that have no reading" {
  var gauge = gauge_after([hot, hot])
  gauge.end_turn(annealer, was_heated: false)
  expect gauge.temperature == hot
  gauge.end_turn(annealer, was_heated: false)
  expect gauge.temperature == hot - 150 * 10
}
