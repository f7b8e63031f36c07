import ./samples { sample_kiln }

const annealer = sample_kiln()

// Lets time pass, in a kiln that's always right at the setpoint.
fn Firing.follow(edit self, minutes: Int) {
  for _ in 0..minutes * 6 { @advance(annealer, @setpoint, has_thermometer: true) }
}

// Lets time pass, while the thermometer keeps saying the same.
fn Firing.stay_at(edit self, measured: Temperature?, minutes: Int) {
  for _ in 0..minutes * 6 {
    @advance(annealer, measured else @setpoint, measured is not none)
  }
}

fn annealing(start: Int) -> Firing {
  program: List<Segment> = [
    Segment { rate: 250, to: 520, soak_minutes: 60 },
    Segment { rate: 30, to: 400 },
  ]

  Firing.new(annealer, program, Glass { safe_cooling: 66 }, start * degree)
}

test "a load ramps, soaks, anneals, and then comes down at its safe rate" {
  var firing = annealing(20)
  expect firing.hottest_ahead(annealer) == 520 * degree
  firing.follow(60)
  expect firing.setpoint == 270 * degree
  firing.follow(120)
  expect firing.setpoint == 520 * degree and firing.ahead.size == 2

  // Changing segments takes a turn.
  firing.advance(annealer, firing.setpoint, has_thermometer: true)
  firing.follow(240)
  expect firing.setpoint == 400 * degree and firing.hottest_ahead(annealer) == 400 * degree

  firing.advance(annealer, firing.setpoint, has_thermometer: true)
  firing.follow(60)
  expect firing.setpoint == 334 * degree and not firing.is_down(annealer)
  firing.follow(120)
  expect firing.setpoint == 220 * degree and firing.is_down(annealer)
}

test "a ramp waits for a kiln that falls behind" {
  var firing = annealing(20)
  firing.stay_at(20 * degree, 60)
  expect firing.setpoint < 28 * degree
}

test "a soak only counts while the kiln is known to be at its temperature" {
  var firing = annealing(520)
  firing.stay_at(each(none, 500 * degree, 540 * degree), 600)
  firing.follow(59)
  expect firing.ahead.size == 2
  firing.follow(2)
  expect firing.ahead.size == 1
}

test "a first ramp that turns out to go down is slowed to the safe rate" {
  var firing = annealing(700)
  firing.follow(60)
  expect firing.setpoint == 634 * degree
}

test "a last ramp to the room's temperature doesn't wait for the kiln to get there" {
  var firing =
    Firing.new(annealer, [Segment { rate: 60, to: 20 }], Glass { safe_cooling: 60 }, 80 * degree)
  firing.stay_at(70 * degree, 61)
  expect firing.is_down(annealer)
}

test "a load that's brought down isn't heated any further" {
  var firing = annealing(400)
  firing.bring_down(395 * degree)
  firing.stay_at(none, 60)
  expect firing.setpoint == 329 * degree
}

test "a load that drifted goes back at its program's pace" {
  var firing = annealing(520)
  firing.resume_from(annealer, 522 * degree)
  expect firing.setpoint == 520 * degree
  firing.resume_from(annealer, 600 * degree)
  firing.follow(60)
  expect firing.setpoint == 534 * degree
}
