import ./samples { sample_kiln }
import ./units { Celsius }

// The lowest whole degree that keeps up, this long after a reading.
fn lowest_after(celsius: Celsius, heat: Heat, time: Duration) -> Int? {
  var pace = Pace.new(celsius * degree)
  pace.pass(sample_kiln(), heat, time)
  List
    .filled_by(2000, at => at)
    .first_where(it => not pace.is_far_ahead_of(sample_kiln(), it * degree))
}

// With half its heating and 160% of its loss, this kiln gets from 20 to 258.3 in an hour, and
// levels off at 645. Without heat it falls from 520 to 329.4. The margin is 12.7.
test lowest_after {
  520, :on, 0s     => 508
  20, :on, 1h      => 246
  645, :on, 1h     => 633
  520, :off, 1h    => 317
  520, :unsure, 1h => 317
}

// How these readings stand, if they come five seconds apart in a cold kiln that has no heat.
fn standing_after(readings: [Celsius]) -> Standing {
  var pace = Pace.new(20 * degree)
  for celsius in readings {
    pace.pass(sample_kiln(), :off, 5s)
    pace = pace.including(sample_kiln(), celsius * degree)
  }

  pace.standing
}

test "readings fall behind by the margin, catch up within a ripple, and have 135 seconds" {
  expect standing_after([20, 8, 8]) == :keeping_up
  expect standing_after([20, 7, 13]) == :behind(5s)
  expect standing_after([20, 7, 14]) == :keeping_up
  expect standing_after([20, 90, 20]) == :keeping_up
  for (count, standing) in [(26, Standing.behind(130s)), (27, Standing.outrun)] {
    var readings: List<Celsius> = [20, 7]
    readings.grow_by(count, 13)
    expect standing_after(readings) == standing
  }
}
