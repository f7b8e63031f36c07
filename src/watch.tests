import ./samples { fusing_glass, sample_kiln }
import ./units { Celsius, degree }

// Watches a load that may cool by 60 degrees an hour, and returns the alarms at the end. The
// setpoint and the temperature start at 500 degrees, and change by so many degrees an hour.
fn alarms_after(minutes: Int, setpoint_rate: Int, actual_rate: Int) -> List<Alarm> {
  start = 500 * degree
  var watch = Watch.new(start)
  for seconds in 10..=minutes * 60 by 10 {
    watch.observe(
      sample_kiln(),
      Glass { safe_cooling: 60 },
      start + setpoint_rate * seconds,
      start + actual_rate * seconds,
    )
  }

  watch.alarms(sample_kiln())
}

test alarms_after {
  240, -60, -60 => []
  240, -60, -20 => []
  60, 200, 200  => []
  5, -60, -150  => []
  10, -60, -150 => [:cooling_too_fast]
  5, 0, 450     => [:too_hot]
  60, 0, -10    => []
  70, 0, -10    => [:stalled]
}

test "an alarm lasts until the load has nearly recovered" {
  var watch = Watch.new(500 * degree)
  for (celsius, is_raised) in [(490, false), (480, true), (490, true), (497, false)] {
    watch.observe(sample_kiln(), Glass { safe_cooling: 1 }, 500 * degree, celsius * degree)
    expect watch.alarms(sample_kiln()).has(:cooling_too_fast) == is_raised
  }
}

// Whether glass that anneals from 482 to 371 gets the alarm, as it cools at this rate.
fn is_too_fast(start: Celsius, end: Celsius, rate: Int) -> Bool {
  var watch = Watch.new(start * degree), temperature: Temperature = start * degree
  while temperature > end * degree {
    temperature -= rate * 10
    watch.observe(sample_kiln(), fusing_glass, temperature, temperature)
  }

  watch.alarms(sample_kiln()).has(:cooling_too_fast)
}

test is_too_fast {
  804, 482, 2000 => false
  804, 440, 140  => true
  482, 371, 83   => false
  371, 100, 300  => false
  371, 100, 330  => true
}
