import ./samples { sample_kiln }
import ./units { Celsius }

// The lowest whole degree that keeps up, this long after a reading.
fn lowest_after(celsius: Celsius, heat: Heat, time: Duration) -> Int? {
  var pace = Pace.new(celsius * degree)
  pace.pass(sample_kiln(), heat, time)
  List.filled_by(2000, at => at).first_where(it => not pace.has_outrun(sample_kiln(), it * degree))
}

// With half its heating and 160% of its loss, this kiln gets from 20 to 258.3 in an hour, and
// levels off at 645. Without heat it falls from 520 to 329.4. The margin is 12.7.
test lowest_after {
  520, :on, 0s     => 508
  20, :on, 1h      => 246
  645, :on, 1h     => 633
  520, :off, 1h    => 317
  520, :unsure, 1h => 317
}
