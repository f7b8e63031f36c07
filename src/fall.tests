import ./samples { sample_kiln }
import ./units { degree }

// The minute in which a kiln is seen to cool, if its reading falls from 700 degrees at this rate
// for ten minutes. With no heat it would lose 204 an hour, and its margin is 12.7.
fn minute_seen(rate: Int) -> Int? {
  var fall = Fall.new(sample_kiln(), 700 * degree)
  for seconds in 10..=600 by 10 {
    if fall.pass_turn(sample_kiln(), 700 * degree - rate * seconds) { return seconds.ceil_div(60) }
  }

  none
}

test minute_seen {
  0    => none
  70   => none
  122  => 7
  204  => 4
  326  => 4
  1000 => none
}

test "nothing is seen without a reading" {
  var fall = Fall.new(sample_kiln(), 700 * degree)
  expect not fall.pass_turn(sample_kiln(), 687 * degree)
  for _ in 0..60 { expect not fall.pass_turn(sample_kiln(), none) }
}
