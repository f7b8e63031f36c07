import ./samples { fusing_range, sample_kiln }
import ./units { Celsius }

// The minutes that a load owes after so many minutes at each of these temperatures. Its ripple is
// 6.3 degrees, and it anneals for an hour at 482.
fn owed_after(stays: [(Celsius, Int)]) -> Int {
  var soak = Soak.new()
  for (celsius, minutes) in stays {
    for _ in 0..minutes * 6 {
      soak.incur(sample_kiln(), fusing_range, celsius * degree)
      _ = soak.pass_turn(
        sample_kiln(),
        fusing_range,
        celsius * degree,
        is_held: false,
        must_end: false,
        outage: none,
      )
    }
  }

  soak.owed_seconds.ceil_div(60)
}

test owed_after {
  [(475, 10)]                      => 0
  [(476, 10)]                      => 50
  [(488, 10)]                      => 50
  [(489, 10)]                      => 60
  [(482, 10), (475, 90), (482, 5)] => 45
  [(482, 10), (494, 90)]           => 50
  [(482, 10), (495, 1)]            => 60
  [(482, 60), (300, 1), (494, 1)]  => 0
  [(482, 60), (495, 1)]            => 60
}

test "the half hour of being too cold is added up, but only once the firing has to end" {
  var soak = Soak.new(), alarms = List<Int>(), minute = 0
  soak.incur(sample_kiln(), fusing_range, 482 * degree)
  stays: List<(Celsius, Int, Bool)> = [
    (470, 100, false),
    (470, 20, true),
    (482, 5, true),
    (470, 60, true),
  ]
  for (celsius, minutes, must_end) in stays {
    for _ in 0..minutes {
      minute += 1
      for _ in 0..6 {
        news = soak.pass_turn(sample_kiln(), fusing_range, celsius * degree, true, must_end, none)
        if news is some(:alarm(:missed_soak)) { alarms.push(minute) }
      }
    }
  }

  expect alarms == [135] and not soak.is_owed()
}

test "the turn in which a piece goes in pays nothing" {
  var soak = Soak.for_piece(fusing_range), owed = List<Int>()
  for _ in 0..2 {
    _ = soak.pass_turn(sample_kiln(), fusing_range, 482 * degree, true, false, outage: none)
    owed.push(soak.owed_seconds)
  }

  expect owed == [3600, 3590]
}

test "a soak is unmeasured after over five blind minutes, until it's all owed again" {
  var soak = Soak.new()
  soak.incur(sample_kiln(), fusing_range, 482 * degree)
  for turn in 1..=31 {
    _ = soak.pass_turn(sample_kiln(), fusing_range, 482 * degree, true, false, :silent)
    expect soak.is_unmeasured() == (turn == 31)
  }

  soak.incur(sample_kiln(), fusing_range, 495 * degree)
  expect soak.unmeasured_seconds == 0
}
