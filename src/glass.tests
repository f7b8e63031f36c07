import ./samples { fusing_glass, fusing_range, sample_kiln }

// With a tenth to spare, the kiln loses 33 degrees an hour for each 100 above the room.
fn coasts_from(safe_cooling: Rate, cooling_below: Rate?) -> Int {
  glass = Glass { safe_cooling, anneal: Anneal { ..fusing_range, cooling_below } }
  glass.coasting_point(sample_kiln()) / degree
}

test coasts_from {
  66, none  => 220
  66, 99    => 320
  66, 300   => 371
  132, 300  => 420
  300, none => 482
}

test "a load is cool enough within a ripple of the end of its range" {
  expect fusing_glass.is_cool_enough(sample_kiln(), 377 * degree)
  expect not fusing_glass.is_cool_enough(sample_kiln(), each(378, 482, 804) * degree)
}

test "a load is cool enough at any temperature, if its kiln cools slowly all through the range" {
  glass = Glass { ..fusing_glass, safe_cooling: 140 }
  expect glass.is_cool_enough(sample_kiln(), 804 * degree)
}
